part of register

// Keeps the follow-ups. They're about findings, and are never evidence for one.

// Returns the follow-ups that haven't been removed, in the order of entry.
pub fn Register.filed(self) -> List<Filed> {
  claim every it: Filed {
    result.has(it) == (it.id < @follow_ups.size and @follow_ups[it.id] == some(it.follow_up))
  }

  var filed = List<Filed>()
  for id, place in @follow_ups {
    if place is some(follow_up) { filed.push(Filed { id, follow_up }) }
  }

  filed
}

// Gives the same follow-up to each of the findings, as the person saw them, or else to none.
pub fn Register.follow_up(
  edit self,
  seen: [Finding],
  date: Date,
  step: Step,
  note: Str,
  today: Date,
) {
  spec docket = docket_of(old self, review_register(old self, today))
  claim succeeds
    == (date <= today
      and (every finding in seen {
        finding.follow_up(date, step, note).fault() is none
          and (any now in docket { now.is_as_seen(finding) })
      }))

  claim identical(self, Register { ..old self, follow_ups: @follow_ups })
  claim if succeeds {
    @follow_ups == old @follow_ups + seen.map(finding => some(finding.follow_up(date, step, note)))
  }

  if date > today { fail Refusal.dated_in_future }
  findings = docket_of(self, review_register(self, today))
  for finding in seen {
    if not findings.any(now => now.is_as_seen(finding)) { fail Refusal.finding_changed }
    if finding.follow_up(date, step, note).fault() is some(refusal) { fail refusal }
  }

  @follow_ups.append(seen.map(finding => some(finding.follow_up(date, step, note))))
}

// It takes the whole follow-up, since another tab may have restored one that has the same id.
pub fn Register.remove_follow_up(edit self, filed: Filed) {
  claim succeeds == (old self).filed().has(filed)
  claim identical(self, Register { ..old self, follow_ups: @follow_ups })
  claim if succeeds {
    @follow_ups == (old @follow_ups).with_item_at(filed.id, none)
  }

  if filed.id >= @follow_ups.size or @follow_ups[filed.id] != some(filed.follow_up) {
    fail Refusal.not_found
  }

  @follow_ups[filed.id] = none
}

// Whether a follow-up to the finding would leave the register readable, and as sound as it was.
pub spec fn Register.accounts_for(self, finding: Finding) -> Bool {
  opaque
  finding.subject.has_ids_below(@rentals.size, @renters.size, @next_mailing, @follow_ups.size)
    and (if @is_sound() { @is_possible(finding.subject, finding.title) })
}
