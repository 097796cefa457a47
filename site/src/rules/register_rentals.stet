part of register

// Records the rentals, and amends them.

// Records a rental, and plants its decoys. `seed` decides what any new ones are called.
pub fn Register.add_rental(
  edit self,
  list: ListId,
  agreement: Agreement,
  today: Date,
  seed: u32,
) -> RentalId {
  claim identical(self, Register { ..old self, rentals: @rentals, decoys: @decoys })
  claim if succeeds {
    result == old @rentals.size and @rentals == old @rentals + [@rentals[result]]
  }

  claim if succeeds {
    @rentals[result].list == list and @rentals[result].agreement == agreement
  }

  // A valid rental is accepted, for as long as there are names to give it.
  spec is_valid = list < old @lists.size
    and (old self).allows(agreement, today)
    and (any mailbox in old @mailboxes { mailbox.is_open })
  claim if is_valid { succeeds or fails Refusal.no_names_left } else { fails }

  // Its decoys are at open mailboxes, spread over as many as can be, and each is in at most two
  // others that aren't archived.
  claim if succeeds {
    seeding.are_spread(@rentals[result].decoys, @decoys, @mailboxes)
      and (every id in @rentals[result].decoys {
        @mailboxes[@decoys[id].mailbox].is_open and seeding.places_taken(old @rentals, id) <= 2
      })
  }

  // Its decoys are only chosen now, so none of the mail that's been logged came from its copy. It
  // mustn't be blamed for that mail, or keep another rental from being named.
  claim if succeeds {
    every _, mailing in @mailings { not tracing.explains(@rentals[result], mailing) }
  }

  if list >= @lists.size or agreement.renter >= @renters.size { fail Refusal.not_found }
  check_dates(agreement, today)
  mailed = @decoys_mailed_since(agreement.starts)
  seeded = seeding.seed_rental(list, @decoys, @mailboxes, @rentals, seed, barred: mailed)
  @decoys = seeded.decoys
  @rentals.push(Rental { list, agreement, decoys: seeded.combination })
  @rentals.size - 1
}

// Returns the decoys that have had a piece which may have been mailed on that day or later.
fn Register.decoys_mailed_since(self, day: Date) -> Set<DecoyId> {
  claim every _, mailing in @mailings {
    every piece in mailing.pieces { piece.sent_by() < day or result.has(piece.decoy) }
  }

  var mailed = Set<DecoyId>()
  for _, mailing in @mailings {
    for piece in mailing.pieces {
      if piece.sent_by() >= day { _ = mailed.add(piece.decoy) }
    }
  }

  mailed
}

// What an amendment would do to one mailing's verdict, as the person is shown it.
pub data Shift {
  mailing: MailingId,
  sender: Text,
  title: Text,
  first_arrival: Date,
  before: Verdict,
  after: Verdict,
}

// Returns the mailings that the rental would begin or cease to explain, if it had that agreement.
pub fn Register.shifts(self, id: RentalId, agreement: Agreement) -> List<Shift> {
  require id < @rentals.size
  spec after = @rentals.with_item_at(id, Rental { ..@rentals[id], agreement })
  claim every number, mailing in @mailings {
    if tracing.explains(@rentals[id], mailing) != tracing.explains(after[id], mailing) {
      any shift in result { shift.mailing == number }
    }
  }

  claim every shift in result {
    @mailings.get(shift.mailing) is some(mailing)
      and tracing.explains(@rentals[id], mailing) != tracing.explains(after[id], mailing)
      and shift.before == tracing.trace_mailing(@rentals, mailing)
      and shift.after == tracing.trace_mailing(after, mailing)
  }

  var amended = copy @rentals
  amended[id].agreement = agreement
  var shifts = List<Shift>()
  for number, mailing in @mailings {
    if tracing.explains(@rentals[id], mailing) == tracing.explains(amended[id], mailing) {
      continue
    }

    shifts.push(Shift {
      mailing: number,
      sender: mailing.sender,
      title: mailing.title,
      first_arrival: mailing.first_arrival(),
      before: tracing.trace_mailing(@rentals, mailing),
      after: tracing.trace_mailing(amended, mailing),
    })
  }

  shifts
}

// A rental keeps its decoys whatever else is changed, since they're already in the renter's copy.
pub fn Register.amend(
  edit self,
  id: RentalId,
  agreement: Agreement,
  today: Date,
  agreed: [Shift] = [],
) {
  claim succeeds
    == (id < old @rentals.size
      and (old self).allows(agreement, today)
      and (every shift in (old self).shifts(id, agreement) { agreed.has(shift) }))

  claim identical(self, Register { ..old self, rentals: @rentals })

  // No other rental's mail is put down to this agreement's renter.
  claim if succeeds {
    @rentals == (old @rentals).with_item_at(id, Rental { ..(old @rentals)[id], agreement })
  }

  // No mailing gains or loses a candidate, unless the person has agreed to that very change.
  claim every number, mailing in @mailings {
    (every other, was in old @rentals {
      tracing.explains(@rentals[other], mailing) == tracing.explains(was, mailing)
    })
      or (any shift in agreed {
        shift.mailing == number
          and shift.before == tracing.trace_mailing(old @rentals, mailing)
          and shift.after == tracing.trace_mailing(@rentals, mailing)
      })
  }

  if id >= @rentals.size or agreement.renter >= @renters.size { fail Refusal.not_found }
  check_dates(agreement, today)
  if not @shifts(id, agreement).all(shift => agreed.has(shift)) { fail Refusal.not_agreed }
  @rentals[id].agreement = agreement
}

spec fn Register.allows(self, agreement: Agreement, today: Date) -> Bool {
  agreement.renter < @renters.size and agreement.starts <= today and agreement.is_in_order()
}

// A rental isn't a candidate for mail from before it starts. Its decoys can be copied as soon as
// it's recorded, so a start in the future would leave a gap in which its mail was put down to
// another.
fn check_dates(agreement: Agreement, today: Date) {
  if agreement.starts > today { fail Refusal.starts_in_future }
  if agreement.ends < agreement.starts { fail Refusal.ends_before_start }
  if not agreement.mail_dates.all(date => agreement.starts <= date <= agreement.ends) {
    fail Refusal.mail_date_outside_term
  }
}
