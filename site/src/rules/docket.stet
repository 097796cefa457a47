// Lists every finding of a review, each with the subject that tells it from the others.
import time { Date }
import ./audit { Entry, Standing }
import ./follow_ups { Filed, FollowUp, Status, Step, status_of }
import ./records { FollowUpId, RentalId }
import ./register { Register }
import ./review { Case, RentalEntry, Review, review_register }
import ./subject { Gap, Subject, Use }
import ./tracing

// A finding of any kind. `title` describes its mailing, and is empty if it has none. `entry` is its
// line in a rental's account, if it's about one, and `history` has its follow-ups.
pub data Finding {
  subject: Subject,
  title: Text,
  date: Date,
  entry: Entry? = none,
  history: List<Filed> = [],
}

pub fn Finding.status(self, today: Date) -> Status { status_of(@history, today) }

pub fn Finding.follow_up(self, date: Date, step: Step, note: Str) -> FollowUp {
  FollowUp { subject: @subject, title: @title, date, step, note }
}

// Its date and its line of the account can move without making it another finding.
pub fn Finding.is_as_seen(self, seen: Finding) -> Bool {
  @subject == seen.subject and @title == seen.title and @history == seen.history
}

// The newest is first.
pub fn docket_of(register: Register, review: Review) -> List<Finding> {
  // A finding has all of the follow-ups that were given to it, and no others.
  claim every finding in result {
    finding.history
      == register.filed().filter(it => it.follow_up.subject.key() == finding.subject.key())
  }

  claim checks_just_the_fallen_bills(result, register, review)
  claim if review.is_grounded_in(register) {
    every finding in result { register.accounts_for(finding) }
  }

  histories = by_subject(register.filed())
  (about_mail(register, review) + about_bills(register, review))
    .map(finding => Finding { ..finding, history: histories.get(finding.subject.key()) else [] })
    .sorted_by(finding => -finding.date.day_number())
}

// A bill is to be checked just if it no longer stands.
spec fn checks_just_the_fallen_bills(
  findings: [Finding],
  register: Register,
  review: Review,
) -> Bool {
  every id, place in register.follow_ups {
    if place is some(bill) and bill.billed_use() is some(use) {
      if stands(use, register, review) {
        every finding in findings { finding.subject != :bill(use, id) }
      } else {
        any finding in findings { finding.is_check_of(id, use, bill) }
      }
    }
  }
}

spec fn stands(use: Use, register: Register, review: Review) -> Bool {
  use.rental < register.rentals.size
    and register.rentals[use.rental].agreement.renter == use.renter
    and use.rental < review.accounts.size
    and (any entry in review.accounts[use.rental] {
      entry.standing is :late | :extra | :late_and_extra
        and entry.sighting is some(seen)
        and seen.mailing == use.mailing
    })
}

spec fn Finding.is_check_of(self, id: FollowUpId, use: Use, bill: FollowUp) -> Bool {
  @subject == :bill(use, id) and @title == bill.title and @date == bill.date
}

// The harm is that a renter stays billed, unnoticed, for mail that isn't put down to them.
pub proof fn no_wrong_bill_goes_unnoticed(register: Register, id: FollowUpId, today: Date) {
  require id < register.follow_ups.size
  claim if review_register(register, today) returns review {
    if docket_of(register, review) returns findings {
      if register.follow_ups[id]?.billed_use() is some(use) {
        (register.is_traced(use.mailing, use.rental)
            and register.rentals[use.rental].agreement.renter == use.renter)
          or (any finding in findings { finding.subject == :bill(use, id) })
      }
    }
  }
}

// The harm is that a finding leaves the Open ones though nothing was done about it.
pub proof fn only_its_own_follow_up_quiets_a_finding(
  register: Register,
  review: Review,
  today: Date,
) {
  claim every finding in docket_of(register, review) {
    finding.status(today) == :open
      or (any place in register.follow_ups {
        place is some(it)
          and it.subject.key() == finding.subject.key()
          and (it.step == :written_to) == (finding.status(today) == :waiting)
      })
  }
}

// Returns what a letter about the rental cites, with the oldest first.
pub fn unsettled_breaches(docket: [Finding], rental: RentalId, today: Date) -> List<Finding> {
  claim every finding: Finding {
    result.has(finding)
      == (docket.has(finding)
        and finding.subject.breach()?.rental == rental
        and finding.status(today) != :settled)
  }

  docket
    .filter(it => it.subject.breach()?.rental == rental and it.status(today) != :settled)
    .sorted_by(it => it.date)
}

fn by_subject(filed: [Filed]) -> Map<Subject, List<Filed>> {
  claim every key: Subject {
    (result.get(key) else []) == filed.filter(it => it.follow_up.subject.key() == key)
  }

  var histories = Map<Subject, List<Filed>>()
  for it in filed {
    histories.get_or_insert(it.follow_up.subject.key(), []).push(it)
  }

  histories
}

fn about_mail(register: Register, review: Review) -> List<Finding> {
  claim every finding in result { finding.subject is not :bill(_, _) }
  claim if review.is_grounded_in(register) {
    every finding in result { register.accounts_for(finding) }
  }

  about_uses(register, review, [:extra, :late, :late_and_extra])
    + about_gaps(register, review.entries_with([:missing]))
    + about_cases(register, review)
    + about_gaps(register, review.entries_with([:unconfirmed]))
    + about_uses(register, review, [:allowed])
}

fn about_uses(register: Register, review: Review, standings: [Standing]) -> List<Finding> {
  claim every finding in result { finding.subject is not :bill(_, _) }
  claim if review.is_grounded_in(register) {
    every finding in result { register.accounts_for(finding) }
  }

  entries = review.entries_with(standings)
  prove every it in entries {
    if review.is_grounded_in(register)
        and it.entry.standing.is_use
        and it.entry.sighting is some(seen) {
      register.is_traced(seen.mailing, it.rental)
    }
  }

  entries.filter_map(it => about_use(register, it))
}

// A use that's within the agreement may still be someone else's, if the list was passed on.
fn about_use(register: Register, listed: RentalEntry) -> Finding? {
  claim if result is some(finding) {
    finding.subject is not :bill(_, _)
      and listed.entry.standing.is_use
      and listed.entry.sighting is not none
  }

  claim if result is some(finding)
      and listed.entry.sighting is some(seen)
      and register.is_traced(seen.mailing, listed.rental) {
    register.accounts_for(finding)
  }

  RentalEntry { rental, entry } = listed
  id = entry.sighting?.mailing else panic("a use has a mailing")
  mailing = register.mailings[id]
  use = Use { rental, renter: register.rentals[rental].agreement.renter, mailing: id }
  subject: Subject = match entry.standing {
    :late => :late(use)
    :extra => :extra(use)
    :late_and_extra => :late_and_extra(use)
    :allowed if not register.is_in_renters_name(mailing, rental) =>
      :other_sender(use, mailing.sender)
    else => return none
  }

  Finding { subject, title: mailing.title, date: entry.date(), entry }
}

// The entries are either all missing or all unconfirmed.
fn about_gaps(register: Register, entries: [RentalEntry]) -> List<Finding> {
  claim result.size == entries.size

  // A follow-up to one of two findings for the same date mustn't cover the other.
  claim every later in 0..result.size {
    every earlier in 0..later { result[earlier].subject != result[later].subject }
  }

  claim every finding in result {
    finding.subject is :missing(_) | :unconfirmed(_) and register.accounts_for(finding)
  }

  var findings = List<Finding>(), twins = Map<(RentalId, Date), Size>()
  for RentalEntry { rental, entry } in entries {
    invariant every finding in findings {
      finding.subject is :missing(gap) | :unconfirmed(gap)
        and gap.twin < (twins.get((gap.rental, gap.agreed)) else 0)
    }

    agreed = entry.date()
    twin = twins.get((rental, agreed)) else 0
    twins[(rental, agreed)] = twin + 1
    gap = Gap { rental, renter: register.rentals[rental].agreement.renter, agreed, twin }
    subject: Subject = if entry.standing == :missing { :missing(gap) } else { :unconfirmed(gap) }
    findings.push(Finding { subject, title: "", date: agreed, entry })
  }

  findings
}

fn about_cases(register: Register, review: Review) -> List<Finding> {
  claim every finding in result { finding.subject is :untraced(_, _) }
  claim if review.is_grounded_in(register) {
    every finding in result { register.accounts_for(finding) }
  }

  review.untraced().map(case => about_case(case))
}

fn about_case(case: Case) -> Finding {
  claim result.subject is :untraced(_, _)
  claim every register: Register {
    if register.mailings.get(case.id) == case.mailing
        and case.verdict == tracing.trace_mailing(register.rentals, case.mailing)
        and case.verdict is not :traced(_) {
      register.accounts_for(result)
    }
  }

  Finding {
    subject: :untraced(case.id, case.verdict.candidates()),
    title: case.mailing.title,
    date: case.mailing.sent_by(),
  }
}

fn about_bills(register: Register, review: Review) -> List<Finding> {
  claim checks_just_the_fallen_bills(result, register, review)
  claim every finding in result { register.accounts_for(finding) }

  filed = register.filed()
  prove every id, place in register.follow_ups {
    if place is some(follow_up) { filed.has(Filed { id, follow_up }) }
  }

  filed.filter_map(it => about_bill(register, review, it))
}

// Returns the "Check the bill" for a follow-up, if that's a bill which no longer stands.
fn about_bill(register: Register, review: Review, filed: Filed) -> Finding? {
  claim if filed.follow_up.billed_use() is some(use) and not stands(use, register, review) {
    result is some(finding) and finding.is_check_of(filed.id, use, filed.follow_up)
  } else {
    result is none
  }

  claim if result is some(finding) and register.filed().has(filed) {
    register.accounts_for(finding)
  }

  Filed { id, follow_up } = filed
  use = try follow_up.billed_use()
  if is_breach(use, register, review) { return none }
  Finding { subject: :bill(use, id), title: follow_up.title, date: follow_up.date }
}

// Whether the mailing is an extra or late use of that rental and renter, under whichever label.
fn is_breach(use: Use, register: Register, review: Review) -> Bool {
  claim result == stands(use, register, review)

  register.rentals[use.rental].agreement.renter == use.renter
    and review.accounts[use.rental].any(
      entry => entry.standing.is_breach() and entry.sighting?.mailing == use.mailing
    )
}
