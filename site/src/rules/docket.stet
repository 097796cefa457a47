// Lists every finding of a review, each with the subject that tells it from the others.
import time { Date }
import ./audit { Entry }
import ./follow_ups { Filed, FollowUp, Status, Step, status_of }
import ./records { RentalId }
import ./register { Register }
import ./review { Case, Finding, Review }
import ./subject { Gap, Subject, Use }

// A finding of any kind. `title` describes its mailing, and is empty if it has none. `entry` is its
// line in a rental's account, if it's about one, and `history` has its follow-ups.
pub data Matter {
  subject: Subject,
  title: Text,
  date: Date,
  entry: Entry? = none,
  history: List<Filed> = [],
}

pub fn Matter.status(self, today: Date) -> Status { status_of(@history, today) }

pub fn Matter.follow_up(self, date: Date, step: Step, note: Str) -> FollowUp {
  FollowUp { subject: @subject, title: @title, date, step, note }
}

// Its date and its line of the account can move without making it another finding.
pub fn Matter.is_as_seen(self, seen: Matter) -> Bool {
  @subject == seen.subject and @title == seen.title and @history == seen.history
}

// The newest is first.
pub fn docket_of(register: Register, review: Review) -> List<Matter> {
  // A finding has all of the follow-ups that were given to it, and no others.
  claim every matter in result {
    matter.history
      == register.filed().filter(it => it.follow_up.subject.key() == matter.subject.key())
  }

  histories = by_subject(register.filed())
  matters_of(register, review)
    .map(matter => Matter { ..matter, history: histories.get(matter.subject.key()) else [] })
    .sorted_by(matter => -matter.date.day_number())
}

// Returns what a letter about the rental cites, with the oldest first.
pub fn unsettled_breaches(docket: [Matter], rental: RentalId, today: Date) -> List<Matter> {
  claim every matter: Matter {
    result.has(matter)
      == (docket.has(matter)
        and matter.subject.breach()?.rental == rental
        and matter.status(today) != :settled)
  }

  docket
    .filter(it => it.subject.breach()?.rental == rental and it.status(today) != :settled)
    .sorted_by(it => it.date)
}

fn by_subject(filed: [Filed]) -> Map<Subject, List<Filed>> {
  claim every key: Subject {
    (result.get(key) else []) == filed.filter(it => it.follow_up.subject.key() == key)
  }

  var histories = Map<Subject, List<Filed>>()
  for it in filed {
    histories.get_or_insert(it.follow_up.subject.key(), []).push(it)
  }

  histories
}

fn matters_of(register: Register, review: Review) -> List<Matter> {
  review.findings([:extra, :late, :late_and_extra]).filter_map(it => about_use(register, it))
    + about_gaps(register, review.findings([:missing]))
    + review.untraced().map(case => about_case(case))
    + about_gaps(register, review.findings([:unconfirmed]))
    + review.findings([:allowed]).filter_map(it => about_use(register, it))
    + register.filed().filter_map(it => about_bill(register, review, it))
}

// A use that's within the agreement may still be someone else's, if the list was passed on.
fn about_use(register: Register, finding: Finding) -> Matter? {
  Finding { rental, entry } = finding
  id = entry.sighting?.mailing else panic("a use has a mailing")
  mailing = register.mailings[id]
  use = Use { rental, renter: register.rentals[rental].agreement.renter, mailing: id }
  subject: Subject = match entry.standing {
    :late => :late(use)
    :extra => :extra(use)
    :late_and_extra => :late_and_extra(use)
    :allowed if not register.is_in_renters_name(mailing, rental) =>
      :other_sender(use, mailing.sender)
    else => return none
  }

  Matter { subject, title: mailing.title, date: entry.date(), entry }
}

// The findings are either all missing or all unconfirmed.
fn about_gaps(register: Register, findings: [Finding]) -> List<Matter> {
  // A follow-up to one of two findings for the same date mustn't cover the other.
  claim result.size == findings.size
  claim every later in 0..result.size {
    every earlier in 0..later { result[earlier].subject != result[later].subject }
  }

  var matters = List<Matter>(), twins = Map<(RentalId, Date), Size>()
  for Finding { rental, entry } in findings {
    agreed = entry.date()
    twin = twins.get((rental, agreed)) else 0
    twins[(rental, agreed)] = twin + 1
    gap = Gap { rental, renter: register.rentals[rental].agreement.renter, agreed, twin }
    subject: Subject = if entry.standing == :missing { :missing(gap) } else { :unconfirmed(gap) }
    matters.push(Matter { subject, title: "", date: agreed, entry })
  }

  matters
}

fn about_case(case: Case) -> Matter {
  Matter {
    subject: :untraced(case.id, case.verdict.candidates()),
    title: case.mailing.title,
    date: case.mailing.sent_by(),
  }
}

// Returns the "Check the bill" for a follow-up, if that's a bill which no longer stands.
fn about_bill(register: Register, review: Review, filed: Filed) -> Matter? {
  Filed { id, follow_up } = filed
  use = try follow_up.billed_use()
  if is_breach(use, register, review) { return none }
  Matter { subject: :bill(use, id), title: follow_up.title, date: follow_up.date }
}

// Whether the mailing is an extra or late use of that rental and renter, under whichever label.
fn is_breach(use: Use, register: Register, review: Review) -> Bool {
  register.rentals[use.rental].agreement.renter == use.renter
    and review.accounts[use.rental].any(
      entry => entry.standing.is_breach() and entry.sighting?.mailing == use.mailing
    )
}
