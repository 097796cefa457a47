// Traces all of a register's mail, and draws up an account for each rental. None of this is saved,
// so a verdict always rests on everything that has been recorded.
import time { Date }
import ./audit { Entry, RentalMail, Standing, citations, lines_for, tally }
import ./pairing { Sighting, sightings_of }
import ./records { Mailing, MailingId, Rental, RentalId }
import ./register { Register }
import ./tracing { Verdict }

pub data Case { key id: MailingId, mailing: Mailing, verdict: Verdict }

// `cases` has the newest first. Each rental's account is at its id, and has the oldest entry first.
pub data Review { cases: List<Case>, accounts: List<List<Entry>> }

pub fn review_register(register: Register, today: Date) -> Review {
  // Each mailing has one case, with its own verdict, and each use is traced to its rental.
  claim is_permutation(result.cases.map(case => case.id), register.mailings.keys())
  claim result.is_grounded_in(register)

  // A rental has one use for each mailing that's traced to it, however many pieces that has.
  claim every id in 0..register.rentals.size {
    use_count(result.accounts[id]) == result.cases.count(case => case.is_traced_to(id))
  }

  // An agreed mailing is awaited for 21 days, as of today, and no longer.
  claim every entries in result.accounts {
    every entry in entries { entry.suits(today) }
  }

  // These two aren't rules. They only say where the parts come from, so that the claims of
  // `open_cases` and `account` hold of them, and the proofs below can compare two reviews.
  claim result.cases == open_cases(register.rentals, register.mailings)
  claim every id in 0..register.rentals.size {
    result.accounts[id] == account(id, register.rentals[id], result.cases, today)
  }

  cases = open_cases(register.rentals, register.mailings)
  var accounts = List<List<Entry>>()
  for id, rental in register.rentals {
    entries = account(id, rental, cases, today)
    prove every entry in entries { rests_on(entry, id, cases) } by {
      a_use_is_traced(entry, entries, id, rental, cases)
    }

    accounts.push(entries)
  }

  Review { cases, accounts }
}

// Whether each verdict is that of a mailing which is there, and each use is traced to its rental.
pub spec fn Review.is_grounded_in(self, register: Register) -> Bool {
  @accounts.size == register.rentals.size
    and (every case in @cases {
      register.mailings.get(case.id) == case.mailing
        and case.verdict == tracing.trace_mailing(register.rentals, case.mailing)
    })
    and (every id, entries in @accounts {
      every entry in entries {
        if entry.standing.is_use and entry.sighting is some(seen) {
          register.is_traced(seen.mailing, id)
        }
      }
    })
}

spec fn rests_on(entry: Entry, id: RentalId, cases: [Case]) -> Bool {
  if entry.standing.is_use and entry.sighting is some(seen) {
    any case in cases { case.id == seen.mailing and case.is_traced_to(id) }
  }
}

proof fn a_use_is_traced(
  entry: Entry,
  entries: [Entry],
  id: RentalId,
  rental: Rental,
  cases: [Case],
) {
  require entries.has(entry)
  require if entry.sighting?.mailing is some(mailing) {
    citations(entries, :allowed, mailing) + citations(entries, :extra, mailing)
        == uses_by(mailing, id, rental, cases, is_late: false)
      and citations(entries, :late, mailing) + citations(entries, :late_and_extra, mailing)
        == uses_by(mailing, id, rental, cases, is_late: true)
  }

  claim rests_on(entry, id, cases)
}

// So a follow-up never changes a verdict, or a rental's uses and how they stand.
pub proof fn only_rentals_and_mail_are_evidence(a: Register, b: Register, today: Date) {
  require identical(a.rentals, b.rentals) and identical(a.mailings, b.mailings)
  claim review_register(a, today) == review_register(b, today)
}

// The harm is that a right bill is upset, or a letter accuses other mail, with no record changed.
pub proof fn passing_days_change_no_extra_use(
  register: Register,
  id: RentalId,
  mailing: MailingId,
  today: Date,
  other_day: Date,
) {
  require id < register.rentals.size
  claim if review_register(register, today) returns now {
    if review_register(register, other_day) returns then {
      every standing: Standing {
        if standing.is_use {
          citations(now.accounts[id], standing, mailing)
            == citations(then.accounts[id], standing, mailing)
        }
      }
    }
  }
}

fn open_cases(rentals: [Rental], mailings: Map<MailingId, Mailing>) -> List<Case> {
  claim is_permutation(result.map(case => case.id), mailings.keys())
  claim every case in result {
    mailings.get(case.id) == case.mailing
      and case.verdict == tracing.trace_mailing(rentals, case.mailing)
  }

  claim every i in 1..result.size {
    result[i - 1].mailing.first_arrival() >= result[i].mailing.first_arrival()
  }

  var cases = List<Case>()
  for id, mailing in mailings {
    cases.push(Case { id, mailing, verdict: tracing.trace_mailing(rentals, mailing) })
  }

  cases.sort_by(case => (-case.mailing.first_arrival().day_number(), -case.id))
  cases
}

fn account(id: RentalId, rental: Rental, cases: [Case], today: Date) -> List<Entry> {
  spec uses = cases.count(case => case.is_traced_to(id))
  claim use_count(result) == uses
  claim tally(result, :extra) + tally(result, :late_and_extra)
    == max(0, uses - rental.agreement.mail_dates.size)
  claim tally(result, :late) + tally(result, :late_and_extra) == cases.count(
    case => case.is_traced_to(id) and audit.is_late(case.mailing, rental.agreement.ends)
  )

  // The lines cite the right mail. Each traced mailing is one use, which is called late just if it
  // was, and only doubtful mail makes a date unconfirmed.
  claim every mailing: MailingId {
    citations(result, :allowed, mailing) + citations(result, :extra, mailing)
      == uses_by(mailing, id, rental, cases, is_late: false)
  }

  claim every mailing: MailingId {
    citations(result, :late, mailing) + citations(result, :late_and_extra, mailing)
      == uses_by(mailing, id, rental, cases, is_late: true)
  }

  claim every mailing: MailingId {
    citations(result, :unconfirmed, mailing)
      <= cases.count(case => case.id == mailing and case.raises_doubt(id, rental))
  }

  claim audit.has_the_extras_of(result, rental.agreement.mail_dates, mail_of(id, rental, cases))

  // Each agreed date has one line, and no line has a date that wasn't agreed.
  claim every date: Date {
    lines_for(result, date) == rental.agreement.mail_dates.count_of(date)
  }

  // Every agreed mailing that no use fills is listed, and it's awaited just until it's overdue.
  claim tally(result, :missing) + tally(result, :unconfirmed) + tally(result, :awaited)
    == max(0, rental.agreement.mail_dates.size - uses)
  claim every entry in result { entry.suits(today) }

  // Nothing is said never to have arrived while there's untraced mail left that could be it, and
  // each such mailing excuses at most one date.
  spec doubts = cases.count(case => case.raises_doubt(id, rental))
  claim tally(result, :missing) == 0 or tally(result, :unconfirmed) == doubts
  claim tally(result, :unconfirmed) <= doubts

  // A renter who kept to the agreement is never accused, whatever other mail has come.
  claim if uses <= rental.agreement.mail_dates.size and kept_to_the_term(id, rental, cases) {
    tally(result, :late) + tally(result, :extra) + tally(result, :late_and_extra) == 0
  }

  oldest_first(audit.settle(rental.agreement.mail_dates, mail_of(id, rental, cases), today))
}

fn oldest_first(entries: [Entry]) -> List<Entry> {
  claim is_permutation(result, entries)
  claim every each: Standing { tally(result, each) == tally(entries, each) }
  claim every date: Date { lines_for(result, date) == lines_for(entries, date) }
  claim every each: Standing {
    every id: MailingId { citations(result, each, id) == citations(entries, each, id) }
  }

  entries.sorted_by(entry => entry.date())
}

// This is 1 if the mailing is traced to the rental, and is late or in time as asked, and
// otherwise 0.
spec fn uses_by(
  mailing: MailingId,
  id: RentalId,
  rental: Rental,
  cases: [Case],
  is_late: Bool,
) -> Int {
  cases.count(
    case => case.id == mailing
      and case.is_traced_to(id)
      and audit.is_late(case.mailing, rental.agreement.ends) == is_late
  )
}

// Whether the mailing isn't traced, and may be one that this rental made in time.
spec fn Case.raises_doubt(self, id: RentalId, rental: Rental) -> Bool {
  could_be = match @verdict {
    :traced(_) => false
    :ambiguous(candidates) => any candidate in candidates { candidate == id }
    :unexplained => any piece in @mailing.pieces {
      rental.decoys.has(piece.decoy) and rental.agreement.starts <= piece.sent_by()
    }
  }

  could_be and not audit.is_late(@mailing, rental.agreement.ends)
}

spec fn kept_to_the_term(id: RentalId, rental: Rental, cases: [Case]) -> Bool {
  every case in cases {
    if case.is_traced_to(id) {
      any piece in case.mailing.pieces { piece.sent_by() <= rental.agreement.ends }
    }
  }
}

fn mail_of(id: RentalId, rental: Rental, cases: [Case]) -> RentalMail {
  claim result.on_time.size + result.late.size == cases.count(case => case.is_traced_to(id))
  claim result.late.size == cases.count(
    case => case.is_traced_to(id) and audit.is_late(case.mailing, rental.agreement.ends)
  )
  claim result.doubtful.size == cases.count(case => case.raises_doubt(id, rental))
  claim every mailing: MailingId {
    sightings_of(result.on_time, mailing) == uses_by(mailing, id, rental, cases, is_late: false)
  }

  claim every mailing: MailingId {
    sightings_of(result.late, mailing) == uses_by(mailing, id, rental, cases, is_late: true)
  }

  claim every mailing: MailingId {
    sightings_of(result.doubtful, mailing)
      == cases.count(case => case.id == mailing and case.raises_doubt(id, rental))
  }

  var mail = RentalMail { on_time: [], late: [], doubtful: [] }
  for case in cases {
    is_traced = case.is_traced_to(id)
    if not is_traced and not case.may_be_from(id, rental) { continue }
    sighting = pairing.sighting_of(case.id, case.mailing)
    match (is_traced, audit.is_late(case.mailing, rental.agreement.ends)) {
      (true, false) => mail.on_time.push(sighting)
      (true, true) => mail.late.push(sighting)
      (false, false) => mail.doubtful.push(sighting)
      (false, true) => {}
    }
  }

  mail
}

pub fn Case.is_traced_to(self, id: RentalId) -> Bool {
  claim result == (@verdict == :traced(id))

  @verdict is :traced(named) and named == id
}

// A mailing that no rental explains may be two copies pooled, so it may be partly from any rental
// whose decoys it reached.
fn Case.may_be_from(self, id: RentalId, rental: Rental) -> Bool {
  match @verdict {
    :traced(_) => false
    :ambiguous(candidates) => candidates.has(id)
    :unexplained => @mailing.pieces.any(piece => {
      rental.decoys.has(piece.decoy) and rental.agreement.starts <= piece.sent_by()
    })
  }
}

pub fn use_count(account: [Entry]) -> Int {
  claim result == account.count(entry => entry.standing.is_use)

  tally(account, :allowed)
    + tally(account, :late)
    + tally(account, :extra)
    + tally(account, :late_and_extra)
}

pub fn Review.case(self, id: MailingId) -> Case? { @cases.first_where(case => case.id == id) }

// Returns the line that a traced mailing has in its rental's account.
pub fn Review.entry_of(self, case: Case) -> Entry? {
  // The stamp on a mailing comes from this, so it mustn't be another mailing's line.
  claim if case.verdict is :traced(id) and id < @accounts.size {
    if result is some(entry) {
      @accounts[id].has(entry) and entry.sighting?.mailing == case.id
    } else {
      every entry in @accounts[id] { entry.sighting?.mailing != case.id }
    }
  }

  claim if case.verdict is not :traced(_) { result is none }

  :traced(rental) = case.verdict else return none
  @accounts[rental].first_where(entry => entry.sighting?.mailing == case.id)
}

// A line of any account, along with whose it is.
pub data RentalEntry { rental: RentalId, entry: Entry }

// Returns the entries of every account that have one of these standings, with the newest first.
pub fn Review.entries_with(self, standings: [Standing]) -> List<RentalEntry> {
  // No line is dropped, repeated or put under another rental.
  claim every listed: RentalEntry {
    result.count_of(listed) == times_listed(listed, @accounts, standings)
  }

  claim every listed in result {
    standings.has(listed.entry.standing)
      and listed.rental < @accounts.size
      and @accounts[listed.rental].has(listed.entry)
  }

  var found = List<RentalEntry>()
  for rental, entries in @accounts {
    spec earlier = found
    for at, entry in entries {
      invariant every listed: RentalEntry {
        found.count_of(listed)
          == earlier.count_of(listed)
            + if listed.rental == rental and standings.has(listed.entry.standing) {
              entries[..at].count_of(listed.entry)
            } else {
              0
            }
      }

      if standings.has(entry.standing) { found.push(RentalEntry { rental, entry }) }
    }
  }

  found.sort_by(listed => -listed.entry.date().day_number())
  found
}

spec fn times_listed(listed: RentalEntry, accounts: [List<Entry>], standings: [Standing]) -> Int {
  if listed.rental >= accounts.size or not standings.has(listed.entry.standing) { return 0 }
  accounts[listed.rental].count_of(listed.entry)
}

pub fn Review.untraced(self) -> List<Case> {
  claim every case in @cases {
    result.has(case) == (case.verdict is :ambiguous(_) | :unexplained)
  }

  claim every case in result { @cases.has(case) and case.verdict is not :traced(_) }

  @cases.filter(case => case.verdict is not :traced(_))
}
