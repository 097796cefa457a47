import random
import ./helpers { agreement, day, piece }
import ./records { Agreement, Piece }
import ./registers { log, rented }

const year_end = day("2026-12-31")

// The first three rentals have the decoys 0 1 2, 0 3 4 and 1 3 5.
const spring = agreement("2026-01-01", "2026-06-30", ["2026-03-01"])

fn standings(register: Register) -> List<List<Standing>> {
  review_register(register, year_end).accounts.map(entries => entries.map(entry => entry.standing))
}

test "three pieces of one mailing are one use" {
  var register = rented([spring; 3])
  for decoy in [0, 3, 4] {
    log(edit register, "Acme", "Catalog", piece(decoy, "2026-03-09"))
  }

  expect standings(register) == [[:missing], [:allowed], [:missing]]
}

test "an ambiguous mailing counts against nobody, until a second piece settles it" {
  var register = rented([spring; 3])
  log(edit register, "Acme", "Catalog", piece(0, "2026-03-09"))
  expect standings(register) == [[:unconfirmed], [:unconfirmed], [:missing]]
  log(edit register, "Acme", "Catalog", piece(1, "2026-03-10"))
  expect standings(register) == [[:allowed], [:missing], [:missing]]
}

test "a rental that's used up isn't passed over for one that has a use left" {
  var register = rented([spring; 2])
  log(edit register, "Acme", "Catalog", piece(2, "2026-03-09"))
  log(edit register, "Acme", "Postcard", piece(0, "2026-04-09"))
  expect standings(register) == [[:allowed], [:unconfirmed]]
  expect review_register(register, year_end).untraced().map(it => it.verdict)
    == [:ambiguous([0, 1])]
}

test "doubtful mail from long after the end doesn't excuse an agreed mailing" {
  var register = rented([spring; 2])
  log(edit register, "Acme", "Catalog", piece(0, "2026-11-09"))
  expect standings(register) == [[:missing], [:missing]]
}

test "a mailing to two pooled copies is a use of neither" {
  var register = rented([spring; 3])
  for decoy in [2, 4] {
    log(edit register, "Acme", "Catalog", piece(decoy, "2026-03-09"))
  }

  expect standings(register) == [[:unconfirmed], [:unconfirmed], [:missing]]
}

type Source = Int where 0 <= it < 8
type Week = Int where 0 <= it < 50
type Lost = nothing | first | last | all_but_one

// This plays the renters and the post office, and so knows the truth that the review has to find.
test "whatever is mailed and lost, each use is put down to whoever made it" (
  sent: List<(Source, Week, Lost)>,
) {
  var register = rented([spring; 8])
  var sure = List<(Int, Source, Week)>()
  for n, (source, week, lost) in sent {
    decoys = copy register.rentals[source].decoys
    arrived = day("2026-01-01").plus_days(week * 7) else panic("that's in 2026")
    (from, to) = match lost {
      :nothing => (0, 3)
      :first => (1, 3)
      :last => (0, 2)
      :all_but_one => (1, 2)
    }

    for decoy in decoys[from..to] {
      log(edit register, "Acme", "Number {n}", Piece { decoy, arrived })
    }

    holders = register.rentals.count(rental => rental.decoys.has(decoys[1]))
    if lost != :all_but_one or holders == 1 { sure.push((n + 1, source, week)) }
  }

  for id, entries in review_register(register, year_end).accounts {
    made = sure.filter(it => it.1 == id)
    uses = entries.filter(entry => entry.standing.is_use)
    expect uses.filter_map(entry => entry.sighting?.mailing).sorted() == made.map(it => it.0)
    expect uses.count(entry => entry.standing.is_extra) == max(0, made.size - 1)

    // Week 28 begins on July 16, and week 29 on July 23, which is over three weeks past the end.
    expect uses.count(entry => entry.standing.is_late) == made.count(it => it.2 >= 29)
  }
}

type Gap = Int where 4 <= it <= 30
type Gaps = List<Gap> where it.size <= 8

test "a renter who mails the same piece again and again has a use for each time" (
  gaps: Gaps,
  is_postmarked: Bool,
  seed: u32,
) {
  var register = rented([spring]), rng = random.new(seed), mailed = day("2026-01-01")
  for gap in gaps {
    mailed = mailed.plus_days(gap) else panic("that's in 2026")
    var decoys: List<Size> = [0, 1, 2]
    rng.shuffle(edit decoys)
    for decoy in decoys {
      // Only a postmark can tell a slow piece from the next drop's.
      delay = if is_postmarked { rng.below(10) } else { 5 }
      arrived = mailed.plus_days(delay) else panic("that's in 2026")
      postmark = if is_postmarked { some(mailed) } else { none }
      log(edit register, "Acme", "Card", Piece { decoy, arrived, postmark })
    }
  }

  expect use_count(review_register(register, year_end).accounts[0]) == gaps.size
}

test "however late postmarked pieces come, each drop is one use, and has its own pieces" (
  gaps: Gaps,
  seed: u32,
) {
  var register = rented([spring]), rng = random.new(seed), mailed = day("2026-01-01")
  var stragglers = List<Piece>()
  for gap in gaps {
    mailed = mailed.plus_days(gap) else panic("that's in 2026")
    for decoy in 0..3 {
      arrived = mailed.plus_days(rng.below(100)) else panic("that's in 2026")
      piece = Piece { decoy, arrived, postmark: mailed }

      // One decoy gets every drop first, since drops that reach different ones can look like one.
      if decoy == 0 { log(edit register, "Acme", "Card", piece) } else { stragglers.push(piece) }
    }
  }

  rng.shuffle(edit stragglers)
  for straggler in stragglers { log(edit register, "Acme", "Card", straggler) }
  expect use_count(review_register(register, year_end).accounts[0]) == gaps.size
  for _, mailing in register.mailings {
    expect mailing.pieces.map(it => it.postmark) == [mailing.pieces[0].postmark; 3]
  }
}

test "mail from before a rental began doesn't excuse its agreed mailing" {
  var register = rented([spring])
  log(edit register, "Acme", "Catalog", piece(0, "2025-12-31"))
  expect standings(register) == [[:missing]]
}

fn agreed_for(mail_dates: [Date]) -> Register {
  rented([Agreement { ..agreement("2026-01-01", "2026-12-31"), mail_dates }])
}

// Returns each line's standing, with its agreed date and its mailing if it has them.
fn lines_on(register: Register, date: Str) -> List<(Standing, Date?, MailingId?)> {
  review_register(register, day(date)).accounts[0]
    .map(entry => (entry.standing, entry.agreed, entry.sighting?.mailing))
}

const march_1 = day("2026-03-01")
const march_15 = day("2026-03-15")

test "a mailing that took 11 days isn't set against a date that was still ahead when it came" {
  var register = agreed_for([march_1, march_15])
  log(edit register, "Acme", "Card", piece(0, "2026-03-12"))
  expect lines_on(register, "2026-12-31") == [(:allowed, march_1, 1), (:missing, march_15, none)]
}

test "a mailing that took 16 days isn't said never to have come while the next is on its way" {
  var register = agreed_for([march_1, march_15])
  log(edit register, "Acme", "Card", piece(0, "2026-03-17"))
  expect lines_on(register, "2026-03-25") == [(:awaited, march_15, none), (:allowed, march_1, 1)]
}

test "the extra use is the one that came before the agreed date, and not the one a week after" {
  var register = agreed_for([march_1])
  log(edit register, "Acme", "Unagreed", piece(0, "2026-02-26"))
  log(edit register, "Acme", "Agreed", piece(0, "2026-03-08"))
  expect lines_on(register, "2026-12-31") == [(:extra, none, 1), (:allowed, march_1, 2)]
}

test "of two close dates, the one that's missing is the one that the mail fits less well" {
  var register = agreed_for([march_1, march_15])
  log(edit register, "Acme", "Card", piece(0, "2026-03-20"))
  expect lines_on(register, "2026-12-31") == [(:missing, march_1, none), (:allowed, march_15, 1)]
}

test "a postmark that's on or just before the second date doesn't excuse the first" {
  var register = agreed_for([march_1, march_15])
  log(
    edit register,
    "Acme",
    "Card",
    piece(0, "2026-03-17", postmark: each("2026-03-12", "2026-03-15")),
  )
  if each(false, true) { log(edit register, "Acme", "Card", piece(1, "2026-03-18")) }
  expect lines_on(register, "2026-03-25") == [(:missing, march_1, none), (:allowed, march_15, 1)]
}

type DayOfTerm = Int where 0 <= it <= 60
type Transit = Int where 0 <= it <= 21

// A mailing that goes out on its agreed date, and reaches a decoy in the time that mail can take.
data Kept { agreed: DayOfTerm, transit: Transit, is_postmarked: Bool }

type Schedule = List<Kept> where it.size <= 6

fn march(days_on: Int) -> Date { march_1.plus_days(days_on) else panic("that's in 2026") }

// The renter may also have skipped a date before all of those, and one after, by a month.
test "on any day, what's said never to have arrived is just what was never mailed" (
  schedule: Schedule,
) {
  skipped = [march(-30), march(90)].filter(_ => each(false, true))
  var register = agreed_for(skipped + schedule.map(kept => march(kept.agreed)))
  for days_on in 0..=112 {
    date = march(days_on)
    for n, kept in schedule {
      if kept.agreed + kept.transit != days_on { continue }
      postmark = if kept.is_postmarked { some(march(kept.agreed)) } else { none }
      log(edit register, "Acme", "Number {n}", Piece { decoy: 0, arrived: date, postmark })
    }

    account = review_register(register, date).accounts[0]
    expect account.filter(entry => entry.standing == :missing).filter_map(entry => entry.agreed)
      == skipped.filter(agreed => time.days_between(agreed, date) > 21)
  }
}

test "a mailing that can have gone out on its date is allowed ahead of one that can't" {
  (transit, days_before) = (each(0..=21), each(1, 3, 7, 8, 40))
  var register = agreed_for([march_1])
  log(edit register, "Acme", "Unagreed", Piece { decoy: 0, arrived: march(-days_before) })
  log(edit register, "Acme", "Agreed", Piece { decoy: 0, arrived: march(transit) })
  expect lines_on(register, "2026-12-31") == [(:extra, none, 1), (:allowed, march_1, 2)]
}

// Logs a mailing for each of the days, numbered from 1, with no postmark.
fn mailed(agreed: [Str], arrived: [Str]) -> Register {
  var register = agreed_for(agreed.map(day))
  for n, date in arrived { log(edit register, "Acme", "Number {n}", piece(0, date)) }
  register
}

test "the extra use stays the one that came before both dates, as they fall overdue" {
  register = mailed(["2026-10-15", "2026-10-29"], ["2026-10-12", "2026-10-31", "2026-11-15"])
  expect lines_on(register, each("2026-11-16", "2026-11-19", "2026-11-20", "2027-03-01"))
    == [(:extra, none, 1), (:allowed, day("2026-10-15"), 2), (:allowed, day("2026-10-29"), 3)]
}

test "two mailings keep the dates that they came in time for when a third falls overdue" {
  register = mailed(["2026-10-15", "2026-10-29", "2026-11-12"], ["2026-10-31", "2026-11-11"])
  (date, third) = each(("2026-12-03", Standing.awaited), ("2026-12-04", Standing.missing))
  expect lines_on(register, date) == [
    (:allowed, day("2026-10-15"), 1),
    (:allowed, day("2026-10-29"), 2),
    (third, day("2026-11-12"), none),
  ]
}

test "of two mailings that are on schedule, one postmarked a day early is allowed" {
  var register = agreed_for([day("2026-10-15")])
  log(edit register, "Acme", "Card", piece(0, "2026-10-18", postmark: "2026-10-14"))
  log(edit register, "Acme", "Letter", piece(0, "2026-11-04"))
  expect lines_on(register, "2027-03-01") == [(:allowed, day("2026-10-15"), 1), (:extra, none, 2)]
}
