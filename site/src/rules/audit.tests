import random
import ./helpers { day, mailing, piece }

const ends = day("2026-06-30")

test "without a postmark, a mailing is late once it's more than three weeks past the end" {
  expect not is_late(mailing([piece(0, "2026-07-21")]), ends)
  expect is_late(mailing([piece(0, "2026-07-22")]), ends)
  expect not is_late(mailing([piece(0, "2026-09-01"), piece(1, "2026-07-21")]), ends)
}

test "a postmark settles whether a mailing is late" {
  expect not is_late(mailing([piece(0, "2026-09-01", postmark: "2026-06-30")]), ends)
  expect is_late(
    mailing([piece(0, "2026-07-03"), piece(1, "2026-07-03", postmark: "2026-07-01")]),
    ends,
  )
}

fn sightings(dates: [Str]) -> List<Sighting> {
  dates.map(date => Sighting { mailing: 1, sent_by: day(date) })
}

// The rental is for mailings on March 1 and June 1.
fn account_on(
  today: Str,
  on_time: [Str] = [],
  late: [Str] = [],
  doubtful: [Str] = [],
) -> List<Text> {
  mail = RentalMail {
    on_time: sightings(on_time),
    late: sightings(late),
    doubtful: sightings(doubtful),
  }

  settle([day("2026-03-01"), day("2026-06-01")], mail, day(today))
    .sorted_by(entry => entry.date())
    .map(entry => "{entry.date()} {entry.standing.name}")
}

test "an agreed mailing is awaited for three weeks, and is then missing" {
  expect account_on("2026-03-22") == ["2026-03-01 awaited", "2026-06-01 awaited"]
  expect account_on("2026-03-23") == ["2026-03-01 missing", "2026-06-01 awaited"]
}

test "a use past the agreed number is extra" {
  expect account_on("2026-07-01", on_time: ["2026-03-05", "2026-04-10", "2026-06-05"])
    == ["2026-03-05 allowed", "2026-04-10 extra", "2026-06-05 allowed"]
}

test "a late use takes an agreed mailing that's left, and is extra too if there's none" {
  expect account_on("2026-12-01", on_time: ["2026-03-05"], late: ["2026-08-10", "2026-11-01"])
    == ["2026-03-05 allowed", "2026-08-10 late", "2026-11-01 late_and_extra"]
}

test "a doubtful mailing excuses one overdue date, and is never a use" {
  expect account_on("2026-07-01", doubtful: ["2026-06-05"])
    == ["2026-03-01 missing", "2026-06-01 unconfirmed"]
  expect account_on("2026-07-01", on_time: ["2026-03-05", "2026-06-05"], doubtful: ["2026-04-10"])
    == ["2026-03-05 allowed", "2026-06-05 allowed"]
}

// The slow model: the most dates that can each have a mailing on schedule, by trying every way.
fn most_by_trial(dates: [Date], seen: [Sighting]) -> Int {
  date = dates.first() else return 0
  var most = most_by_trial(dates[1..], seen)
  for at, it in seen {
    days = it.sent_by.day_number() - date.day_number()
    if 0 <= days <= 21 or (it.is_postmarked and -7 <= days < 0) {
      most = max(most, 1 + most_by_trial(dates[1..], seen[..at] + seen[at + 1..]))
    }
  }

  most
}

fn may(days_on: Int) -> Date {
  day("2026-05-01").plus_days(days_on) else panic("that's in 2026")
}

fn most_among(entries: [Entry], standing: Standing) -> Int {
  lines = entries.filter(entry => entry.standing == standing)
  most_by_trial(lines.filter_map(it => it.agreed), lines.filter_map(it => it.sighting))
}

test "on any day, the dates and the mail that are left over leave the most on schedule" (
  seed: u32,
) {
  var rng = random.new(seed)
  for _ in 0..20 {
    dates = List.filled_by(rng.below(5) + 1, _ => may(rng.below(60)))
    seen = List.filled_by(rng.below(5) + 1, mailing => Sighting {
      mailing,
      sent_by: may(rng.below(80) - 10),
      is_postmarked: rng.below(3) == 0,
    })

    today = may(rng.below(100))
    traced = settle(dates, RentalMail { on_time: seen, late: [], doubtful: [] }, today)
    expect most_among(traced, :allowed) == most_by_trial(dates, seen)
    untraced = settle(dates, RentalMail { on_time: [], late: [], doubtful: seen }, today)
    expect most_among(untraced, :unconfirmed)
      == most_by_trial(dates.filter(date => is_overdue(date, today)), seen)
  }
}
