import random
import ./helpers { day }

fn paired(dates: [Str], sent: [Str]) -> Pairing {
  pair_up(
    dates.map(day),
    List.filled_by(sent.size, i => Sighting { mailing: i, sent_by: day(sent[i]) }),
  )
}

test "the mailing that's left over is the one furthest from any agreed date" {
  pairing = paired(["2026-03-01", "2026-06-01"], ["2026-03-08", "2026-03-20", "2026-06-08"])
  expect pairing.spare_sightings.map(it => it.mailing) == [1]
}

test "the date that's left over is the one that nothing came for" {
  expect paired(["2026-03-01", "2026-06-01"], ["2026-06-08"]).spare_dates == [day("2026-03-01")]
}

test "a mailing is taken to have slipped, unless it's at most a week early" {
  expect paired(["2026-03-01", "2026-06-01"], ["2026-05-24"]).dates == [day("2026-03-01")]
  expect paired(["2026-03-01", "2026-06-01"], ["2026-05-25"]).dates == [day("2026-06-01")]
}

test "dates that are close together keep their order, however they were entered" {
  pairing = paired(["2026-03-08", "2026-03-01"], ["2026-03-09", "2026-03-16"])
  expect pairing.dates == [day("2026-03-01"), day("2026-03-08")]
  expect pairing.sightings.map(it => it.mailing) == [0, 1]
}

test "of two dates that are both still ahead, a mailing fills the nearer" {
  expect paired(["2026-09-01", "2026-06-01"], ["2026-03-01"]).dates == [day("2026-06-01")]
}

test "a mailing that's a day late fits better than one that's five days early" {
  pairing = paired(["2026-03-10"], ["2026-03-05", "2026-03-11"])
  expect pairing.spare_sightings.map(it => it.mailing) == [0]
}

type DayOfYear = Int where 0 <= it < 365
type Days = List<DayOfYear> where it.size <= 8

fn date_of(days: Int) -> Date {
  day("2026-01-01").plus_days(days) else panic("that's in 2026")
}

// The harm is that the letter or the Findings pick on the wrong mailing or the wrong date.
test "a mailing that goes out on its agreed date is never what's left over, and nor is that date" (
  kept: Days,
  others: Days,
  are_others_mailed: Bool,
  seed: u32,
) {
  strays = others.filter(days => not kept.has(days)).map(days => date_of(days))
  var all = kept.map(days => date_of(days)) + strays, rng = random.new(seed)
  rng.shuffle(edit all)
  few = kept.map(days => date_of(days))
  (dates, sent) = if are_others_mailed { (few, all) } else { (all, few) }
  pairing =
    pair_up(dates, List.filled_by(sent.size, i => Sighting { mailing: i, sent_by: sent[i] }))
  left_over = pairing.spare_dates + pairing.spare_sightings.map(it => it.sent_by)
  expect left_over.sorted() == strays.sorted()
}
