import ./helpers { day }

fn paired(dates: [Str], sent: [Str]) -> Pairing {
  pair_up(
    dates.map(day),
    List.filled_by(sent.size, i => Sighting { mailing: i, sent_by: day(sent[i]) }),
  )
}

test "the mailing that's left over is the one furthest from any agreed date" {
  pairing = paired(["2026-03-01", "2026-06-01"], ["2026-03-08", "2026-03-20", "2026-06-08"])
  expect pairing.spare_sightings.map(it => it.mailing) == [1]
}

test "the date that's left over is the one that nothing came for" {
  expect paired(["2026-03-01", "2026-06-01"], ["2026-06-08"]).spare_dates == [day("2026-03-01")]
}

test "a mailing is taken to have slipped, unless it's at most a week early" {
  expect paired(["2026-03-01", "2026-06-01"], ["2026-05-24"]).dates == [day("2026-03-01")]
  expect paired(["2026-03-01", "2026-06-01"], ["2026-05-25"]).dates == [day("2026-06-01")]
}

test "dates that are close together keep their order, however they were entered" {
  pairing = paired(["2026-03-08", "2026-03-01"], ["2026-03-09", "2026-03-16"])
  expect pairing.dates == [day("2026-03-01"), day("2026-03-08")]
  expect pairing.sightings.map(it => it.mailing) == [0, 1]
}
