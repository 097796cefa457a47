import ./helpers { mailing, piece, rental }

fn three_rentals() -> List<Rental> {
  [rental([0, 1, 2]), rental([0, 3, 4]), rental([1, 3, 5], starts: "2026-04-01")]
}

fn verdict_on(decoys: [Size], arrived: Str) -> Verdict {
  trace_mailing(three_rentals(), mailing(decoys.map(decoy => piece(decoy, arrived))))
}

test "a decoy that only one rental has names that rental" {
  expect verdict_on([4], "2026-05-01") == :traced(1)
}

test "a shared decoy leaves every rental that has it, until another piece comes" {
  expect verdict_on([0], "2026-05-01") == :ambiguous([0, 1])
  expect verdict_on([0, 0], "2026-05-01") == :ambiguous([0, 1])
  expect verdict_on([0, 3], "2026-05-01") == :traced(1)
}

test "a rental that has ended is still a candidate" {
  expect verdict_on([0], "2031-01-01") == :ambiguous([0, 1])
}

test "a rental is a candidate from the day that it gets the list" {
  expect verdict_on([1], "2026-03-31") == :traced(0)
  expect verdict_on([1], "2026-04-01") == :ambiguous([0, 2])
}

test "a postmark from before the handover rules a rental out" {
  evidence = mailing([piece(1, "2026-04-05", postmark: "2026-03-30")])
  expect trace_mailing(three_rentals(), evidence) == :traced(0)
}

test "decoys that no one rental has are explained by none" {
  expect verdict_on([2, 4], "2026-05-01") == :unexplained
  expect trace_mailing([], mailing([piece(0, "2026-05-01")])) == :unexplained
}
