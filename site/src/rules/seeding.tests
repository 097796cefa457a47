import ./helpers { rental }

fn mailboxes_that_are(open: [Bool]) -> List<Mailbox> {
  open.map(is_open => Mailbox { keeper: "Ann", street: "1 Elm St", town: "Lima, OH", is_open })
}

// Rents one list `count` times.
fn rent(count: Size, mailboxes: [Mailbox], seed: u32 = 7) -> (List<Decoy>, List<Rental>) {
  var decoys = List<Decoy>(), rentals = List<Rental>()
  for _ in 0..count {
    seeding = seed_rental(0, decoys, mailboxes, rentals, seed)
    decoys = seeding.decoys
    rentals.push(rental(seeding.combination))
  }

  (decoys, rentals)
}

test "later rentals reuse decoys in new combinations" {
  (_, rentals) = rent(3, mailboxes_that_are([true; 5]))
  expect rentals.map(it => it.decoys) == [[0, 1, 2], [0, 3, 4], [1, 3, 5]]
}

test "any number of rentals can be told apart by two decoys" (seed: u32) {
  box_count = each(1..7)
  (decoys, rentals) = rent(40, mailboxes_that_are(List.filled(box_count, true)), seed: seed)
  for later, it in rentals {
    expect rentals[..later].all(earlier => earlier.decoys.count(id => it.decoys.has(id)) <= 1)
    expect Set.of(it.decoys.map(id => decoys[id].mailbox)).size == min(box_count, 3)
  }

  for id in 0..decoys.size { expect 1 <= rentals.count(it => it.decoys.has(id)) <= 3 }
  if box_count >= 3 { expect decoys.size < 50 }
}

test "another list's decoys aren't reused" {
  mailboxes = mailboxes_that_are([true; 3])
  (decoys, rentals) = rent(1, mailboxes)
  expect seed_rental(1, decoys, mailboxes, rentals, 7).combination == [3, 4, 5]
}

test "a closed mailbox gets no new rentals" {
  (decoys, rentals) = rent(1, mailboxes_that_are([true; 3]))
  seeding = seed_rental(0, decoys, mailboxes_that_are([false, true, true]), rentals, 7)
  expect seeding.combination.map(id => seeding.decoys[id].mailbox) == [1, 2, 1]
}

test "a rental needs an open mailbox" {
  expect rent(1, mailboxes_that_are([false])) fails Refusal.no_open_mailbox
  expect rent(1, []) fails Refusal.no_open_mailbox
}
