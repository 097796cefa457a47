import random
import ./helpers { rental }

fn mailboxes_that_are(open: [Bool]) -> List<Mailbox> {
  open.map(is_open => Mailbox { keeper: "Ann", street: "1 Elm St", town: "Lima, OH", is_open })
}

// Rents one list `count` times.
fn rent(count: Size, mailboxes: [Mailbox], seed: u32 = 7) -> (List<Decoy>, List<Rental>) {
  var decoys = List<Decoy>(), rentals = List<Rental>()
  for _ in 0..count {
    seeding = seed_rental(0, decoys, mailboxes, rentals, seed)
    decoys = seeding.decoys
    rentals.push(rental(seeding.combination))
  }

  (decoys, rentals)
}

test "later rentals reuse decoys in new combinations" {
  (_, rentals) = rent(3, mailboxes_that_are([true; 5]))
  expect rentals.map(it => it.decoys) == [[0, 1, 2], [0, 3, 4], [1, 3, 5]]
}

test "any number of rentals can be told apart by two decoys" (seed: u32) {
  box_count = each(1..7)
  (decoys, rentals) = rent(40, mailboxes_that_are(List.filled(box_count, true)), seed: seed)
  for later, it in rentals {
    expect rentals[..later].all(earlier => earlier.decoys.count(id => it.decoys.has(id)) <= 1)
    expect Set.of(it.decoys.map(id => decoys[id].mailbox)).size == min(box_count, 3)
  }

  for id in 0..decoys.size { expect 1 <= rentals.count(it => it.decoys.has(id)) <= 3 }
  if box_count >= 3 { expect decoys.size < 50 }
}

test "another list's decoys aren't reused" {
  mailboxes = mailboxes_that_are([true; 3])
  (decoys, rentals) = rent(1, mailboxes)
  expect seed_rental(1, decoys, mailboxes, rentals, 7).combination == [3, 4, 5]
}

test "a closed mailbox gets no new rentals" {
  (decoys, rentals) = rent(1, mailboxes_that_are([true; 3]))
  seeding = seed_rental(0, decoys, mailboxes_that_are([false, true, true]), rentals, 7)
  expect seeding.combination.map(id => seeding.decoys[id].mailbox) == [1, 2, 1]
}

test "a rental needs an open mailbox" {
  expect rent(1, mailboxes_that_are([false])) fails Refusal.no_open_mailbox
  expect rent(1, []) fails Refusal.no_open_mailbox
}

// Rents the lists in turn, and archives all but the latest `kept` rentals. Returns how many names
// that takes.
fn names_for(count: Size, lists: Size, kept: Size) -> Int {
  mailboxes = mailboxes_that_are([true; 5])
  var decoys = List<Decoy>(), rentals = List<Rental>()
  for n in 0..count {
    if n > kept { rentals[n - kept - 1].is_archived = true }
    seeding = seed_rental(n % lists, decoys, mailboxes, rentals, 7)
    decoys = seeding.decoys
    rentals.push(Rental { ..rental(seeding.combination), list: n % lists })
  }

  decoys.size
}

test "the owner's trial takes far fewer names, however soon its rentals are archived" {
  expect names_for(180, 8, 180) == 198
  expect names_for(180, 8, each(0, 8, 24, 60)) < 130
}

test "the fewest places taken come first, and then the fewest copies" {
  mailboxes = mailboxes_that_are([true; 9])
  decoys = List.filled_by(9, id => Decoy { name: "Decoy {id}", list: 0, mailbox: id })
  var rentals = [rental([0, 1, 2]), rental([0, 3, 4]), rental([5, 6, 7])]
  for id in 0..2 { rentals[id].is_archived = true }

  // Decoy 8 is in no copy, and 1 to 4 are each in one that's archived.
  expect seed_rental(0, decoys, mailboxes, rentals, 7).combination == [8, 1, 3]

  // Decoy 0 is in two that are archived, and still goes before 5, which has a place taken.
  expect seed_rental(0, decoys, mailboxes, rentals, 7, barred: Set.of([1, 2, 3, 4])).combination
    == [8, 0, 5]
}

// Returns the decoys to reuse, by choosing the best that still fits until there's none.
fn plain_reuse(decoys: [Decoy], rentals: [Rental]) -> List<DecoyId> {
  var chosen = List<DecoyId>()
  while chosen.size < 3 {
    var ranks = List<(Int, Int, DecoyId)>()
    for id, decoy in decoys {
      holders = rentals.filter(it => it.decoys.has(id))
      taken = holders.size - holders.count(it => it.is_archived)
      clashes = chosen.any(other => {
        decoys[other].mailbox == decoy.mailbox or holders.any(it => it.decoys.has(other))
      })

      if taken < 3 and not clashes { ranks.push((taken, holders.size, id)) }
    }

    best = ranks.min() else break
    chosen.push(best.2)
  }

  chosen
}

test "decoys are reused as a plain model has it, whatever is archived or brought back" (seed: u32) {
  mailboxes = mailboxes_that_are([true; 5])
  var rng = random.new(seed), decoys = List<Decoy>(), rentals = List<Rental>()
  for _ in 0..25 {
    seeding = seed_rental(0, decoys, mailboxes, rentals, seed)
    expect seeding.combination.filter(id => id < decoys.size) == plain_reuse(decoys, rentals)
    expect rentals.all(it => it.decoys.count(id => seeding.combination.has(id)) <= 1)
    decoys = seeding.decoys
    rentals.push(rental(seeding.combination))
    for _ in 0..2 {
      rentals[rng.below(rentals.size)].is_archived = rng.below(4) > 0
    }
  }
}
