// Chooses the decoys for a new rental.
//
// Rentals of a list share decoys, so that staff have fewer names to watch for. But no two share
// more than one, even if they're archived. So any two of a rental's three decoys point to it alone,
// and one piece can go astray.
import unicode
import ./names
import ./records {
  Combination, Decoy, DecoyId, ListId, Mailbox, MailboxId, Rental, decoys_per_rental,
}
import ./refusal { Refusal }

// Each rental that has a decoy takes one of its places, until it's archived.
const places_per_decoy = 3

// `decoys` are all those of the register, with any new ones at the end.
pub data Seeding { decoys: List<Decoy>, combination: Combination }

// Whether the rental has two or more of these decoys.
pub fn overlaps(rental: Rental, ids: [DecoyId]) -> Bool {
  ids.any(a => ids.any(b => a != b and rental.has_both(a, b)))
}

pub fn have_own_names(decoys: [Decoy]) -> Bool {
  every later in 0..decoys.size {
    every earlier in 0..later { decoys[earlier].name != decoys[later].name }
  }
}

// Whether a new rental of the list may be given this decoy.
pub fn is_usable(id: DecoyId, list: ListId, decoys: [Decoy], mailboxes: [Mailbox]) -> Bool {
  decoy = decoys.get(id) else return false
  decoy.list == list and not decoy.is_restored and mailboxes.get(decoy.mailbox)?.is_open == true
}

// None of the `barred` decoys is reused.
pub fn seed_rental(
  list: ListId,
  decoys: [Decoy],
  mailboxes: [Mailbox],
  rentals: [Rental],
  seed: u32,
  barred: Set<DecoyId> = Set(),
) -> Seeding {
  proved require every decoy in decoys { decoy.mailbox < mailboxes.size }
  proved require every rental in rentals {
    every id in rental.decoys { id < decoys.size }
  }

  proved require have_own_names(decoys)
  claim if succeeds {
    (every rental in rentals { not overlaps(rental, result.combination) })
      and (every id in result.combination { is_usable(id, list, result.decoys, mailboxes) })
      and (every decoy in result.decoys { decoy.mailbox < mailboxes.size })
      and result.decoys.starts_with(decoys)
      and (every decoy in result.decoys[decoys.size..] {
        decoy.list == list and not decoy.name.is_blank()
      })
      and have_own_names(result.decoys)
  }

  claim if any mailbox in mailboxes { mailbox.is_open } { succeeds or fails Refusal.no_names_left }
  claim if succeeds {
    every id in result.combination { places_taken(rentals, id) < 3 }
  }

  claim if succeeds { are_spread(result.combination, result.decoys, mailboxes) }
  claim if succeeds {
    every id in result.combination { id >= decoys.size or not barred.has(id) }
  }

  // No name is invented, and no busier decoy reused, while one that has a place free would do.
  claim if succeeds {
    every id in 0..decoys.size {
      if is_free(id, list, decoys, mailboxes, rentals) and not barred.has(id) {
        had_its_turn(id, result.combination.filter(it => it < decoys.size), decoys, rentals)
      }
    }
  }

  // The form that logs a piece finds its decoy by name, ignoring case.
  claim if succeeds {
    every later in decoys.size..result.decoys.size {
      every decoy in result.decoys[..later] {
        unicode.name_key(decoy.name) != unicode.name_key(result.decoys[later].name)
      }
    }
  }

  var all: List<Decoy> = decoys
  var chosen = reusable(list, decoys, mailboxes, rentals, barred)
  while chosen.size < decoys_per_rental {
    // A new decoy is in no rental yet, so adding one can't make an overlap.
    invariant every rental in rentals { not overlaps(rental, chosen) }

    mailbox = quietest_mailbox(mailboxes, all, chosen) else fail Refusal.no_open_mailbox
    name = names.invent(all, seed) else fail Refusal.no_names_left
    chosen.push(all.size)
    all.push(Decoy { name, list, mailbox })
  }

  Seeding { decoys: all, combination: chosen }
}

pub spec fn places_taken(rentals: [Rental], id: DecoyId) -> Int {
  rentals.count(rental => rental.decoys.has(id) and not rental.is_archived)
}

pub spec fn is_free(
  id: DecoyId,
  list: ListId,
  decoys: [Decoy],
  mailboxes: [Mailbox],
  rentals: [Rental],
) -> Bool {
  is_usable(id, list, decoys, mailboxes) and places_taken(rentals, id) < 3
}

// A decoy is only passed over for ones with no more places taken: three of them, or one that's at
// its mailbox or has been in a copy with it.
pub spec fn had_its_turn(
  id: DecoyId,
  chosen: [DecoyId],
  decoys: [Decoy],
  rentals: [Rental],
) -> Bool {
  (chosen.size == 3
      and (every other in chosen { places_taken(rentals, other) <= places_taken(rentals, id) }))
    or (any other in chosen {
      places_taken(rentals, other) <= places_taken(rentals, id)
        and (decoys[other].mailbox == decoys[id].mailbox
          or (any rental in rentals { rental.has_both(id, other) }))
    })
}

// Two of the decoys only share a mailbox if every open one has one of them.
pub spec fn are_spread(ids: [DecoyId], decoys: [Decoy], mailboxes: [Mailbox]) -> Bool {
  are_apart(ids, decoys)
    or (every box, mailbox in mailboxes {
      not mailbox.is_open or (any id in ids { decoys[id].mailbox == box })
    })
}

spec fn are_apart(ids: [DecoyId], decoys: [Decoy]) -> Bool {
  every later in 0..ids.size {
    every earlier in 0..later { decoys[ids[earlier]].mailbox != decoys[ids[later]].mailbox }
  }
}

// Picks as many of the list's existing decoys as can go together, each at a different mailbox.
fn reusable(
  list: ListId,
  decoys: [Decoy],
  mailboxes: [Mailbox],
  rentals: [Rental],
  barred: Set<DecoyId>,
) -> List<DecoyId> {
  claim every rental in rentals { not overlaps(rental, result) }
  claim every id in result {
    is_usable(id, list, decoys, mailboxes) and places_taken(rentals, id) < 3 and not barred.has(id)
  }

  claim are_apart(result, decoys)
  claim every id in 0..decoys.size {
    if is_free(id, list, decoys, mailboxes, rentals) and not barred.has(id) {
      had_its_turn(id, result, decoys, rentals)
    }
  }

  var chosen = List<DecoyId>()
  queue = free_decoys(list, decoys, mailboxes, rentals, barred)
  for at, free in queue {
    invariant every other in chosen {
      any earlier in queue[..at] { earlier.decoy == other }
    }

    invariant every earlier in queue[..at] { had_its_turn(earlier.decoy, chosen, decoys, rentals) }

    id = free.decoy
    if chosen.size == decoys_per_rental { return chosen }
    if chosen.any(other => decoys[other].mailbox == decoys[id].mailbox) { continue }
    if chosen.any(other => rentals.any(rental => rental.has_both(id, other))) { continue }
    chosen.push(id)
  }

  chosen
}

data FreeDecoy { decoy: DecoyId, places_taken: Int, copies: Int }

// Returns the decoys that have a place free, with the fewest places taken first. On a tie it's the
// one in the fewest copies, since a piece for that says the most. It has also been with the fewest
// others, whereas one that kept coming first would need two new names beside it each time.
fn free_decoys(
  list: ListId,
  decoys: [Decoy],
  mailboxes: [Mailbox],
  rentals: [Rental],
  barred: Set<DecoyId>,
) -> List<FreeDecoy> {
  claim every free in result {
    is_free(free.decoy, list, decoys, mailboxes, rentals)
      and not barred.has(free.decoy)
      and free.places_taken == places_taken(rentals, free.decoy)
  }

  claim every id in 0..decoys.size {
    if is_free(id, list, decoys, mailboxes, rentals) and not barred.has(id) {
      any free in result { free.decoy == id }
    }
  }

  claim every later in 0..result.size {
    every earlier in 0..later { result[earlier].places_taken <= result[later].places_taken }
  }

  var found = List<FreeDecoy>()
  for id in 0..decoys.size {
    if not is_usable(id, list, decoys, mailboxes) or barred.has(id) { continue }
    taken = rentals.count(rental => rental.decoys.has(id) and not rental.is_archived)
    if taken >= places_per_decoy { continue }
    copies = rentals.count(rental => rental.decoys.has(id))
    found.push(FreeDecoy { decoy: id, places_taken: taken, copies })
  }

  found.sorted_by(free => (free.places_taken, free.copies))
}

// Returns the open mailbox that has the fewest of the chosen decoys, and then the fewest of any.
fn quietest_mailbox(mailboxes: [Mailbox], decoys: [Decoy], chosen: [DecoyId]) -> MailboxId? {
  claim if result is some(id) { id < mailboxes.size and mailboxes[id].is_open }
  claim (result is none) == every mailbox in mailboxes { not mailbox.is_open }
  claim if result is some(id) and any other in chosen { decoys[other].mailbox == id } {
    every box, mailbox in mailboxes {
      not mailbox.is_open or (any other in chosen { decoys[other].mailbox == box })
    }
  }

  var open = List<MailboxId>()
  for id, mailbox in mailboxes {
    invariant every box in 0..id {
      if mailboxes[box].is_open { open.has(box) }
    }

    if mailbox.is_open { open.push(id) }
  }

  open.min_by(
    id => (
      chosen.count(other => decoys[other].mailbox == id),
      decoys.count(decoy => decoy.mailbox == id),
    )
  )
}
