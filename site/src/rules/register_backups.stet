part of register

// Restores a backup, and checks it for the flaws that the forms never make.

// Returns the register that a backup of this one is restored as.
pub fn Register.restored(self) -> Register {
  claim identical(result, Register { ..self, decoys: result.decoys })
  claim result.decoys.size == @decoys.size
  claim every id, decoy in @decoys { result.decoys[id] == Decoy { ..decoy, is_restored: true } }
  claim if @is_sound() { result.is_sound() }

  Register { ..self, decoys: @decoys.map(decoy => Decoy { ..decoy, is_restored: true }) }
}

// Returns the rentals that restoring the backup would forget. A rental is known by its decoys'
// names, since a code can stand for another rental after an earlier restore.
pub fn Register.rentals_lacking_from(self, backup: Register) -> List<RentalId> {
  claim every id: RentalId {
    result.has(id)
      == (id < @rentals.size
        and (every other in backup.rentals {
          not are_same_names(@name_keys(@rentals[id]), backup.name_keys(other))
        }))
  }

  kept = backup.rentals.map(rental => backup.name_keys(rental))
  @rental_ids().filter(id => {
    names = @name_keys(@rentals[id])
    not kept.any(others => are_same_names(names, others))
  })
}

fn Register.name_keys(self, rental: Rental) -> List<Text> {
  rental.decoys.map(id => unicode.name_key(@decoys[id].name))
}

fn are_same_names(a: [Text], b: [Text]) -> Bool {
  a.all(name => b.has(name)) and b.all(name => a.has(name))
}

// Why a backup is refused, in words for the person who chose it.
pub table Flaw           | reason: Str {
  unreadable             | "That isn't a sound backup"
  blank                  | "That backup has a blank name, address or description"
  same_decoy_name        | "That backup has two decoys with the same name"
  same_record            | "That backup has the same list, renter or mailbox twice"
  ends_before_start      | "That backup has a rental that ends before it starts"
  mail_date_outside_term | "That backup has a mail date outside its rental's term"
  mixed_lists            | "That backup has a mailing with pieces from two lists"
  postmark_after_arrival | "That backup has a piece that's postmarked after it arrived"
  misnumbered            | "That backup doesn't number its mailings from 1"
  unfit_follow_up        | "That backup has a follow-up with the wrong step, amount or note"
  impossible_finding     | "That backup has a follow-up to a finding that there can't have been"
}

// Whether it has none of those flaws. This isn't a claim of the type, since a register that's
// already saved in the browser has to go on opening, even if it came from a backup before they were
// checked.
pub spec fn Register.is_sound(self) -> Bool {
  (every list in @lists { not list.name.is_blank() and not list.owner.is_blank() })
    and (every renter in @renters { not renter.name.is_blank() })
    and (every box in @mailboxes {
      not box.keeper.is_blank() and not box.street.is_blank() and not box.town.is_blank()
    })
    and (every decoy in @decoys { not decoy.name.is_blank() })
    and differ(@decoys.map(decoy => decoy.name))
    and differ(@lists.map(list => list.name))
    and differ(@renters.map(renter => renter.name))
    and differ(@mailboxes.map(box => box.address()))
    and (every rental in @rentals { rental.agreement.is_in_order() })
    and @next_mailing >= 1
    and (every id, mailing in @mailings {
      id >= 1
        and not mailing.sender.is_blank()
        and not mailing.title.is_blank()
        and (every piece in mailing.pieces {
          piece.is_in_order() and @decoys[piece.decoy].list == @list_id_of(mailing)
        })
    })
    and (every place in @follow_ups {
      if place is some(it) { it.fault() is none and @is_possible(it.subject, it.title) }
    })
}

// The finding may have gone, so this only goes by what no correction or amendment can alter.
pub spec fn Register.is_possible(self, subject: Subject, title: Str) -> Bool {
  (if subject.mailing() is some(id) { id >= 1 and not title.is_blank() } else { title.is_empty() })
    and (if subject is :other_sender(_, sender) { not sender.is_blank() })
    and (if subject is :untraced(_, candidates) and candidates.size > 0 {
      are_in_order(candidates) and share_a_decoy(candidates, @rentals)
    })
    and (if subject is :bill(use, id) and id < @follow_ups.size and @follow_ups[id] is some(bill) {
      bill.billed_use() == use and bill.title == title
    })
    and (if subject.mailing() is some(id)
        and @mailings.get(id) is some(mailing)
        and subject.first_rental() is some(rental)
        and rental < @rentals.size {
          @rentals[rental].list == @list_id_of(mailing)
        })
}

spec fn are_in_order(candidates: [RentalId]) -> Bool {
  candidates.size >= 2 and (every i in 1..candidates.size { candidates[i - 1] < candidates[i] })
}

spec fn share_a_decoy(candidates: [RentalId], rentals: [Rental]) -> Bool {
  any decoy: DecoyId {
    every id in candidates { id < rentals.size and rentals[id].decoys.has(decoy) }
  }
}

spec fn differ(names: [Text]) -> Bool {
  every later in 0..names.size {
    every earlier in 0..later {
      unicode.name_key(names[earlier]) != unicode.name_key(names[later])
    }
  }
}

pub fn Register.flaw(self) -> Flaw? {
  claim (result is none) == @is_sound()

  if @has_blank() { return :blank }
  if has_twins(@decoys.map(decoy => decoy.name)) { return :same_decoy_name }
  if has_twins(@lists.map(list => list.name))
      or has_twins(@renters.map(renter => renter.name))
      or has_twins(@mailboxes.map(box => box.address())) {
    return :same_record
  }

  if @rentals.any(it => it.agreement.ends < it.agreement.starts) { return :ends_before_start }
  if @rentals.any(it => not it.agreement.is_in_order()) { return :mail_date_outside_term }
  if @next_mailing < 1 { return :misnumbered }
  for id, mailing in @mailings {
    if id < 1 { return :misnumbered }
    for piece in mailing.pieces {
      if @decoys[piece.decoy].list != @list_id_of(mailing) { return :mixed_lists }
      if not piece.is_in_order() { return :postmark_after_arrival }
    }
  }

  for place in @follow_ups {
    follow_up = place else continue
    if follow_up.fault() is not none { return :unfit_follow_up }
    if not @could_have_found(follow_up.subject, follow_up.title) { return :impossible_finding }
  }

  none
}

fn Register.could_have_found(self, subject: Subject, title: Str) -> Bool {
  require subject.has_ids_below(@rentals.size, @renters.size, @next_mailing, @follow_ups.size)
  claim result == @is_possible(subject, title)

  id = subject.mailing() else return title.is_empty()
  if id < 1 or title.is_blank() { return false }
  if @mailings.get(id) is some(mailing)
      and subject.first_rental() is some(rental)
      and @rentals[rental].list != @list_id_of(mailing) {
    return false
  }

  match subject {
    :other_sender(_, sender) => not sender.is_blank()
    :untraced(_, candidates) => candidates.is_empty() or could_be_undecided(candidates, @rentals)
    :bill(use, bill) if @follow_ups[bill] is some(it) =>
      it.billed_use() == use and it.title == title
    else => true
  }
}

fn could_be_undecided(candidates: [RentalId], rentals: [Rental]) -> Bool {
  require every id in candidates { id < rentals.size }
  claim result == (are_in_order(candidates) and share_a_decoy(candidates, rentals))

  candidates.size >= 2
    and (every i in 1..candidates.size { candidates[i - 1] < candidates[i] })
    and rentals[candidates[0]].decoys.any(
      decoy => candidates.all(id => rentals[id].decoys.has(decoy))
    )
}

fn Register.has_blank(self) -> Bool {
  @lists.any(list => list.name.is_blank() or list.owner.is_blank())
    or @renters.any(renter => renter.name.is_blank())
    or @mailboxes.any(box => box.keeper.is_blank() or box.street.is_blank() or box.town.is_blank())
    or @decoys.any(decoy => decoy.name.is_blank())
    or @mailings.any((_, mailing) => mailing.sender.is_blank() or mailing.title.is_blank())
}

fn has_twins(names: [Text]) -> Bool {
  claim result == not differ(names)

  var seen = Set<Text>()
  for name in names {
    if not seen.add(unicode.name_key(name)) { return true }
  }

  false
}

// The harm in two names that are alike is that a piece is logged for the wrong decoy.
pub proof fn a_name_finds_its_own_decoy(register: Register, id: DecoyId) {
  require register.is_sound() and id < register.decoys.size
  claim register.decoy_named(register.decoys[id].name) == id
}
