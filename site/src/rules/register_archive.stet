part of register

// Puts away the rentals that are over, and brings them back.

// One that another tab has already archived is left as it is.
pub fn Register.archive(edit self, id: RentalId, today: Date) {
  claim succeeds == (id < old @rentals.size and (old @rentals)[id].agreement.ends < today)
  claim identical(self, Register { ..old self, rentals: @rentals })
  claim if succeeds {
    @rentals == (old @rentals).with_item_at(id, Rental { ..(old @rentals)[id], is_archived: true })
  }

  if id >= @rentals.size { fail Refusal.not_found }
  if not @rentals[id].agreement.is_over(today) { fail Refusal.not_over }
  @rentals[id].is_archived = true
}

pub fn Register.bring_back(edit self, id: RentalId) {
  claim succeeds == (id < old @rentals.size)
  claim identical(self, Register { ..old self, rentals: @rentals })
  claim if succeeds {
    @rentals == (old @rentals).with_item_at(id, Rental { ..(old @rentals)[id], is_archived: false })
  }

  if id >= @rentals.size { fail Refusal.not_found }
  @rentals[id].is_archived = false
}

// Returns the rentals that aren't archived, with the oldest first.
pub fn Register.current_ids(self) -> List<RentalId> {
  claim every id: RentalId {
    result.has(id) == (id < @rentals.size and not @rentals[id].is_archived)
  }

  @rental_ids().filter(id => not @rentals[id].is_archived)
}

pub proof fn bringing_back_undoes_archiving(register: Register, id: RentalId, today: Date) {
  require id < register.rentals.size and not register.rentals[id].is_archived
  require register.rentals[id].agreement.ends < today
  claim there_and_back(register, id, today) is some(after) and identical(after, register)
}

// A claim can't call a method that edits, so the proof above goes through this.
fn there_and_back(take register: Register, id: RentalId, today: Date) -> Register? {
  register.archive(id, today) catch _ { return none }
  register.bring_back(id) catch _ { return none }
  register
}

// The harm would be that an archived rental's mail is put down to a later one that has its decoy.
pub proof fn archiving_changes_no_verdict(
  rentals: [Rental],
  id: RentalId,
  is_archived: Bool,
  mailing: Mailing,
) {
  require id < rentals.size

  spec before = tracing.trace_mailing(rentals, mailing)
  spec after =
    tracing.trace_mailing(rentals.with_item_at(id, Rental { ..rentals[id], is_archived }), mailing)
  claim every other: RentalId {
    after.candidates().has(other) == before.candidates().has(other)
  }

  claim if before is :traced(_) or after is :traced(_) { after == before }
}
