part of register

// Puts away the rentals that are over, and brings them back.

// One that another tab has already archived is left as it is.
pub fn Register.archive(edit self, id: RentalId, today: Date) {
  claim succeeds == (id < old @rentals.size and (old @rentals)[id].agreement.ends < today)
  claim identical(self, Register { ..old self, rentals: @rentals })
  claim if succeeds {
    @rentals == (old @rentals).with_item_at(id, Rental { ..(old @rentals)[id], is_archived: true })
  }

  if id >= @rentals.size { fail Refusal.not_found }
  if not @rentals[id].agreement.is_over(today) { fail Refusal.not_over }
  @rentals[id].is_archived = true
}

pub fn Register.bring_back(edit self, id: RentalId) {
  claim succeeds == (id < old @rentals.size)
  claim identical(self, Register { ..old self, rentals: @rentals })
  claim if succeeds {
    @rentals == (old @rentals).with_item_at(id, Rental { ..(old @rentals)[id], is_archived: false })
  }

  if id >= @rentals.size { fail Refusal.not_found }
  @rentals[id].is_archived = false
}

// Returns the rentals that aren't archived, with the oldest first.
pub fn Register.current_ids(self) -> List<RentalId> {
  claim every id: RentalId { result.has(id) == (id < @rentals.size and not @rentals[id].is_archived) }

  @rental_ids().filter(id => not @rentals[id].is_archived)
}
