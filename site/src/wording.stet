// What the page calls things.
import ./books
import ./rules/records { Agreement, RentalId }

pub fn rental_code(id: RentalId) -> Text { "R-{(id + 1).zero_pad(3)}" }

pub fn renter_of(id: RentalId) -> Text {
  books.register.renters[books.register.rentals[id].agreement.renter].name
}

pub fn list_of(id: RentalId) -> Text { books.register.lists[books.register.rentals[id].list].name }
