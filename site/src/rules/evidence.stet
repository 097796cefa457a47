// Lays out the evidence on one mailing, so that a person can check its verdict.
import fields
import ./records { DecoyId, Mailing, Rental, RentalId }
import ./tracing { Verdict }

pub type Fit = explains | lacks_a_decoy | started_later

pub data Suspect { rental: RentalId, fit: Fit }
pub Suspect is fields.Fields

// Returns the rentals that have any of the decoys that were reached, with the candidates first.
pub fn suspects(rentals: [Rental], mailing: Mailing) -> List<Suspect> {
  // The grid agrees with the verdict: it has every candidate, and marks no other rental as one.
  claim every suspect in result {
    suspect.rental < rentals.size
      and (suspect.fit == :explains) == tracing.explains(rentals[suspect.rental], mailing)
  }

  claim every id in 0..rentals.size {
    if tracing.explains(rentals[id], mailing) { result.has(Suspect { rental: id, fit: :explains }) }
  }

  var found = List<Suspect>()
  for id, rental in rentals {
    if rental.decoys.any(decoy => mailing.reached(decoy)) {
      found.push(Suspect { rental: id, fit: fit_of(rental, mailing) })
    }
  }

  found.sorted_by(suspect => suspect.fit != :explains)
}

fn fit_of(rental: Rental, mailing: Mailing) -> Fit {
  if tracing.explains(rental, mailing) { return :explains }
  if mailing.pieces.all(piece => rental.decoys.has(piece.decoy)) {
    :started_later
  } else {
    :lacks_a_decoy
  }
}

// Returns the decoys that were reached, and then the candidates' others, which may yet be.
pub fn decoys_in_question(rentals: [Rental], mailing: Mailing, verdict: Verdict) -> List<DecoyId> {
  reached = mailing.pieces.map(piece => piece.decoy)
  Set.of(reached + verdict.candidates().flat_map(id => rentals[id].decoys)).keys()
}
