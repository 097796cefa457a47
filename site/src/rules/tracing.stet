// Works out which rental a mailing came from.
import ./records { Mailing, Rental, RentalId }

pub type Verdict =
  | traced(RentalId)           // This rental explains the mailing, and no other does.
  | ambiguous(List<RentalId>)  // Each of these explains it.
  | unexplained

// A rental explains a mailing if its copy of the list has every decoy that was reached, and had
// been handed over in time. It makes no difference that it has ended or been used up, since the
// renter may have kept the copy.
pub fn explains(rental: Rental, mailing: Mailing) -> Bool {
  claim result == every piece in mailing.pieces {
    rental.decoys.has(piece.decoy) and rental.agreement.starts <= piece.sent_by()
  }

  mailing.pieces.all(piece => rental.decoys.has(piece.decoy))
    and rental.agreement.starts <= mailing.sent_by()
}

pub fn Verdict.candidates(self) -> List<RentalId> {
  match self {
    :traced(id) => [id]
    :ambiguous(ids) => ids
    :unexplained => []
  }
}

pub fn trace_mailing(rentals: [Rental], mailing: Mailing) -> Verdict {
  // A rental is named only when no other explains the evidence.
  claim if result is :traced(named) {
    every id in 0..rentals.size { explains(rentals[id], mailing) == (id == named) }
  }

  // Otherwise there are several candidates or none, and the verdict has just those.
  claim if result is :ambiguous(ids) { ids.size >= 2 and ids[0] != ids[1] }
  claim every id in result.candidates() { id < rentals.size and explains(rentals[id], mailing) }
  claim every id in 0..rentals.size {
    if explains(rentals[id], mailing) { result.candidates().has(id) }
  }

  // They're in order, so the same candidates always make the same finding.
  claim if result is :ambiguous(ids) {
    every i in 1..ids.size { ids[i - 1] < ids[i] }
  }

  var found = List<RentalId>()
  for id, rental in rentals {
    if explains(rental, mailing) { found.push(id) }
  }

  match found {
    [] => :unexplained
    [only] => :traced(only)
    else => :ambiguous(found)
  }
}

// The harm to rule out is that one renter is blamed for another's mail. Whichever of the source's
// decoys the mail reached, and however late, nobody else is named.
pub proof fn nobody_else_is_blamed(rentals: [Rental], source: RentalId, mailing: Mailing) {
  require source < rentals.size
  require every piece in mailing.pieces {
    rentals[source].decoys.has(piece.decoy) and rentals[source].agreement.starts <= piece.sent_by()
  }

  claim if trace_mailing(rentals, mailing) is :traced(named) { named == source }
  claim trace_mailing(rentals, mailing).candidates().has(source)
}
