// Says which finding is which. Findings aren't saved, so a follow-up keeps its finding's subject,
// and counts whenever a finding has that subject.
import json { Json }
import time { Date }
import ./records { FollowUpId, MailingId, RentalId, RenterId, wording_key }

// A mailing that's traced to a rental, while that rental is this renter's.
pub data Use is Json { rental: RentalId, renter: RenterId, mailing: MailingId }

// An agreed mailing that no use fills. A date can be agreed twice, so `twin` counts the earlier
// findings that are the same in every other way.
pub data Gap is Json { rental: RentalId, renter: RenterId, agreed: Date, twin: Size = 0 }

// Each label has a case, apart from the two for untraced mail, which its candidates tell apart.
pub type Subject =
  | late(Use)
  | extra(Use)
  | late_and_extra(Use)
  | other_sender(use: Use, sender: Text)
  | missing(Gap)
  | unconfirmed(Gap)
  | untraced(mailing: MailingId, candidates: List<RentalId>)
  | bill(use: Use, id: FollowUpId)

pub Subject is Json

// Two findings are the same just if their keys are.
pub fn Subject.key(self) -> Subject {
  claim if self is :other_sender(use, sender) {
    result == :other_sender(use, wording_key(sender))
  } else {
    result == self
  }

  if self is :other_sender(use, sender) { :other_sender(use, wording_key(sender)) } else { self }
}

// Returns the use, if the finding is that it was extra or late.
pub fn Subject.breach(self) -> Use? {
  match self {
    :late(use) | :extra(use) | :late_and_extra(use) => use
    else => none
  }
}

// Returns the one rental and renter that the finding names, if it does.
pub fn Subject.party(self) -> (RentalId, RenterId)? {
  match self {
    :late(use) | :extra(use) | :late_and_extra(use) => (use.rental, use.renter)
    :other_sender(use, _) | :bill(use, _) => (use.rental, use.renter)
    :missing(gap) | :unconfirmed(gap) => (gap.rental, gap.renter)
    :untraced(_, _) => none
  }
}

pub fn Subject.mailing(self) -> MailingId? {
  match self {
    :late(use) | :extra(use) | :late_and_extra(use) => use.mailing
    :other_sender(use, _) | :bill(use, _) => use.mailing
    :missing(_) | :unconfirmed(_) => none
    :untraced(id, _) => id
  }
}

// Returns the rental that the finding names, or else its candidates.
pub fn Subject.rentals(self) -> List<RentalId> {
  if @party() is some((rental, _)) { return [rental] }
  if self is :untraced(_, candidates) { candidates } else { [] }
}

pub fn Subject.first_rental(self) -> RentalId? {
  if self is :untraced(_, candidates) { candidates.first() } else { @party()?.0 }
}

// Whether each id that it has is below the count for its kind.
pub fn Subject.has_ids_below(
  self,
  rentals: Size,
  renters: Size,
  mailings: MailingId,
  follow_ups: Size,
) -> Bool {
  (if @party() is some((rental, renter)) { rental < rentals and renter < renters } else { true })
    and (if @mailing() is some(id) { id < mailings } else { true })
    and match self {
      :untraced(_, candidates) => candidates.all(id => id < rentals)
      :bill(_, id) => id < follow_ups
      else => true
    }
}
