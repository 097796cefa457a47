// The things that a mail house writes down.
import json { Json }
import time { Date }
import unicode

// Lists, renters, mailboxes, decoys and rentals are never removed from the register, since a copy
// of a list stays in the world for good. So each is known by its position there.
pub type ListId = Size
pub type RenterId = Size
pub type MailboxId = Size
pub type DecoyId = Size
pub type RentalId = Size

// Mailings can be merged and removed, so each has a number that's never used again.
pub type MailingId = Int

// A follow-up is known by its place in the order of entry, which stays empty once it's removed.
pub type FollowUpId = Size

pub data MailingList is Json { name: Text, owner: Text }

pub data Renter is Json { name: Text, contact: Text = "" }

// An address where a member of staff collects the decoys' mail. A closed one gets no new rentals.
pub data Mailbox is Json { keeper: Text, street: Text, town: Text, is_open: Bool = true }

// An invented person, who is planted in copies of one list. One that's restored from a backup may
// also be in copies that were handed over after the backup was taken.
pub data Decoy is Json { name: Text, list: ListId, mailbox: MailboxId, is_restored: Bool = false }

// The renter got the list on `starts`, and may use it once for each of the `mail_dates`, up to and
// including `ends`. An agreement that has been called off has no mail dates.
pub data Agreement is Json { renter: RenterId, starts: Date, ends: Date, mail_dates: List<Date> }

pub const decoys_per_rental = 3

pub type Combination = List<DecoyId>
  where it.size == decoys_per_rental and it[0] != it[1] and it[0] != it[2] and it[1] != it[2]

// An archived rental has been put away, but its copy is still in the world, and can explain mail.
pub data Rental is Json {
  list: ListId,
  agreement: Agreement,
  decoys: Combination,
  is_archived: Bool = false,
}

// Bulk mail can take this long to arrive.
pub const days_in_the_mail = 21

// One envelope or catalog that came for a decoy. Most bulk mail has no dated postmark.
pub data Piece is Json { decoy: DecoyId, arrived: Date, postmark: Date? = none }

pub type Pieces = List<Piece> where it.size > 0

// The pieces that one sender sent to one list in one go. `sender` is only what's printed on them,
// which anyone can make up, so it's never taken as evidence.
pub data Mailing is Json { sender: Text, title: Text, pieces: Pieces }

// Senders and titles are compared by this, since neither case nor spacing tells two pieces apart.
pub fn wording_key(text: Str) -> Text { unicode.name_key(unicode.words(text).join(" ")) }

pub fn Agreement.is_in_order(self) -> Bool {
  @starts <= @ends and @mail_dates.all(date => @starts <= date <= @ends)
}

pub fn Agreement.is_over(self, today: Date) -> Bool { @ends < today }

pub fn Piece.is_in_order(self) -> Bool { (@postmark else @arrived) <= @arrived }

// The last day on which the piece can have been mailed.
pub fn Piece.sent_by(self) -> Date {
  claim result <= @arrived
  claim if @postmark is some(day) and day <= @arrived { result == day } else { result == @arrived }

  if @postmark is some(day) and day < @arrived { day } else { @arrived }
}

// The last day on which the mailing can have gone out.
pub fn Mailing.sent_by(self) -> Date {
  claim every piece in @pieces { result <= piece.sent_by() }
  claim any piece in @pieces { result == piece.sent_by() }

  var earliest = @pieces[0].sent_by()
  for piece in @pieces {
    if piece.sent_by() < earliest { earliest = piece.sent_by() }
  }

  earliest
}

pub fn Mailing.first_arrival(self) -> Date {
  claim every piece in @pieces { result <= piece.arrived }
  claim any piece in @pieces { result == piece.arrived }

  @pieces.map(piece => piece.arrived).min() else panic("a mailing has a piece")
}

pub fn Mailing.reached(self, decoy: DecoyId) -> Bool {
  claim result == any piece in @pieces { piece.decoy == decoy }

  @pieces.any(piece => piece.decoy == decoy)
}

pub fn Rental.has_both(self, a: DecoyId, b: DecoyId) -> Bool { @decoys.has(a) and @decoys.has(b) }

pub fn Mailbox.address(self) -> Text { "{@street}, {@town}" }
