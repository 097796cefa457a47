// What each form may change, and what it has to find as it was. The rules themselves are the
// register's, and saving.stet saves the result.
import browser
import time { Date }
import ./calendar
import ./rules/choices { Chosen, ChosenMailing }
import ./rules/docket { Matter }
import ./rules/follow_ups { Filed, Step }
import ./rules/records {
  Agreement, ListId, Mailbox, MailboxId, Mailing, MailingId, MailingList, Piece, Rental, RentalId,
  Renter, RenterId,
}
import ./rules/refusal { Refusal }
import ./rules/register { Grouping, Intake, Register, Shift }
import ./saving

// A form saves all of its fields, which would undo anything that another tab has done to them. So
// each edit says what its record `was` when the form opened. The register reports one that's gone.
fn check_unchanged<T: Equal>(now: T?, was: T?) {
  if now is not none and now != was { fail Refusal.changed_elsewhere }
}

// The agreement has the renter's id, and `name` is the one that the person chose.
fn check_renter(register: Register, agreement: Agreement, name: Str) {
  renter = Chosen { id: agreement.renter, name }
  if not renter.is_among(register.renters.map(it => it.name)) { fail Refusal.not_found }
}

pub fn save_renter(renter: Renter, id: RenterId?, was: Renter?) {
  saving.change(it => {
    if id is some(saved) { check_unchanged(it.renters.get(saved), was) }
    it.save_renter(renter, id: id)
  })
}

pub fn save_mailbox(mailbox: Mailbox, id: MailboxId?, was: Mailbox?) {
  saving.change(it => {
    if id is some(saved) { check_unchanged(it.mailboxes.get(saved), was) }
    it.save_mailbox(mailbox, id: id)
  })
}

pub fn log(intake: Intake, grouping: Grouping) -> MailingId {
  date = calendar.today
  saving.change(it => it.log(intake, date, grouping: grouping))
}

pub fn save_list(list: MailingList, id: ListId?, was: MailingList?) {
  saving.change(it => {
    if id is some(saved) { check_unchanged(it.lists.get(saved), was) }
    it.save_list(list, id: id)
  })
}

// Another tab could give out an unsaved rental's decoys again, so one that can't be saved is
// refused.
pub fn add_rental(list: Chosen, agreement: Agreement, renter_name: Str) -> RentalId {
  claim if succeeds { Storage.set_if_unchanged returned true }

  (date, seed) = (calendar.today, u32(Random.below(1 << 32)))
  added = saving.change_if_saved(it => {
    if not list.is_among(it.lists.map(each => each.name)) { fail Refusal.not_found }
    check_renter(it, agreement, renter_name)
    it.add_rental(list.id, agreement, date, seed)
  })

  added else fail Refusal.rental_not_saved
}

pub fn amend(id: RentalId, agreement: Agreement, renter_name: Str, was: Rental?, agreed: [Shift]) {
  date = calendar.today
  saving.change(it => {
    // The form doesn't save whether the rental is archived, so it can't undo that.
    check_unchanged(it.rentals.get(id).map(unarchived), was.map(unarchived))
    check_renter(it, agreement, renter_name)
    it.amend(id, agreement, date, agreed: agreed)
  })
}

fn unarchived(rental: Rental) -> Rental { Rental { ..rental, is_archived: false } }

pub fn archive(id: RentalId) {
  date = calendar.today
  saving.change(it => it.archive(id, date))
}

pub fn bring_back(id: RentalId) { saving.change(it => it.bring_back(id)) }

pub fn reword(id: MailingId, sender: Str, title: Str, was: Mailing) {
  saving.change(it => {
    check_unchanged(it.mailings.get(id)?.sender, was.sender)
    check_unchanged(it.mailings.get(id)?.title, was.title)
    it.reword(id, sender, title)
  })
}

pub fn merge(from: ChosenMailing, into: ChosenMailing) {
  saving.change(it => {
    if not into.is_among(it.mailings) { fail Refusal.not_found }
    if not from.is_among(it.mailings) { fail Refusal.changed_elsewhere }
    it.merge(from.id, into.id)
  })
}

pub fn split_off(id: MailingId, piece: Piece) -> MailingId {
  saving.change(it => it.split_off(id, piece))
}

pub fn remove_piece(id: MailingId, piece: Piece) { saving.change(it => it.remove_piece(id, piece)) }

pub fn follow_up(seen: [Matter], date: Date, step: Step, note: Str) {
  now = calendar.today
  saving.change(it => it.follow_up(seen, date, step, note, now))
}

pub fn remove_follow_up(filed: Filed) { saving.change(it => it.remove_follow_up(filed)) }
