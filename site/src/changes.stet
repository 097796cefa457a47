// What each form may change, and what it has to find as it was. The rules themselves are the
// register's, and saving.stet saves the result.
import time { Date }
import ./calendar
import ./rules/choices { Chosen, ChosenMailing, Terms }
import ./rules/docket { Finding }
import ./rules/follow_ups { Filed, Step }
import ./rules/records {
  ListId, Mailbox, MailboxId, Mailing, MailingId, MailingList, Piece, Rental, RentalId, Renter,
  RenterId,
}
import ./rules/refusal { Refusal }
import ./rules/register { Grouping, Intake, Shift }
import ./saving

pub fn save_list(list: MailingList, id: ListId?, was: MailingList?) {
  saving.change(it => it.save_list(list, id: checked_id(it.lists, id, was)))
}

pub fn save_renter(renter: Renter, id: RenterId?, was: Renter?) {
  saving.change(it => it.save_renter(renter, id: checked_id(it.renters, id, was)))
}

pub fn save_mailbox(mailbox: Mailbox, id: MailboxId?, was: Mailbox?) {
  saving.change(it => it.save_mailbox(mailbox, id: checked_id(it.mailboxes, id, was)))
}

// Another tab could give out an unsaved rental's decoys again, so one that can't be saved is
// refused.
pub fn add_rental(list: Chosen, terms: Terms) -> RentalId {
  claim if succeeds { Storage.set_if_unchanged returned true }

  (date, seed) = (calendar.today, u32(Random.below(1 << 32)))
  added = saving.change_if_saved(it => {
    check_chosen(list, it.lists.map(each => each.name))
    check_chosen(terms.renter, it.renters.map(each => each.name))
    it.add_rental(list.id, terms.agreement(), date, seed)
  })

  added else fail Refusal.rental_not_saved
}

pub fn amend(id: RentalId, terms: Terms, was: Rental?, agreed: [Shift]) {
  date = calendar.today
  saving.change(it => {
    // The form doesn't save whether the rental is archived, so it can't undo that.
    check_unchanged(it.rentals.get(id).map(unarchived), was.map(unarchived))
    check_chosen(terms.renter, it.renters.map(each => each.name))
    it.amend(id, terms.agreement(), date, agreed: agreed)
  })
}

pub fn archive(id: RentalId) {
  date = calendar.today
  saving.change(it => it.archive(id, date))
}

pub fn bring_back(id: RentalId) { saving.change(it => it.bring_back(id)) }

pub fn log(intake: Intake, grouping: Grouping) -> MailingId {
  date = calendar.today
  saving.change(it => it.log(intake, date, grouping: grouping))
}

pub fn reword(id: MailingId, sender: Str, title: Str, was: Mailing) {
  saving.change(it => {
    check_unchanged(it.mailings.get(id)?.sender, was.sender)
    check_unchanged(it.mailings.get(id)?.title, was.title)
    it.reword(id, sender, title)
  })
}

pub fn merge(from: ChosenMailing, into: ChosenMailing) {
  saving.change(it => {
    if not into.is_still_in(it.mailings) { fail Refusal.not_found }
    if not from.is_still_in(it.mailings) { fail Refusal.changed_elsewhere }
    it.merge(from.id, into.id)
  })
}

pub fn split_off(id: MailingId, piece: Piece) -> MailingId {
  saving.change(it => it.split_off(id, piece))
}

pub fn remove_piece(id: MailingId, piece: Piece) { saving.change(it => it.remove_piece(id, piece)) }

pub fn follow_up(seen: [Finding], date: Date, step: Step, note: Str) {
  now = calendar.today
  saving.change(it => it.follow_up(seen, date, step, note, now))
}

pub fn remove_follow_up(filed: Filed) { saving.change(it => it.remove_follow_up(filed)) }

// A form saves all of its fields, which would undo anything that another tab has done to them. So
// each edit says what its record `was` when the form opened. The register reports one that's gone.
fn check_unchanged<T: Equal>(now: T?, was: T?) {
  if now is not none and now != was { fail Refusal.changed_elsewhere }
}

// Returns the id of the record that's being edited, if that's unchanged, and none for a new one.
fn checked_id<T: Equal + Copy>(records: [T], id: Size?, was: T?) -> Size? {
  check_unchanged(records.get(try id), was)
  id
}

fn check_chosen(chosen: Chosen, names: [Text]) {
  if not chosen.is_still_in(names) { fail Refusal.not_found }
}

fn unarchived(rental: Rental) -> Rental { Rental { ..rental, is_archived: false } }
