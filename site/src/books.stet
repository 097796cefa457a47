// The page's state: the register that's saved in this browser, and what follows from it.
import browser
import json { Json }
import locale
import storage
import time { Date }
import ./rules/docket { Matter, docket_of }
import ./rules/follow_ups { Filed, Step }
import ./rules/records {
  Agreement, ListId, Mailbox, MailboxId, Mailing, MailingId, MailingList, Piece, Rental, RentalId,
  Renter, RenterId,
}
import ./rules/refusal { Refusal }
import ./rules/register { Flaw, Grouping, Intake, Register, Shift }
import ./rules/review { review_register }
import ./sample

const storage_key = "register"

// A backup file has the same shape.
pub data Saved is Json { register: Register, is_sample: Bool = false }

pub var today = local_today()

// This area is the one that survives a browser's crash.
live store = storage.slot(storage_key, first_visit(), area: :unsent, shows_notice: false)

pub live register = @store.value.register
pub live is_sample = @store.value.is_sample
pub live is_unreadable = @store.is_unreadable
pub live has_save_failed = @store.has_failed
pub live review = review_register(@register, @today)
pub live docket = docket_of(@register, @review)

fn local_today() -> Date { locale.local_date(Clock.now()) else time.date(Clock.now()) }

pub fn first_visit() -> Saved {
  Saved { register: sample.sample_register(@today), is_sample: true }
}

// A tab that's left open overnight has to notice that an agreed mailing has become overdue.
task follow_the_date {
  loop {
    await sleep(1m)
    @today = local_today()
  }
}

// A change that couldn't be saved is only in this page. `router.ask_before_leaving` would also ask
// at each link, which loses nothing.
task ask_before_losing_a_change {
  run while @has_save_failed

  window.on_beforeunload(event => event.prevent_default())
}

pub fn backup() -> Text { json.encode(@store.value) }

// Refuses a file that's damaged, or that breaks one of the register's rules.
pub fn read_backup(text: Str) -> Saved {
  claim if succeeds { result.register.is_sound() }
  claim if succeeds {
    every decoy in result.register.decoys { decoy.is_restored }
  }

  saved = json.try_decode<Saved>(text) else fail Flaw.unreadable
  if saved.register.flaw() is some(flaw) { fail flaw }
  Saved { ..saved, register: saved.register.restored() }
}

// Returns the person's own rentals that restoring this would forget.
pub fn rentals_lacking_from(restored: Register) -> List<RentalId> {
  @register.rentals_lacking_from(restored).filter(id => not @is_sample or id >= sample.rental_count)
}

pub fn unreadable_text() -> Text { Storage.get(:unsent, storage_key) else "" }

pub fn replace_all(saved: Saved) { @store.set(saved) }

// Every other change goes through here. It's made to the newest saved register, so two tabs can be
// used at once, and nothing is saved if it's refused.
fn change<R: Owned>(make: pure fn(edit Register) -> R fails Refusal) -> R fails Refusal {
  // The sample is standing in for the person's own records, and mustn't be saved over them.
  if @is_unreadable { fail Refusal.damaged }
  @store.change(saved => make(edit saved.register))
}

// A form saves all of its fields, which would undo anything that another tab has done to them. So
// each edit says what its record `was` when the form opened. The register reports one that's gone.
fn check_unchanged<T: Equal>(now: T?, was: T?) {
  if now is not none and now != was { fail Refusal.changed_elsewhere }
}

pub fn save_renter(renter: Renter, id: RenterId?, was: Renter?) {
  change(it => {
    if id is some(saved) { check_unchanged(it.renters.get(saved), was) }
    it.save_renter(renter, id: id)
  })
}

pub fn save_mailbox(mailbox: Mailbox, id: MailboxId?, was: Mailbox?) {
  change(it => {
    if id is some(saved) { check_unchanged(it.mailboxes.get(saved), was) }
    it.save_mailbox(mailbox, id: id)
  })
}

pub fn log(intake: Intake, grouping: Grouping) -> MailingId {
  date = @today
  change(it => it.log(intake, date, grouping: grouping))
}

pub fn save_list(list: MailingList, id: ListId?, was: MailingList?) {
  change(it => {
    if id is some(saved) { check_unchanged(it.lists.get(saved), was) }
    it.save_list(list, id: id)
  })
}

pub fn add_rental(list: ListId, agreement: Agreement) -> RentalId {
  (date, seed) = (@today, u32(Random.below(1 << 32)))
  change(it => it.add_rental(list, agreement, date, seed))
}

pub fn amend(id: RentalId, agreement: Agreement, was: Rental?, agreed: [Shift]) {
  date = @today
  change(it => {
    // The form doesn't save whether the rental is archived, so it can't undo that.
    check_unchanged(it.rentals.get(id).map(unarchived), was.map(unarchived))
    it.amend(id, agreement, date, agreed: agreed)
  })
}

fn unarchived(rental: Rental) -> Rental { Rental { ..rental, is_archived: false } }

pub fn archive(id: RentalId) {
  date = @today
  change(it => it.archive(id, date))
}

pub fn bring_back(id: RentalId) { change(it => it.bring_back(id)) }

pub fn reword(id: MailingId, sender: Str, title: Str, was: Mailing) {
  change(it => {
    check_unchanged(it.mailings.get(id)?.sender, was.sender)
    check_unchanged(it.mailings.get(id)?.title, was.title)
    it.reword(id, sender, title)
  })
}

pub fn merge(from: MailingId, into: MailingId) { change(it => it.merge(from, into)) }

pub fn split_off(id: MailingId, piece: Piece) -> MailingId { change(it => it.split_off(id, piece)) }

pub fn remove_piece(id: MailingId, piece: Piece) { change(it => it.remove_piece(id, piece)) }

pub fn follow_up(seen: [Matter], date: Date, step: Step, note: Str) {
  now = @today
  change(it => it.follow_up(seen, date, step, note, now))
}

pub fn remove_follow_up(filed: Filed) { change(it => it.remove_follow_up(filed)) }
