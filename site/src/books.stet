// The page's state: the register that's saved in this browser, and what follows from it.
import browser
import json { Json }
import locale
import storage
import time { Date }
import ./rules/choices { Chosen, ChosenMailing }
import ./rules/docket { Matter, docket_of }
import ./rules/follow_ups { Filed, Step }
import ./rules/records {
  Agreement, ListId, Mailbox, MailboxId, Mailing, MailingId, MailingList, Piece, Rental, RentalId,
  Renter, RenterId,
}
import ./rules/refusal { Refusal }
import ./rules/register { Flaw, Grouping, Intake, Register, Shift }
import ./rules/review { review_register }
import ./sample

const storage_key = "register"

// A backup file has the same shape.
pub data Saved is Json { register: Register, is_sample: Bool = false }

pub var today = local_today()

// This area is the one that survives a browser's crash.
live store = storage.slot(storage_key, first_visit(), area: :unsent, shows_notice: false)

// Once a save has failed, the slot keeps its own value and hears no other tab. So the saved text is
// followed here, along with what it was when this tab's latest change began.
var saved_text: Text? = none
var built_on: Text? = none
live other_tabs = storage.watch(storage_key, on.outside_change: catch_up())

pub live register = @store.value.register
pub live is_sample = @store.value.is_sample
pub live is_unreadable = @store.is_unreadable
pub live has_save_failed = @store.has_failed
pub live is_out_of_step = @has_save_failed and @saved_text != @built_on
pub live review = review_register(@register, @today)
pub live docket = docket_of(@register, @review)

fn local_today() -> Date { locale.local_date(Clock.now()) else time.date(Clock.now()) }

pub fn first_visit() -> Saved {
  Saved { register: sample.sample_register(@today), is_sample: true }
}

// A tab that's left open overnight has to notice that an agreed mailing has become overdue.
task follow_the_date {
  loop {
    await sleep(1m)
    @today = local_today()
  }
}

// A change that couldn't be saved is only in this page. `router.ask_before_leaving` would also ask
// at each link, which loses nothing.
task ask_before_losing_a_change {
  run while @has_save_failed

  window.on_beforeunload(event => event.prevent_default())
}

pub fn backup() -> Text { json.encode(@store.value) }

// Refuses a file that's damaged, or that breaks one of the register's rules.
pub fn read_backup(text: Str) -> Saved {
  claim if succeeds { result.register.is_sound() }
  claim if succeeds {
    every decoy in result.register.decoys { decoy.is_restored }
  }

  saved = json.try_decode<Saved>(text) else fail Flaw.unreadable
  if saved.register.flaw() is some(flaw) { fail flaw }
  Saved { ..saved, register: saved.register.restored() }
}

// Returns the person's own rentals that restoring the backup would forget.
pub fn Saved.rentals_lacking_from(self, backup: Register) -> List<RentalId> {
  @register.rentals_lacking_from(backup).filter(id => not @is_sample or id >= sample.rental_count)
}

// Returns what restoring or starting over would erase, which a tab with unsaved changes isn't
// showing.
pub fn last_saved() -> Saved {
  if not @has_save_failed { return @store.value }
  json.try_decode<Saved>(@saved_text else "") else @store.value
}

// A tab that was frozen may not have heard of another's save.
pub fn catch_up() {
  @saved_text = Storage.get(:unsent, storage_key)
  @store.read_again()
}

pub fn unreadable_text() -> Text { Storage.get(:unsent, storage_key) else "" }

pub fn replace_all(saved: Saved) {
  catch_up()
  @built_on = @saved_text
  @store.set(saved)
}

// Every other change begins here. It's made to the newest saved register, so two tabs can be used
// at once.
fn begin_change() {
  catch_up()
  if @is_out_of_step { fail Refusal.out_of_step }

  // The sample is standing in for the person's own records, and mustn't be saved over them.
  if @is_unreadable { fail Refusal.damaged }
  @built_on = @saved_text
}

// Nothing is saved if the change is refused. If it can't be saved, it's kept in this tab.
fn change<R: Owned>(make: pure fn(edit Register) -> R fails Refusal) -> R fails Refusal {
  begin_change()
  @store.change(saved => make(edit saved.register))
}

// A form saves all of its fields, which would undo anything that another tab has done to them. So
// each edit says what its record `was` when the form opened. The register reports one that's gone.
fn check_unchanged<T: Equal>(now: T?, was: T?) {
  if now is not none and now != was { fail Refusal.changed_elsewhere }
}

// The agreement has the renter's id, and `name` is the one that the person chose.
fn check_renter(register: Register, agreement: Agreement, name: Str) {
  renter = Chosen { id: agreement.renter, name }
  if not renter.is_among(register.renters.map(it => it.name)) { fail Refusal.not_found }
}

pub fn save_renter(renter: Renter, id: RenterId?, was: Renter?) {
  change(it => {
    if id is some(saved) { check_unchanged(it.renters.get(saved), was) }
    it.save_renter(renter, id: id)
  })
}

pub fn save_mailbox(mailbox: Mailbox, id: MailboxId?, was: Mailbox?) {
  change(it => {
    if id is some(saved) { check_unchanged(it.mailboxes.get(saved), was) }
    it.save_mailbox(mailbox, id: id)
  })
}

pub fn log(intake: Intake, grouping: Grouping) -> MailingId {
  date = @today
  change(it => it.log(intake, date, grouping: grouping))
}

pub fn save_list(list: MailingList, id: ListId?, was: MailingList?) {
  change(it => {
    if id is some(saved) { check_unchanged(it.lists.get(saved), was) }
    it.save_list(list, id: id)
  })
}

// Another tab could give out an unsaved rental's decoys again. The slot would keep and show such a
// rental, so it's only given one that has been written.
pub fn add_rental(list: Chosen, agreement: Agreement, renter_name: Str) -> RentalId {
  claim if succeeds { Storage.set_if_unchanged returned true }

  begin_change()
  if not list.is_among(@register.lists.map(it => it.name)) { fail Refusal.not_found }
  check_renter(@register, agreement, renter_name)
  var saved = copy @store.value
  id = saved.register.add_rental(list.id, agreement, @today, u32(Random.below(1 << 32)))
  if not Storage.set_if_unchanged(:unsent, storage_key, @built_on, json.encode(saved)) {
    fail Refusal.rental_not_saved
  }

  replace_all(saved)
  id
}

pub fn amend(id: RentalId, agreement: Agreement, renter_name: Str, was: Rental?, agreed: [Shift]) {
  date = @today
  change(it => {
    // The form doesn't save whether the rental is archived, so it can't undo that.
    check_unchanged(it.rentals.get(id).map(unarchived), was.map(unarchived))
    check_renter(it, agreement, renter_name)
    it.amend(id, agreement, date, agreed: agreed)
  })
}

fn unarchived(rental: Rental) -> Rental { Rental { ..rental, is_archived: false } }

pub fn archive(id: RentalId) {
  date = @today
  change(it => it.archive(id, date))
}

pub fn bring_back(id: RentalId) { change(it => it.bring_back(id)) }

pub fn reword(id: MailingId, sender: Str, title: Str, was: Mailing) {
  change(it => {
    check_unchanged(it.mailings.get(id)?.sender, was.sender)
    check_unchanged(it.mailings.get(id)?.title, was.title)
    it.reword(id, sender, title)
  })
}

pub fn merge(from: ChosenMailing, into: ChosenMailing) {
  change(it => {
    if not into.is_among(it.mailings) { fail Refusal.not_found }
    if not from.is_among(it.mailings) { fail Refusal.changed_elsewhere }
    it.merge(from.id, into.id)
  })
}

pub fn split_off(id: MailingId, piece: Piece) -> MailingId { change(it => it.split_off(id, piece)) }

pub fn remove_piece(id: MailingId, piece: Piece) { change(it => it.remove_piece(id, piece)) }

pub fn follow_up(seen: [Matter], date: Date, step: Step, note: Str) {
  now = @today
  change(it => it.follow_up(seen, date, step, note, now))
}

pub fn remove_follow_up(filed: Filed) { change(it => it.remove_follow_up(filed)) }
