// Keeps the register in the browser's storage, which all of the tabs share.
//
// A tab is always in one of three states:
// - In step. It shows what's saved, and follows the other tabs.
// - Unsaved. Its last save failed, so it shows changes that only it has, and no longer follows the
//   others. The next save that succeeds has those changes too, and puts it back in step.
// - Out of step. It's unsaved, and another tab has saved since. Saving would now erase that tab's
//   work, so it refuses everything but `replace_all`.
import browser
import json { Json }
import storage
import ./calendar
import ./rules/records { RentalId }
import ./rules/refusal { Refusal }
import ./rules/register { Flaw, Register }
import ./sample

const storage_key = "register"

// A backup file has the same shape.
pub data Saved is Json { register: Register, is_sample: Bool = false }

// This area is the one that survives a browser's crash.
live store = storage.slot(storage_key, first_visit(), area: :unsent, shows_notice: false)

// What this tab shows, including any changes that it couldn't save.
pub live current = @store.value
pub live is_unreadable = @store.is_unreadable
pub live has_failed = @store.has_failed
pub live is_out_of_step = @has_failed and @saved_text != @built_on

// Once a save has failed, the slot hears no other tab. So the saved text is followed here, along
// with what it was when this tab's latest change began.
var saved_text: Text? = none
var built_on: Text? = none
live other_tabs = storage.watch(storage_key, on.outside_change: catch_up())

// A tab that was frozen may not have heard of another's save.
pub fn catch_up() {
  @saved_text = Storage.get(:unsent, storage_key)
  @store.read_again()
}

// A change that couldn't be saved is only in this page. `router.ask_before_leaving` would also ask
// at each link, which loses nothing.
task ask_before_losing_a_change {
  run while @has_failed

  window.on_beforeunload(event => event.prevent_default())
}

// Nothing is saved if the change is refused. If it can't be saved, it's kept in this tab.
pub fn change<R: Owned>(make: pure fn(edit Register) -> R fails Refusal) -> R fails Refusal {
  begin_change()
  @store.change(saved => make(edit saved.register))
}

// If this change can't be saved, it's dropped, and the result is none. The slot keeps and shows
// whatever it's given, so it only gets the change once that has been written.
pub fn change_if_saved<R: Owned>(make: pure fn(edit Register) -> R fails Refusal) -> R?
    fails Refusal {
  begin_change()
  var saved = copy @store.value
  made = make(edit saved.register)
  if not Storage.set_if_unchanged(:unsent, storage_key, @built_on, json.encode(saved)) {
    return none
  }

  set_in_step(saved)
  made
}

// Restores a backup or starts over, even if the tab is out of step or what's saved is damaged.
pub fn replace_all(saved: Saved) { set_in_step(saved) }

// A change is made to the newest saved register, so two tabs can be used at once.
fn begin_change() {
  catch_up()
  if @is_out_of_step { fail Refusal.out_of_step }

  // The sample is standing in for the person's own records, and mustn't be saved over them.
  if @is_unreadable { fail Refusal.damaged }
  @built_on = @saved_text
}

// Gives the slot a value that takes the place of whatever is saved now, so the tab isn't behind.
fn set_in_step(saved: Saved) {
  catch_up()
  @built_on = @saved_text
  @store.set(saved)
}

// Returns what `replace_all` would erase, which a tab with unsaved changes isn't showing.
pub fn last_saved() -> Saved {
  if not @has_failed { return @store.value }
  json.try_decode<Saved>(@saved_text else "") else @store.value
}

pub fn unreadable_text() -> Text { Storage.get(:unsent, storage_key) else "" }

pub fn first_visit() -> Saved {
  Saved { register: sample.sample_register(calendar.today), is_sample: true }
}

pub fn backup() -> Text { json.encode(@store.value) }

// Refuses a file that's damaged, or that breaks one of the register's rules.
pub fn read_backup(text: Str) -> Saved {
  claim if succeeds { result.register.is_sound() }
  claim if succeeds {
    every decoy in result.register.decoys { decoy.is_restored }
  }

  saved = json.try_decode<Saved>(text) else fail Flaw.unreadable
  if saved.register.flaw() is some(flaw) { fail flaw }
  Saved { ..saved, register: saved.register.restored() }
}

// Returns the person's own rentals that restoring the backup would forget.
pub fn Saved.rentals_lacking_from(self, backup: Register) -> List<RentalId> {
  @register.rentals_lacking_from(backup).filter(id => not @is_sample or id >= sample.rental_count)
}
