import json
import test_tabs { BrowserTab, css, open_tab, role }
import ../rules/helpers { piece }
import ../rules/records { Mailbox, Renter }
import ../rules/registers {
  autumn, follow_up, log, one_over, rented, three_rentals, today, usual_start, with_anglers,
}
import ./fixture {
  counts, enter_rental, give, log_piece, open_saved, open_with, press_all, press_on_rental,
  saved_text, shown_choices,
}

with test_tabs

fn choose_backup(tab: BrowserTab, bytes: [u8]) {
  tab.add_file("backup.json", "application/json", bytes)
  tab.type(css("input[type=file]"), "backup.json")
}

fn add_renter(tab: BrowserTab, name: Str = "Dunn") {
  tab.click("Add a renter")
  tab.type("Name", name)
  tab.click("Save")
}

test "a backup brings the register to another browser" {
  tab = open_with(three_rentals(), "/backup")
  tab.click("Download a backup")
  other = open_tab("/backup", browser: "laptop")
  choose_backup(other, tab.downloads()[0].body)
  expect other.is_visible("Restore 3 rentals and 0 mailings?")
  expect other.is_visible(
    "This erases everything that's here now, including 7 rentals and 10 mailings."
  )
  other.click("Erase and go on")
  expect other.texts(css(".lane .two-lines a")) == ["Cobb", "Bolt", "Acme"]
}

test "a backup keeps the mail with its postmarks and numbers, and isn't taken for the sample" {
  var register = with_anglers()
  log(edit register, "Acme", "Catalog", piece(2, "2026-10-20"))
  log(edit register, "Dunn", "Reels", piece(7, "2026-12-09", postmark: "2026-12-01"))
  log(edit register, "Dunn", "Reels", piece(8, "2026-12-07"))
  register.remove_piece(1, piece(2, "2026-10-20"))
  tab = open_with(register, "/backup")
  tab.click("Download a backup")
  other = open_tab("/backup", browser: "laptop")
  choose_backup(other, tab.downloads()[0].body)
  other.click("Erase and go on")
  other.reload()
  other.visit("/backup")
  expect not other.is_visible("Start your own register")
  other.click("Download a backup")
  expect json.decode<Saved>(other.downloads()[0].body) == Saved { register: register.restored() }
}

test "a backup in which two rentals have the same decoys is refused" {
  tab = open_with(three_rentals(), "/backup")
  tab.click("Download a backup")
  choose_backup(tab, tab.downloads()[0].body.replace("[0,3,4]", "[0,1,2]"))
  expect tab.is_visible("That isn't a sound backup, so nothing was changed.")
}

test "a backup with what the forms never make is refused, with the reason" {
  (was, now, reason) = each(
    ("Marlon Pettibone", "ADELE ABERNACK", "two decoys with the same name"),
    ("2026-12-31", "2026-09-30", "a rental that ends before it starts"),
    ("2026-10-15", "2027-01-01", "a mail date outside its rental's term"),
  )
  tab = open_with(three_rentals(), "/backup")
  tab.click("Download a backup")
  choose_backup(tab, tab.downloads()[0].body.replace(was, now))
  expect tab.is_visible("That backup has {reason}, so nothing was changed.")
  expect not tab.is_visible("Erase and go on")
}

test "a register that was restored with such a flaw still opens, and can be put right" {
  tab = open_with(edited("2026-12-31", "2026-09-30"), "/rentals/1")
  expect tab.texts(css(".terms dd")) == ["Oct 1, 2026", "Sep 30, 2026", "0 of 1"]
  tab.click("Amend")
  tab.type("Last day to mail", "2026-12-31")
  tab.click("Save")
  tab.visit("/backup")
  tab.click("Download a backup")
  choose_backup(tab, tab.downloads()[0].body)
  expect tab.is_visible("Restore 3 rentals and 0 mailings?")
}

fn edited(was: Str, now: Str) -> Register {
  json.decode<Register>(json.encode(three_rentals()).replace(was, now))
}

test "a backup that couldn't be restored says so as it's downloaded" {
  tab = open_with(edited("2026-12-31", "2026-09-30"), "/backup")
  tab.click("Download a backup")
  expect tab.downloads().size == 1
  expect tab.is_visible(
    "That backup has a rental that ends before it starts, so it can't be restored until that's put right."
  )
}

test "a download has a warning just if another browser would refuse it" {
  (was, now) = each(
    ("Bolt", "Dunn"),
    ("Bolt", "ACME"),
    ("Seed Club", ""),
    ("Marlon Pettibone", "ADELE ABERNACK"),
    ("2026-10-15", "2027-01-01"),
    (`"next_mailing":1`, `"next_mailing":0`),
  )
  tab = open_with(edited(was, now), "/backup")
  tab.click("Download a backup")
  other = open_tab("/backup", browser: "laptop")
  choose_backup(other, tab.downloads()[0].body)
  expect tab.has_text(css("body"), "can't be restored") != other.is_visible("Erase and go on")
}

test "declining to start over keeps the register" {
  tab = open_with(three_rentals(), "/backup")
  tab.click("Start empty")
  tab.click("Cancel")
  expect tab.has_text(css("hgroup"), "It has 3 rentals and 0 mailings.")
}

test "a damaged register isn't passed off as the sample, and can be downloaded" {
  tab = open_saved("half a regis", "/")
  tab.click("Download the damaged register")
  expect tab.downloads()[0].body == "half a regis".bytes
}

// Tries each kind of change on the sample, and ends in the form for a new rental.
fn try_every_change(tab: BrowserTab) {
  press_all(tab, "/lists", ["Edit Buckeye Anglers", "Save"])
  press_all(tab, "/renters", ["Edit Portage Mutual", "Save"])
  press_all(tab, "/mailboxes", ["Edit PO Box 2207", "Save"])
  press_all(tab, "/rentals/1", ["Amend", "Save"])
  press_all(tab, "/mail/1", ["Correct", "Change the wording", "Save"])
  press_all(tab, "/mail/1", ["Correct", "Merge into another mailing"])
  tab.type(css("select"), "Dahlia catalog, from Harrow & Finch Bulbs, Dec 4, 2026")
  tab.click("Merge")
  name = tab.texts(css("address b"))[0]
  press_all(tab, "/mail/1", ["Split off the piece for {name}", "Split it off"])
  press_all(tab, "/mail/1", ["Remove the piece for {name}", "Remove it"])
  press_all(tab, "/mail/1", ["Log another piece"])
  tab.type("Addressed to", name)
  tab.click("Log it")
  press_all(tab, "/")
  give(tab, 1, "Closed", note: "Done")
  press_all(tab, "/rentals/3", ["Draft a letter", "Record as sent"])
  enter_rental(tab, renter: "Portage Mutual", list: "Buckeye Anglers")
  tab.click("Plant the decoys")
}

test "nothing but restoring or starting over replaces a damaged register" {
  tab = open_tab("/")
  tab.store(:unsent, "register", "half a regis")
  always(
    () => tab.stored(:unsent, "register") == "half a regis",
    () => {
      try_every_change(tab)
      expect tab.has_text(css("form"), "The saved register is damaged.")
    },
  )

  press_all(tab, "/backup", ["Start empty", "Erase and go on", "Renters"])
  add_renter(tab)
  expect tab.texts(css("tbody td:first-child")) == ["Dunn"]
}

test "a change that couldn't be saved is in the backup that's offered" {
  tab = open_with(three_rentals(), "/renters")
  tab.set_storage_full(true)
  add_renter(tab)
  tab.click("Download it now")
  expect tab.downloads()[0].body.contains("Dunn")
}

test "a reload asks first while a change is unsaved, and doesn't once a save has succeeded" {
  is_room_made = each(false, true)
  tab = open_with(three_rentals(), "/renters")
  tab.set_storage_full(true)
  add_renter(tab)
  if is_room_made {
    tab.set_storage_full(false)
    add_renter(tab, name: "Eads")
  }

  tab.reload()
  expect tab.browser_messages() == if is_room_made { [] } else { ["Leave site?"] }
  expect tab.texts(css("tbody td:first-child"))[3..]
    == if is_room_made { ["Dunn", "Eads"] } else { [] }
}

test "leaving asks just if it would lose a change, of any kind, and a link never asks" {
  set_time_limit(120s)
  (is_full, is_closed) = each((false, false), (true, false), (true, true))
  tab = open_with(three_rentals(), "/renters")
  tab.set_storage_full(is_full)
  match each("add", "add, and be refused", "restore", "start over") {
    "add" => add_renter(tab)
    "add, and be refused" => {
      for _ in 0..2 { add_renter(tab) }
      tab.click("Cancel")
    }
    "restore" => { restore_backup(tab, saved_long_ago) }
    else => press_all(tab, "/backup", ["Load the sample", "Erase and go on"])
  }

  for link in ["Mail", "Backup"] { tab.click(link) }
  expect tab.address() == "/backup" and tab.browser_messages() == []
  if is_closed { tab.close() } else { tab.reload() }
  expect open_tab("/").browser_messages() == if is_full { ["Leave site?"] } else { [] }
}

test "a tab with a form open survives another tab's erasing the register" {
  (address, button) =
    each(("/rentals/2", "Amend"), ("/renters", "Edit Bolt"), ("/mailboxes", "Edit 2 Elm St"))
  tab = open_with(three_rentals(), address)
  tab.click(button)
  other = open_tab("/backup")
  other.click("Start empty")
  other.click("Erase and go on")
  if address == "/rentals/2" {
    expect tab.is_visible("There's no such rental")
  } else {
    tab.click("Save")
    expect tab.has_text(css("form"), "That's no longer in the register.")
  }
}

test "a change to the sample that stands in for a damaged register doesn't replace that" {
  tab = open_saved("half a regis", "/renters")
  add_renter(tab)
  tab.reload()
  tab.click("Download the damaged register")
  expect tab.downloads()[0].body == "half a regis".bytes
}

// Tries to record a rental for the autumn, and returns the decoys' names that are then shown.
fn try_rental(tab: BrowserTab, renter: Str, list: Str = "Gardeners") -> List<Text> {
  enter_rental(tab, renter: renter, list: list)
  tab.type("Handed over on", "2026-10-01")
  tab.type("Last day to mail", "2026-12-31")
  tab.type("Mail date 1", "2026-10-15")
  tab.click("Plant the decoys")
  tab.texts(css("address b"))
}

fn record_rental(tab: BrowserTab, renter: Str, list: Str = "Gardeners") -> List<Text> {
  names = try_rental(tab, renter, list: list)
  expect names.size == 3
  names
}

fn take_backup(tab: BrowserTab) -> List<u8> {
  press_all(tab, "/backup", ["Download a backup"])
  tab.downloads().last()?.body else panic("nothing was downloaded")
}

// Returns the rentals that the question says the backup lacks.
fn ask_to_restore(tab: BrowserTab, bytes: [u8]) -> List<Text> {
  press_all(tab, "/backup")
  choose_backup(tab, bytes)
  expect tab.is_visible("Erase and go on")
  tab.texts(css("dialog li"))
}

fn restore_backup(tab: BrowserTab, bytes: [u8]) {
  _ = ask_to_restore(tab, bytes)
  tab.click("Erase and go on")
}

fn count_in(bytes: [u8], names: [Text]) -> Int { names.count(name => bytes.contains(name)) }

// R-001 to R-003, which have six decoys between them. Dunn has no rental yet.
fn before_dunn() -> Register {
  var register = rented([autumn, autumn, autumn])
  register.save_renter(Renter { name: "Dunn" })
  register
}

test "after a restore, no rental gets a decoy from the backup, and later decoys are shared" {
  tab = open_with(before_dunn(), "/")
  backup = take_backup(tab)
  _ = record_rental(tab, "Dunn")
  restore_backup(tab, backup)
  tab.reload()
  (first, second) = (record_rental(tab, "Cobb"), record_rental(tab, "Bolt"))
  expect count_in(backup, first) == 0 and count_in(backup, second) == 0
  expect second.count(name => first.has(name)) == 1
  tab.visit("/rentals/1")
  expect tab.texts(css("address b")) == ["Adele Abernack", "Marlon Pettibone", "Delia Ellsworth"]
}

test "a browser that never knew the later rentals doesn't reuse the backup's decoys either" {
  backup = take_backup(open_with(before_dunn(), "/"))
  other = open_tab("/", browser: "laptop")
  expect ask_to_restore(other, backup) == []
  other.click("Erase and go on")
  expect count_in(backup, record_rental(other, "Cobb")) == 0
}

// R-001 to R-003, as a register and a backup were written before restores were recorded.
const saved_long_ago: Str = embed "old_backup.json"

// Opens what an older build wrote, either as a backup or as the browser's saved register.
fn open_old(saved: Str, is_restored: Bool) -> BrowserTab {
  if not is_restored { return open_saved(saved, "/") }
  tab = open_tab("/")
  restore_backup(tab, saved)
  tab
}

test "an old register goes on sharing its decoys, unless it's restored as a backup" {
  is_restored = each(false, true)
  tab = open_old(saved_long_ago, is_restored: is_restored)
  expect count_in(saved_long_ago, record_rental(tab, "Cobb")) == if is_restored { 0 } else { 3 }
}

const forgetting = "The backup lacks these rentals, so their mail may be put down to someone else:"

test "the question before a restore names the rental that would be forgotten" {
  tab = open_with(before_dunn(), "/")
  backup = take_backup(tab)
  _ = record_rental(tab, "Dunn")
  expect ask_to_restore(tab, backup) == ["Dunn (R-004)"] and tab.is_visible(forgetting)
  tab.click("Cancel")
  expect tab.has_text(css("hgroup"), "It has 4 rentals and 0 mailings.")
  expect ask_to_restore(tab, take_backup(tab)) == [] and not tab.is_visible(forgetting)
}

test "a rental is listed as lacking just if none in the backup has its three names" {
  (was, now, lacking) = each<(Text, Text, List<Text>)>(
    ("Bolt", "Dunn", []),
    ("Gilda Larkspur", "GILDA LARKSPUR", []),
    ("[0,3,4]", "[4,0,3]", []),
    ("Gilda Larkspur", "Gilda Redfern", ["Bolt (R-002)"]),
    ("Adele Abernack", "Adele Redfern", ["Acme (R-001)", "Bolt (R-002)"]),
    ("[1,3,5]", "[2,3,5]", ["Cobb (R-003)"]),
  )
  tab = open_with(three_rentals(), "/")
  expect ask_to_restore(tab, take_backup(tab).replace(was, now)) == lacking
}

test "a rental isn't lacking for having another code in the backup" {
  tab = open_with(three_rentals(), "/")
  swapped =
    take_backup(tab).replace("[0,1,2]", "@").replace("[1,3,5]", "[0,1,2]").replace("@", "[1,3,5]")
  expect ask_to_restore(tab, swapped) == []
}

test "a rental that another tab records while the question is open is listed too" {
  tab = open_with(before_dunn(), "/")
  expect ask_to_restore(tab, take_backup(tab)) == []
  _ = record_rental(open_tab("/"), "Dunn")
  expect tab.texts(css("dialog li")) == ["Dunn (R-004)"]
}

test "the sample's rentals aren't listed as lacking, but one that was added to them is" {
  tab = open_tab("/")
  _ = record_rental(tab, "Portage Mutual", list: "Buckeye Anglers")
  expect ask_to_restore(tab, saved_long_ago) == ["Portage Mutual (R-008)"]
}

test "with no mailing number left, a new mailing is refused, but a piece can still join one" {
  var register = rented([autumn])
  for decoy in 0..2 {
    log(edit register, "Acme", "Card", piece(decoy, "2026-10-19"))
  }

  tab = open_tab("/")
  backup = saved_text(register).replace(`"next_mailing":2`, `"next_mailing":9223372036854775807`)
  restore_backup(tab, backup)
  restored = tab.stored(:unsent, "register")
  refusal = "The register has run out of mailing numbers, so it can't begin another mailing."
  press_all(tab, "/mail/1", ["Split off the piece for Marlon Pettibone", "Split it off"])
  expect tab.is_visible(refusal) and tab.count(css(".envelope")) == 2

  log_piece(tab, "Delia Ellsworth", "2026-10-20", title: "Letter")
  expect tab.texts(css("form [role=alert]")) == [refusal]
  expect tab.stored(:unsent, "register") == restored

  tab.type("What it is", "Card")
  tab.click("Log it")
  expect tab.address() == "/mail/1" and tab.count(css(".envelope")) == 3
}

fn billed_backup() -> List<u8> {
  var register = usual_start()
  follow_up(edit register, 0, :billed(250))
  take_backup(open_with(register, "/"))
}

test "a backup brings the follow-ups to another browser" {
  other = open_tab("/", browser: "laptop")
  restore_backup(other, billed_backup())
  expect counts(other) == [0, 0, 1]
}

test "a backup with a bill of nothing, or a follow-up for a rental that isn't there, is refused" {
  (was, now, reason) = each(
    ("250.00", "0", "That backup has a follow-up with the wrong step, amount or note"),
    (`"rental":0`, `"rental":1`, "That isn't a sound backup"),
  )
  tab = open_tab("/backup", browser: "laptop")
  choose_backup(tab, billed_backup().replace(was, now))
  expect tab.is_visible("{reason}, so nothing was changed.")
  expect not tab.is_visible("Erase and go on")
}

test "a register or a backup from before follow-ups opens with every finding open" {
  tab = open_old(saved_long_ago, is_restored: each(false, true))
  expect counts(tab) == [3, 0, 0]
}

test "archiving leaves the uses, names and counts, and bringing back leaves the backup, as they were" {
  tab = open_with(one_over(), "/")
  before = take_backup(tab)
  press_on_rental(tab, 1, "Archive")
  expect tab.texts(css(".terms dd"))[2] == "1 of 1"
  tab.visit("/mailboxes")
  expect tab.count(css(".names li")) == 5
  tab.visit("/renters")
  expect tab.texts(css("tbody td:nth-child(3)")) == ["1", "1", "0"]
  expect take_backup(tab) != before
  press_on_rental(tab, 1, "Bring back")
  expect take_backup(tab) == before
}

test "a rental is still archived after a reload, and after a restore in another browser" {
  (tab, other) = (open_with(one_over(), "/"), open_tab("/", browser: "laptop"))
  press_on_rental(tab, 1, "Archive")
  tab.reload()
  expect tab.is_visible("Archived")
  restore_backup(other, take_backup(tab))
  other.visit("/rentals")
  other.click("Show archived")
  expect other.texts(css("tbody td:first-child")) == ["Bolt R-002", "Acme R-001 Archived"]
}

test "a register or a backup from before archiving opens with nothing archived" {
  saved =
    each(Text(saved_long_ago), saved_text(three_rentals()).replace(`,"is_archived":false`, ""))
  expect not saved.contains("archived")
  tab = open_old(saved, is_restored: each(false, true))
  tab.visit("/rentals")
  expect tab.count(css("tbody .code")) == 3 and not tab.is_visible("Show archived")
}

// R-001 to R-003 are over, and all have Adele Abernack. Their other decoys' mailboxes are closed.
fn one_full_decoy() -> Register {
  var register = rented([])
  for id in [3, 4] {
    register.save_mailbox(Mailbox { ..register.mailboxes[id], is_open: false }, id: id)
  }

  // Mail keeps the other decoys from being reused, and is then removed.
  for _ in 0..3 {
    id = register.add_rental(0, autumn, today, 0)
    for at in 1..3 {
      log(edit register, "Acme", "Card", piece(register.rentals[id].decoys[at], "2026-10-19"))
    }
  }

  for decoy in 1..7 { register.remove_piece(1, piece(decoy, "2026-10-19")) }
  for id in 1..5 {
    register.save_mailbox(Mailbox { ..register.mailboxes[id], is_open: id >= 3 }, id: id)
  }

  expect register.rentals.map(it => it.decoys) == [[0, 1, 2], [0, 3, 4], [0, 5, 6]]
  expect register.mailings.is_empty()
  register
}

test "a decoy whose three places are taken isn't given out" {
  register = one_full_decoy()
  expect count_in(saved_text(register), record_rental(open_with(register, "/"), "Bolt")) == 0
}

test "archiving frees a place, and a decoy that then has four taken can be restored" {
  register = one_full_decoy()
  tab = open_with(register, "/")
  press_on_rental(tab, 1, "Archive")
  names = record_rental(tab, "Bolt")
  expect names[0] == "Adele Abernack" and count_in(saved_text(register), names) == 1
  press_on_rental(tab, 1, "Bring back")
  other = open_tab("/", browser: "laptop")
  restore_backup(other, take_backup(tab))
  other.visit("/rentals/1")
  expect other.texts(css(".labels small"))[0] == "Also in R-002, R-003, and R-004"
  expect other.is_visible("Archive")
}

fn erasing(rentals: Int) -> Text {
  "This erases everything that's here now, including {rentals.with_noun("rental", "rentals")} and 0 mailings."
}

fn says_out_of_step(tab: BrowserTab) -> Bool {
  tab.count(css(".notice"), showing: "out of step") > 0
}

// Adds Dunn while the storage is full, and then makes room.
fn open_with_unsaved_renter(register: Register) -> BrowserTab {
  tab = open_with(register, "/renters")
  tab.set_storage_full(true)
  add_renter(tab)
  tab.set_storage_full(false)
  tab
}

test "a tab with an unsaved change is out of step once another saves, until it's reloaded" {
  tab = open_with_unsaved_renter(three_rentals())
  expect not says_out_of_step(tab)
  _ = record_rental(open_tab("/"), "Bolt")
  expect says_out_of_step(tab)
  expect try_rental(tab, "Cobb") == [] and tab.has_text(css("form"), "out of step")
  for button in ["Cancel", "Download it now"] { tab.click(button) }
  backup = tab.downloads()[0].body
  expect backup.contains("Dunn")
  expect ask_to_restore(tab, backup) == ["Bolt (R-004)"] and tab.is_visible(erasing(4))
  tab.click("Cancel")
  tab.reload()
  expect tab.has_text(css("hgroup"), "It has 4 rentals") and not take_backup(tab).contains("Dunn")
  _ = record_rental(tab, "Cobb")
  expect tab.address() == "/rentals/5"
}

test "a rental that can't be saved is refused, and can be recorded once there's room" {
  tab = open_with_unsaved_renter(rented([autumn]))
  tab.set_storage_full(true)
  expect try_rental(tab, "Bolt") == [] and tab.has_text(css("form"), "couldn't save the rental")
  expect shown_choices(tab) == ["Gardeners", "Bolt"] and tab.value("Mail date 1") == "2026-10-15"
  if each(false, true) {
    for button in ["Cancel", "Download it now"] { tab.click(button) }
    kept = json.decode<Saved>(tab.downloads()[0].body).register
    expect kept.renters[3].name == "Dunn" and kept.rentals.size == 1 and kept.decoys.size == 3
    return
  }

  tab.set_storage_full(false)
  tab.click("Plant the decoys")
  tab.reload()
  expect tab.is_visible("Rental R-002 of Gardeners") and take_backup(tab).contains("Dunn")
  expect tab.browser_messages() == []
}

test "a refused rental leaves nothing unsaved, so its tab goes on following the others" {
  tab = open_with(three_rentals(), "/")
  tab.set_storage_full(true)
  expect try_rental(tab, "Cobb") == [] and tab.count(css(".notice")) == 0
  tab.set_storage_full(false)
  _ = record_rental(open_tab("/"), "Bolt")
  tab.click("Plant the decoys")
  expect tab.address() == "/rentals/5"
}

test "a tab that's out of step, even unawares, takes no change but restoring or starting over" {
  set_time_limit(120s)
  tab = open_tab("/renters")
  tab.set_storage_full(true)
  add_renter(tab)
  tab.set_storage_full(false)
  (unsaved, saved) = (take_backup(tab), saved_text(three_rentals()))
  tab.store(:unsent, "register", saved, is_heard: each(true, false))
  try_every_change(tab)
  press_all(tab, "/rentals/1", ["Archive"])
  expect says_out_of_step(tab) and take_backup(tab) == unsaved
  expect tab.stored(:unsent, "register") == saved

  tab.click("Start empty")
  expect tab.is_visible(erasing(3))
  for button in ["Erase and go on", "Renters"] { tab.click(button) }
  add_renter(tab)
  tab.reload()
  expect tab.texts(css("tbody td:first-child")) == ["Dunn"]
}

test "the question is about what's saved, even if this tab hadn't heard of it" {
  tab = open_with(rented([autumn]), "/renters")
  backup = take_backup(tab)
  tab.set_storage_full(each(true, false))
  press_all(tab, "/backup", ["Start empty", "Erase and go on"])
  tab.store(:unsent, "register", saved_text(with_anglers()), is_heard: false)
  expect ask_to_restore(tab, backup) == ["Bolt (R-002)", "Cobb (R-003)", "Dunn (R-004)"]
  expect tab.is_visible(erasing(4))
}

type Act = add_renter | add_rental | restore_own_backup | reload
data Turn { is_second_tab: Bool, act: Act, is_full: Bool }
type Turns = List<Turn> where it.size <= 5

fn saved_decoys(tab: BrowserTab) -> List<List<Text>> {
  register = json.decode<Saved>(tab.stored(:unsent, "register") else "").register
  register.rentals.map(rental => rental.decoys.map(id => register.decoys[id].name))
}

// Decoys that have been shown may be in a renter's copy. The saved register keeps its rentals'
// decoys apart, so the harm is that it lacks such a rental, and the person was never told.
test "whichever saves fail, each rental that was shown stays saved until a question names it" (
  turns: Turns,
) {
  set_time_limit(180s)
  tabs = [open_with(rented([autumn]), "/"), open_tab("/")]
  var shown = saved_decoys(tabs[0]), has_unsaved = [false, false], is_behind = [false, false]
  for n, turn in turns {
    at = if turn.is_second_tab { 1 } else { 0 }
    (tab, before) = (tabs[at], tabs[at].stored(:unsent, "register"))
    tab.set_storage_full(turn.is_full)
    match turn.act {
      :add_renter => {
        press_all(tab, "/renters")
        add_renter(tab, name: "Renter {n}")
        if not is_behind[at] { has_unsaved[at] = turn.is_full }
      }
      :add_rental => {
        names = try_rental(tab, "Bolt")
        expect names.is_empty() == (turn.is_full or is_behind[at])
        if not names.is_empty() {
          shown.push(names)
          has_unsaved[at] = false
        }
      }
      :restore_own_backup => {
        saved = saved_decoys(tab)
        named = ask_to_restore(tab, take_backup(tab))
        expect tab.is_visible(erasing(saved.size))
        for id, names in saved {
          if named.any(it => it.contains(wording.rental_code(id))) {
            shown.retain(other => other != names)
          }
        }

        tab.click("Erase and go on")
        has_unsaved[at] = tab.count(css(".notice")) > 0
        is_behind[at] = false
      }
      :reload => {
        tab.reload()
        has_unsaved[at] = false
        is_behind[at] = false
      }
    }

    if has_unsaved[1 - at] and tab.stored(:unsent, "register") != before {
      is_behind[1 - at] = true
    }

    expect tabs.map(it => says_out_of_step(it)) == is_behind
    expect shown.all(names => saved_decoys(tab).has(names))
  }
}

fn restore_in_another_tab(was: Str, now: Str) {
  other = open_tab("/")
  restore_backup(other, take_backup(other).replace(was, now))
}

test "a new rental's choice returns to its prompt if a restore puts another in its place" {
  (was, now, choices) = each<(Text, Text, List<Text>)>(
    ("Cobb", "Dunn", ["Gardeners", "Choose…"]),
    ("Gardeners", "Anglers", ["Choose…", "Cobb"]),
  )
  tab = open_with(rented([autumn]), "/rentals")
  enter_rental(tab)
  restore_in_another_tab(was, now)
  expect shown_choices(tab) == choices
  tab.click("Plant the decoys")
  expect tab.is_visible("Choose the list and the renter.") and saved_decoys(tab).size == 1

  tab.type(if was == "Cobb" { "Renter" } else { "List" }, now)
  tab.click("Plant the decoys")
  expect tab.address() == "/rentals/2" and tab.has_text(css("main > header"), now)
}

test "a merge's choice returns to its prompt if a restore has another mailing under its number" {
  tab = open_with(usual_start(), "/mail/1")
  for button in ["Correct", "Merge into another mailing"] { tab.click(button) }
  tab.type("It's the same mailing as", "Letter, from Acme, Dec 1, 2026")
  restore_in_another_tab("Letter", "Coupon")
  expect shown_choices(tab) == ["Choose…"]
  tab.click("Merge")
  expect tab.is_visible("Choose the mailing to merge this one into.") and tab.address() == "/mail/1"
}
