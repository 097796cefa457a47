// The steps that page tests share. Their registers come from rules/registers.tests.
import json
import test_tabs { BrowserTab, css, open_tab }
import ../rules/follow_ups { Status }
import ../rules/register { Register }
import ../saving { Saved }

pub fn saved_text(register: Register) -> Text { "\{\"register\":{json.encode(register)}}" }

pub fn open_with(register: Register, address: Str) -> BrowserTab {
  open_saved(saved_text(register), address)
}

pub fn open_saved(saved: Str, address: Str) -> BrowserTab {
  tab = open_tab(address)
  tab.store(:unsent, "register", saved)
  tab.reload()
  tab
}

// Loads the page at that address, unless the tab is already there.
fn go_to(tab: BrowserTab, address: Str) {
  if tab.address() != address { tab.visit(address) }
}

// Goes by links, since `visit` loads the page again, which loses whatever is unsaved.
pub fn press_all(tab: BrowserTab, address: Str, buttons: [Str] = []) {
  if tab.count(css("dialog")) > 0 { tab.press("escape") }
  section = "/{address[1..].cut('/').0}"
  tab.click(css(".shell > header a[href='{section}']:not(.brand)"))
  if address != section { tab.click(css("main a[href='{address}']")) }
  for button in buttons { tab.click(button) }
}

// Returns each row of the table as one text, with bars between its cells.
pub fn rows(tab: BrowserTab) -> List<Text> {
  List.filled_by(tab.count(css("tbody tr")), row => {
    tab.texts(css("tbody tr:nth-child({row + 1}) td")).join(" | ")
  })
}

// Returns how many findings are open, waiting and settled.
pub fn counts(tab: BrowserTab) -> List<Int> {
  tab.visit("/")
  tab.texts(css("[role=tab]")).filter_map(label => label.cut(' ').1?.to_int())
}

pub fn switch_to(tab: BrowserTab, status: Status) {
  tab.visit("/")
  tab.click(css("[role=tab]:nth-child({Int(status) + 1})"))
}

// Returns what each select in the open form reads, leaving out any that's blank.
pub fn shown_choices(tab: BrowserTab) -> List<Text> { tab.texts(css("dialog option:checked")) }

pub fn cards(tab: BrowserTab) -> List<Text> {
  (labels, headlines) = (tab.texts(css(".finding .stamp")), tab.texts(css(".finding h2")))
  List.filled_by(labels.size, at => "{labels[at]}: {headlines[at]}")
}

// Opens the follow-up form of one of the cards that are showing, which count from 1.
pub fn open_form(tab: BrowserTab, card: Int) { tab.click(css(".finding:nth-child({card}) button")) }

pub fn give(
  tab: BrowserTab,
  card: Int,
  step: Str,
  date: Str = "",
  amount: Str = "",
  note: Str = "",
) {
  open_form(tab, card)
  tab.type("Step", step)
  if not date.is_empty() { tab.type("Date", date) }
  if not amount.is_empty() { tab.type("Amount, in dollars", amount) }
  tab.type("Note", note)
  tab.click("Save")
}

// Fills in the form for a piece, and doesn't log it yet.
pub fn enter_piece(
  tab: BrowserTab,
  decoy: Str,
  arrived: Str,
  postmark: Str = "",
  sender: Str = "Acme",
  title: Str = "Card",
) {
  go_to(tab, "/log")
  tab.type("Addressed to", decoy)
  tab.type("Sender, as printed", sender)
  tab.type("What it is", title)
  tab.type("Arrived", arrived)
  tab.type("Postmark, if it has one", postmark)
}

// Logs a piece from Acme, as the form offers it.
pub fn log_piece(
  tab: BrowserTab,
  decoy: Str,
  arrived: Str,
  postmark: Str = "",
  title: Str = "Card",
) {
  enter_piece(tab, decoy, arrived, postmark: postmark, title: title)
  tab.click("Log it")
}

pub fn reword(tab: BrowserTab, mailing: Int, title: Str) {
  tab.visit("/mail/{mailing}")
  for button in ["Correct", "Change the wording"] { tab.click(button) }
  tab.type("What it is", title)
  tab.click("Save")
}

pub fn press_on_rental(tab: BrowserTab, number: Int, button: Str) {
  tab.visit("/rentals/{number}")
  tab.click(button)
}

// Opens the form for a new rental and fills it in, and doesn't record it yet.
pub fn enter_rental(tab: BrowserTab, renter: Str = "Cobb", list: Str = "Gardeners") {
  press_all(tab, "/rentals", ["Record a rental"])
  tab.type("List", list)
  tab.type("Renter", renter)
  tab.type("Mail date 1", "2027-04-15")
}

// Amends one field of a rental, which is R-001 unless `number` says otherwise.
pub fn amend(tab: BrowserTab, field: Str, value: Str, number: Int = 1) {
  go_to(tab, "/rentals/{number}")
  tab.click("Amend")
  tab.type(field, value)
  tab.click("Save")
}

pub fn add_renter(tab: BrowserTab, name: Str = "Dunn") {
  tab.click("Add a renter")
  tab.type("Name", name)
  tab.click("Save")
}

// Tries to record a rental for the autumn, and returns the decoys' names that are then shown.
pub fn try_rental(tab: BrowserTab, renter: Str, list: Str = "Gardeners") -> List<Text> {
  enter_rental(tab, renter: renter, list: list)
  tab.type("Handed over on", "2026-10-01")
  tab.type("Last day to mail", "2026-12-31")
  tab.type("Mail date 1", "2026-10-15")
  tab.click("Plant the decoys")
  tab.texts(css("address b"))
}

pub fn record_rental(tab: BrowserTab, renter: Str, list: Str = "Gardeners") -> List<Text> {
  names = try_rental(tab, renter, list: list)
  expect names.size == 3
  names
}

pub fn saved_decoys(tab: BrowserTab) -> List<List<Text>> {
  register = json.decode<Saved>(tab.stored(:unsent, "register") else "").register
  register.rentals.map(rental => rental.decoys.map(id => register.decoys[id].name))
}

pub fn take_backup(tab: BrowserTab) -> List<u8> {
  press_all(tab, "/backup", ["Download a backup"])
  tab.downloads().last()?.body else panic("nothing was downloaded")
}

pub fn choose_backup(tab: BrowserTab, bytes: [u8]) {
  tab.add_file("backup.json", "application/json", bytes)
  tab.type(css("input[type=file]"), "backup.json")
}

// Returns the rentals that the question says the backup lacks.
pub fn ask_to_restore(tab: BrowserTab, bytes: [u8]) -> List<Text> {
  press_all(tab, "/backup")
  choose_backup(tab, bytes)
  expect tab.is_visible("Erase and go on")
  tab.texts(css("dialog li"))
}

pub fn restore_backup(tab: BrowserTab, bytes: [u8]) {
  _ = ask_to_restore(tab, bytes)
  tab.click("Erase and go on")
}

pub fn count_in(bytes: [u8], names: [Text]) -> Int { names.count(name => bytes.contains(name)) }

// R-001 to R-003, as a register and a backup were written before restores were recorded.
pub const saved_long_ago: Str = embed "old_backup.json"

// Opens what an older build wrote, either as a backup or as the browser's saved register.
pub fn open_old(saved: Str, is_restored: Bool) -> BrowserTab {
  if not is_restored { return open_saved(saved, "/") }
  tab = open_tab("/")
  restore_backup(tab, saved)
  tab
}

// Opens a draft for R-001, and returns what it cites.
pub fn draft(tab: BrowserTab) -> List<Text> {
  tab.visit("/rentals/1")
  tab.click("Draft a letter")
  tab.value("The letter").lines().filter(line => line.starts_with("- ")).map(line => Text(line))
}
