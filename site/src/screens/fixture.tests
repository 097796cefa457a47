// The steps that page tests share. Their registers come from rules/registers.tests.
import json
import test_tabs { BrowserTab, css, open_tab }
import ../rules/follow_ups { Status }
import ../rules/register { Register }

pub fn saved_text(register: Register) -> Text { "\{\"register\":{json.encode(register)}}" }

pub fn open_with(register: Register, address: Str) -> BrowserTab {
  open_saved(saved_text(register), address)
}

pub fn open_saved(saved: Str, address: Str) -> BrowserTab {
  tab = open_tab(address)
  tab.store(:unsent, "register", saved)
  tab.reload()
  tab
}

// Loads the page at that address, unless the tab is already there.
fn go_to(tab: BrowserTab, address: Str) {
  if tab.address() != address { tab.visit(address) }
}

// Goes by links, since `visit` loads the page again, which loses whatever is unsaved.
pub fn press_all(tab: BrowserTab, address: Str, buttons: [Str] = []) {
  if tab.count(css("dialog")) > 0 { tab.press("escape") }
  section = "/{address[1..].cut('/').0}"
  tab.click(css(".shell > header a[href='{section}']:not(.brand)"))
  if address != section { tab.click(css("main a[href='{address}']")) }
  for button in buttons { tab.click(button) }
}

// Returns each row of the table as one text, with bars between its cells.
pub fn rows(tab: BrowserTab) -> List<Text> {
  List.filled_by(tab.count(css("tbody tr")), row => {
    tab.texts(css("tbody tr:nth-child({row + 1}) td")).join(" | ")
  })
}

// Returns how many findings are open, waiting and settled.
pub fn counts(tab: BrowserTab) -> List<Int> {
  tab.visit("/")
  tab.texts(css("[role=tab]")).filter_map(label => label.cut(' ').1?.to_int())
}

pub fn switch_to(tab: BrowserTab, status: Status) {
  tab.visit("/")
  tab.click(css("[role=tab]:nth-child({Int(status) + 1})"))
}

// Returns what each select in the open form reads, leaving out any that's blank.
pub fn shown_choices(tab: BrowserTab) -> List<Text> { tab.texts(css("dialog option:checked")) }

pub fn cards(tab: BrowserTab) -> List<Text> {
  (labels, headlines) = (tab.texts(css(".finding .stamp")), tab.texts(css(".finding h2")))
  List.filled_by(labels.size, at => "{labels[at]}: {headlines[at]}")
}

// Opens the follow-up form of one of the cards that are showing, which count from 1.
pub fn open_form(tab: BrowserTab, card: Int) { tab.click(css(".finding:nth-child({card}) button")) }

pub fn give(
  tab: BrowserTab,
  card: Int,
  step: Str,
  date: Str = "",
  amount: Str = "",
  note: Str = "",
) {
  open_form(tab, card)
  tab.type("Step", step)
  if not date.is_empty() { tab.type("Date", date) }
  if not amount.is_empty() { tab.type("Amount, in dollars", amount) }
  tab.type("Note", note)
  tab.click("Save")
}

// Fills in the form for a piece, and doesn't log it yet.
pub fn enter_piece(
  tab: BrowserTab,
  decoy: Str,
  arrived: Str,
  postmark: Str = "",
  sender: Str = "Acme",
  title: Str = "Card",
) {
  go_to(tab, "/log")
  tab.type("Addressed to", decoy)
  tab.type("Sender, as printed", sender)
  tab.type("What it is", title)
  tab.type("Arrived", arrived)
  tab.type("Postmark, if it has one", postmark)
}

// Logs a piece from Acme, as the form offers it.
pub fn log_piece(
  tab: BrowserTab,
  decoy: Str,
  arrived: Str,
  postmark: Str = "",
  title: Str = "Card",
) {
  enter_piece(tab, decoy, arrived, postmark: postmark, title: title)
  tab.click("Log it")
}

pub fn reword(tab: BrowserTab, mailing: Int, title: Str) {
  tab.visit("/mail/{mailing}")
  for button in ["Correct", "Change the wording"] { tab.click(button) }
  tab.type("What it is", title)
  tab.click("Save")
}

pub fn press_on_rental(tab: BrowserTab, number: Int, button: Str) {
  tab.visit("/rentals/{number}")
  tab.click(button)
}

// Opens the form for a new rental and fills it in, and doesn't record it yet.
pub fn enter_rental(tab: BrowserTab, renter: Str = "Cobb", list: Str = "Gardeners") {
  press_all(tab, "/rentals", ["Record a rental"])
  tab.type("List", list)
  tab.type("Renter", renter)
  tab.type("Mail date 1", "2027-04-15")
}

// Amends one field of a rental, which is R-001 unless `number` says otherwise.
pub fn amend(tab: BrowserTab, field: Str, value: Str, number: Int = 1) {
  go_to(tab, "/rentals/{number}")
  tab.click("Amend")
  tab.type(field, value)
  tab.click("Save")
}
