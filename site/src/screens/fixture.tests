// The steps that page tests share. Their registers come from rules/registers.tests.
import json
import test_tabs { BrowserTab, css, open_tab }
import ../rules/follow_ups { Status }
import ../rules/register { Register }

pub fn saved_text(register: Register) -> Text { "\{\"register\":{json.encode(register)}}" }

pub fn open_with(register: Register, address: Str) -> BrowserTab {
  tab = open_tab(address)
  tab.store(:unsent, "register", saved_text(register))
  tab.reload()
  tab
}

// Returns each row of the table as one text, with bars between its cells.
pub fn rows(tab: BrowserTab) -> List<Text> {
  List.filled_by(tab.count(css("tbody tr")), row => {
    tab.texts(css("tbody tr:nth-child({row + 1}) td")).join(" | ")
  })
}

// Returns how many findings are open, waiting and settled.
pub fn counts(tab: BrowserTab) -> List<Int> {
  tab.visit("/")
  tab.texts(css("[role=tab]")).filter_map(label => label.cut(' ').1?.to_int())
}

pub fn switch_to(tab: BrowserTab, status: Status) {
  tab.visit("/")
  tab.click(css("[role=tab]:nth-child({Int(status) + 1})"))
}

// Returns what each select in the open form reads, leaving out any that's blank.
pub fn shown_choices(tab: BrowserTab) -> List<Text> { tab.texts(css("dialog option:checked")) }

pub fn cards(tab: BrowserTab) -> List<Text> {
  (labels, headlines) = (tab.texts(css(".finding .stamp")), tab.texts(css(".finding h2")))
  List.filled_by(labels.size, at => "{labels[at]}: {headlines[at]}")
}

// Opens the follow-up form of one of the cards that are showing, which count from 1.
pub fn open_form(tab: BrowserTab, card: Int) { tab.click(css(".finding:nth-child({card}) button")) }

pub fn give(
  tab: BrowserTab,
  card: Int,
  step: Str,
  date: Str = "",
  amount: Str = "",
  note: Str = "",
) {
  open_form(tab, card)
  tab.type("Step", step)
  if not date.is_empty() { tab.type("Date", date) }
  if not amount.is_empty() { tab.type("Amount, in dollars", amount) }
  tab.type("Note", note)
  tab.click("Save")
}

pub fn log_on_page(tab: BrowserTab, title: Str, decoy: Str, arrived: Str) {
  tab.visit("/log")
  tab.type("Addressed to", decoy)
  tab.type("Sender, as printed", "Acme")
  tab.type("What it is", title)
  tab.type("Arrived", arrived)
  tab.click("Log it")
}

pub fn reword(tab: BrowserTab, mailing: Int, title: Str) {
  tab.visit("/mail/{mailing}")
  for button in ["Correct", "Change the wording"] { tab.click(button) }
  tab.type("What it is", title)
  tab.click("Save")
}

// Amends one field of R-001.
pub fn amend(tab: BrowserTab, field: Str, value: Str) {
  tab.visit("/rentals/1")
  tab.click("Amend")
  tab.type(field, value)
  tab.click("Save")
}

pub fn press_on_rental(tab: BrowserTab, number: Int, button: Str) {
  tab.visit("/rentals/{number}")
  tab.click(button)
}
