// In a page test, today is March 1, 2027.
import json
import test_tabs { BrowserTab, css, open_tab }
import ../rules/docket { Matter, docket_of }
import ../rules/follow_ups { Status, Step }
import ../rules/helpers { agreement, day, piece }
import ../rules/records { Agreement, Mailbox, MailingList, Piece, Renter }
import ../rules/register { Intake, Register }
import ../rules/review { review_register }

pub const today = day("2027-03-01")
pub const autumn = agreement("2026-10-01", "2026-12-31", ["2026-10-15"])

// One list, rented three times. The rentals have the decoys 0 1 2, 0 3 4 and 1 3 5.
pub fn three_rentals() -> Register {
  rented([
    agreement("2026-10-01", "2026-12-31", ["2026-10-15"]),
    agreement("2026-12-01", "2027-04-30", ["2027-01-10", "2027-04-01"]),
    agreement("2027-02-01", "2027-05-31", ["2027-02-20"]),
  ])
}

// One list, whose agreements are with Acme, Bolt and Cobb in turn.
pub fn rented(agreements: [Agreement]) -> Register {
  var register = Register()
  register.save_list(MailingList { name: "Gardeners", owner: "Seed Club" })
  for name in ["Acme", "Bolt", "Cobb"] { register.save_renter(Renter { name }) }
  for n in 1..=5 {
    register.save_mailbox(Mailbox { keeper: "Keeper {n}", street: "{n} Elm St", town: "Lima, OH" })
  }

  for renter, terms in agreements {
    var signed = copy terms
    signed.renter = renter
    _ = register.add_rental(0, signed, today, 0)
  }

  register
}

// Adds a second list, Anglers, whose rental R-004 is to Dunn and has the decoys 6 7 8.
pub fn with_anglers() -> Register {
  var register = three_rentals()
  register.save_list(MailingList { name: "Anglers", owner: "Bait Club" })
  register.save_renter(Renter { name: "Dunn", contact: "Dee Marsh" })
  terms = agreement("2026-08-01", "2026-11-30", ["2026-08-15", "2026-10-01"])
  _ = register.add_rental(1, Agreement { ..terms, renter: 3 }, today, 0)
  register
}

// Acme's R-001 has had Card, which is mailing 1, and Letter, which is mailing 2 and an extra use.
pub fn usual_start() -> Register {
  var register = rented([autumn])
  for (title, arrived) in [("Card", "2026-10-19"), ("Letter", "2026-12-01")] {
    for decoy in 0..2 { log(edit register, "Acme", title, piece(decoy, arrived)) }
  }

  register
}

// Acme's R-001 is over, and has had Card at the decoys 1 and 2. Bolt's R-002 is still running.
pub fn one_over() -> Register {
  var register = rented([autumn, agreement("2027-02-01", "2027-05-31", ["2027-04-01"])])
  for decoy in 1..3 {
    log(edit register, "Acme", "Card", piece(decoy, "2026-10-19"))
  }

  register
}

pub fn matters(register: Register) -> List<Matter> {
  docket_of(register, review_register(register, today))
}

// Follows up the finding at that position, counting from the newest.
pub fn follow_up(
  edit register: Register,
  position: Size,
  step: Step,
  date: Str = "2027-03-01",
  note: Str = "As agreed",
) {
  register.follow_up([matters(register)[position]], day(date), step, note, today)
}

pub fn log(edit register: Register, sender: Str, title: Str, piece: Piece) {
  _ = register.log(Intake { sender, title, piece }, today)
}

pub fn saved_text(register: Register) -> Text { "\{\"register\":{json.encode(register)}}" }

pub fn open_with(register: Register, address: Str) -> BrowserTab {
  tab = open_tab(address)
  tab.store(:unsent, "register", saved_text(register))
  tab.reload()
  tab
}

// Returns each row of the table as one text, with bars between its cells.
pub fn rows(tab: BrowserTab) -> List<Text> {
  List.filled_by(tab.count(css("tbody tr")), row => {
    tab.texts(css("tbody tr:nth-child({row + 1}) td")).join(" | ")
  })
}

// Returns how many findings are open, waiting and settled.
pub fn counts(tab: BrowserTab) -> List<Int> {
  tab.visit("/")
  tab.texts(css("[role=tab]")).filter_map(label => label.cut(' ').1?.to_int())
}

pub fn switch_to(tab: BrowserTab, status: Status) {
  tab.visit("/")
  tab.click(css("[role=tab]:nth-child({Int(status) + 1})"))
}

// Returns what each select in the open form reads, leaving out any that's blank.
pub fn shown_choices(tab: BrowserTab) -> List<Text> { tab.texts(css("dialog option:checked")) }

pub fn cards(tab: BrowserTab) -> List<Text> {
  (labels, headlines) = (tab.texts(css(".finding .stamp")), tab.texts(css(".finding h2")))
  List.filled_by(labels.size, at => "{labels[at]}: {headlines[at]}")
}

// Opens the follow-up form of one of the cards that are showing, which count from 1.
pub fn open_form(tab: BrowserTab, card: Int) { tab.click(css(".finding:nth-child({card}) button")) }

pub fn give(
  tab: BrowserTab,
  card: Int,
  step: Str,
  date: Str = "",
  amount: Str = "",
  note: Str = "",
) {
  open_form(tab, card)
  tab.type("Step", step)
  if not date.is_empty() { tab.type("Date", date) }
  if not amount.is_empty() { tab.type("Amount, in dollars", amount) }
  tab.type("Note", note)
  tab.click("Save")
}

pub fn log_on_page(tab: BrowserTab, title: Str, decoy: Str, arrived: Str) {
  tab.visit("/log")
  tab.type("Addressed to", decoy)
  tab.type("Sender, as printed", "Acme")
  tab.type("What it is", title)
  tab.type("Arrived", arrived)
  tab.click("Log it")
}

pub fn reword(tab: BrowserTab, mailing: Int, title: Str) {
  tab.visit("/mail/{mailing}")
  for button in ["Correct", "Change the wording"] { tab.click(button) }
  tab.type("What it is", title)
  tab.click("Save")
}

// Amends one field of R-001.
pub fn amend(tab: BrowserTab, field: Str, value: Str) {
  tab.visit("/rentals/1")
  tab.click("Amend")
  tab.type(field, value)
  tab.click("Save")
}

pub fn press_on_rental(tab: BrowserTab, number: Int, button: Str) {
  tab.visit("/rentals/{number}")
  tab.click(button)
}
