import test_tabs { BrowserTab, css, open_tab, role }
import ../rules/helpers { agreement, piece }
import ../rules/register { Register }
import ./fixture { log, open_with, rented, three_rentals }

with test_tabs

fn fill_in(tab: BrowserTab, name: Str, arrived: Str, sender: Str = "Bolt", title: Str = "Catalog") {
  tab.type("Addressed to", name)
  tab.type("Sender, as printed", sender)
  tab.type("What it is", title)
  tab.type("Arrived", arrived)
}

fn with_one_catalog() -> Register {
  var register = three_rentals()
  log(edit register, "Bolt", "Catalog", piece(0, "2027-01-18"))
  register
}

const joins = "Part of the mailing that first came on Jan 18, 2027"
const already_reached = "That mailing has already reached this decoy, so this may be a repeat."

test "a second piece settles a mailing, and the two are one use" {
  tab = open_with(three_rentals(), "/log")
  fill_in(tab, "ADELE ABERNACK", "2027-01-18")
  expect tab.is_visible("By itself, this piece points to Acme (R-001) or Bolt (R-002).")
  tab.click("Log it")
  expect tab.texts(css(".stamp")) == ["Undecided"]

  tab.click("Log another piece")
  tab.type("Addressed to", "vald")
  tab.click(role(:option, "Quentin Valdane"))
  tab.type("Arrived", "2027-01-20")
  expect tab.is_visible("Together, the 2 pieces point to Bolt (R-002).")
  tab.click("Log it")
  expect tab.texts(css(".stamp")) == ["Allowed"] and tab.count(css(".envelope")) == 2

  tab.visit("/rentals/2")
  tab.reload()
  expect tab.texts(css(".terms dd"))[2] == "1 of 2"
}

test "a recent mailing fills in the form, but isn't joined six weeks on" {
  tab = open_with(with_one_catalog(), "/log")
  tab.type("Addressed to", "Gilda Larkspur")
  tab.click("Catalog")
  expect tab.value("Sender, as printed") == "Bolt" and tab.value("What it is") == "Catalog"
  expect not tab.is_checked(joins)
}

test "a straggler is a separate mailing, unless the person says that it isn't" {
  tab = open_with(with_one_catalog(), "/log")
  fill_in(tab, "Gilda Larkspur", "2027-02-25")
  expect not tab.is_checked(joins)
  tab.click(joins)
  tab.click("Log it")
  expect tab.address() == "/mail/1" and tab.count(css(".envelope")) == 2
}

test "a duplicate for the same decoy is pointed out, and can be kept apart" {
  tab = open_with(with_one_catalog(), "/log")
  fill_in(tab, "Adele Abernack", "2027-01-21")
  expect tab.is_checked(joins) and tab.is_visible(already_reached)
  tab.click(joins)
  tab.click("Log it")
  expect tab.address() == "/mail/2" and tab.count(css(".envelope")) == 1
}

test "each mistake is explained, and nothing is logged" {
  tab = open_with(three_rentals(), "/log")
  for (name, arrived, sender, title, refusal) in [
    ("Adele", "2027-01-18", "Bolt", "Catalog", Refusal.unknown_decoy),
    ("Adele Abernack", "", "Bolt", "Catalog", Refusal.no_arrival),
    ("Adele Abernack", "2027-03-02", "Bolt", "Catalog", Refusal.arrives_in_future),
    ("Adele Abernack", "2027-01-18", " ", "Catalog", Refusal.no_sender),
    ("Adele Abernack", "2027-01-18", "Bolt", "", Refusal.no_title),
  ] {
    fill_in(tab, name, arrived, sender: sender, title: title)
    tab.click("Log it")
    expect tab.texts(css("form [role=alert]")) == [refusal.message]
  }

  tab.visit("/mail")
  expect tab.is_visible("No mail has been logged yet.")
}

test "two tabs that log pieces of one mailing at once make one mailing" {
  first = open_with(three_rentals(), "/log")
  second = open_tab("/log")
  fill_in(first, "Adele Abernack", "2027-01-18")
  fill_in(second, "Quentin Valdane", "2027-01-19")
  first.click("Log it")
  second.click("Log it")
  for tab in [first, second] {
    expect tab.address() == "/mail/1" and tab.count(css(".envelope")) == 2
  }
}

test "another piece goes to the mailing that it was begun from, though a twin is nearer in time" {
  var register = with_one_catalog()
  log(edit register, "Bolt", "Catalog", piece(0, "2027-02-25"))
  tab = open_with(register, "/mail/1")
  tab.click("Log another piece")
  tab.type("Addressed to", "Gilda Larkspur")
  tab.double_click("Log it")
  expect tab.address() == "/mail/1" and tab.count(css(".envelope")) == 2
}

test "a postmark shows that a slow piece was mailed in time" {
  tab = open_with(three_rentals(), "/log")
  fill_in(tab, "Delia Ellsworth", "2027-02-10", sender: "Acme")
  tab.type("Postmark, if it has one", "2027-02-11")
  tab.click("Log it")
  expect tab.is_visible(Refusal.postmark_after_arrival.message)
  tab.type("Postmark, if it has one", "2026-12-31")
  tab.click("Log it")
  expect tab.texts(css(".stamp")) == ["Allowed"]
  expect tab.texts(css(".postmark")) == ["Postmarked Dec 31, 2026"]
}

// The decoys of the list's only rental, which is Acme's.
const a = "Adele Abernack"
const b = "Marlon Pettibone"
const c = "Delia Ellsworth"

fn open_acme(ends: Str = "2026-12-31", mail_dates: [Str] = ["2026-10-15"]) -> BrowserTab {
  open_with(rented([agreement("2026-10-01", ends, mail_dates)]), "/log")
}

fn enter_card(tab: BrowserTab, name: Str, arrived: Str, postmark: Str = "") {
  tab.visit("/log")
  fill_in(tab, name, arrived, sender: "Acme", title: "Card")
  tab.type("Postmark, if it has one", postmark)
}

// Logs it as the form offers it.
fn log_card(tab: BrowserTab, name: Str, arrived: Str, postmark: Str = "") {
  enter_card(tab, name, arrived, postmark: postmark)
  tab.click("Log it")
}

fn log_two_drops(tab: BrowserTab) {
  for (arrived, postmark) in [("2026-10-19", "2026-10-15"), ("2026-11-02", "2026-10-29")] {
    for name in [a, b, c] { log_card(tab, name, arrived, postmark: postmark) }
  }
}

// Returns the number of pieces in each mailing, with the newest first.
fn mailing_sizes(tab: BrowserTab) -> List<Text> {
  tab.visit("/mail")
  tab.texts(css("tbody td:nth-child(4)"))
}

// Returns the rental's count of uses, and then the standing of each line of its account.
fn account(tab: BrowserTab) -> List<Text> {
  tab.visit("/rentals/1")
  [tab.texts(css(".terms dd"))[2]] + tab.texts(css(".account .tag"))
}

test "the same card, mailed again two weeks on, is an extra use" {
  tab = open_acme()
  log_two_drops(tab)
  expect account(tab) == ["2 of 1", "Allowed", "Extra use"]
  expect mailing_sizes(tab) == ["3", "3"]
  tab.visit("/")
  expect tab.texts(css(".finding .stamp")) == ["Extra use"]
}

test "a second drop of the same card fills its own agreed date" {
  tab = open_acme(mail_dates: ["2026-10-15", "2026-10-29"])
  log_two_drops(tab)
  expect account(tab) == ["2 of 2", "Allowed", "Allowed"]
  tab.visit("/")
  expect tab.is_visible("Nothing needs attention.")
}

test "a second drop of the same card, after the term, is late and extra" {
  tab = open_acme(ends: "2026-10-20")
  log_two_drops(tab)
  expect account(tab) == ["2 of 1", "Allowed", "Late and extra"]
}
