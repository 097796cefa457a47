import test_tabs { BrowserTab, css, open_tab, role }
import ../rules/helpers { agreement, piece }
import ../rules/register { Register }
import ../rules/registers { log, rented, three_rentals }
import ./fixture { enter_piece, log_piece, open_with }

with test_tabs

fn with_one_catalog() -> Register {
  var register = three_rentals()
  log(edit register, "Bolt", "Catalog", piece(0, "2027-01-18"))
  register
}

const joins = "Part of the mailing that first came on Jan 18, 2027"
const already_reached = "That mailing has already reached this decoy, so this may be a repeat."

test "the README's example gives its verdict" {
  tab = open_tab("/")
  tab.click("“Showroom invitation”")
  expect tab.texts(css(".stamp")) == ["Undecided"]
  tab.click("Log another piece")
  tab.type("Addressed to", "Lenore Fairbrook")
  tab.click("Log it")
  expect tab.texts(css(".verdict :is(h2, .stamp)"))
    == ["Traced to Tri-County Gutter Guard (R-003)", "Extra use"]
  expect tab.has_text(css(".verdict"), "The agreement is for 1 use, and the mail shows 3.")
}

test "a second piece settles a mailing, and the two are one use" {
  tab = open_with(three_rentals(), "/log")
  enter_piece(tab, "ADELE ABERNACK", "2027-01-18", sender: "Bolt", title: "Catalog")
  expect tab.is_visible("By itself, this piece points to Acme (R-001) or Bolt (R-002).")
  tab.click("Log it")
  expect tab.texts(css(".stamp")) == ["Undecided"]

  tab.click("Log another piece")
  tab.type("Addressed to", "vald")
  tab.click(role(:option, "Quentin Valdane"))
  tab.type("Arrived", "2027-01-20")
  expect tab.is_visible("Together, the 2 pieces point to Bolt (R-002).")
  tab.click("Log it")
  expect tab.texts(css(".stamp")) == ["Allowed"] and tab.count(css(".envelope")) == 2

  tab.visit("/rentals/2")
  tab.reload()
  expect tab.texts(css(".terms dd"))[2] == "1 of 2"
}

test "a recent mailing fills in the form, but isn't joined six weeks on" {
  tab = open_with(with_one_catalog(), "/log")
  tab.type("Addressed to", "Gilda Larkspur")
  tab.click("Catalog")
  expect tab.value("Sender, as printed") == "Bolt" and tab.value("What it is") == "Catalog"
  expect not tab.is_checked(joins)
}

test "a straggler is a separate mailing, unless the person says that it isn't" {
  tab = open_with(with_one_catalog(), "/log")
  enter_piece(tab, "Gilda Larkspur", "2027-02-25", sender: "Bolt", title: "Catalog")
  expect not tab.is_checked(joins)
  tab.click(joins)
  tab.click("Log it")
  expect tab.address() == "/mail/1" and tab.count(css(".envelope")) == 2
}

test "a duplicate for the same decoy is pointed out, and can be kept apart" {
  tab = open_with(with_one_catalog(), "/log")
  enter_piece(tab, "Adele Abernack", "2027-01-21", sender: "Bolt", title: "Catalog")
  expect tab.is_checked(joins) and tab.is_visible(already_reached)
  tab.click(joins)
  tab.click("Log it")
  expect tab.address() == "/mail/2" and tab.count(css(".envelope")) == 1
}

test "each mistake is explained, and nothing is logged" {
  tab = open_with(three_rentals(), "/log")
  for (name, arrived, sender, title, refusal) in [
    ("Adele", "2027-01-18", "Bolt", "Catalog", Refusal.unknown_decoy),
    ("Adele Abernack", "", "Bolt", "Catalog", Refusal.no_arrival),
    ("Adele Abernack", "2027-03-02", "Bolt", "Catalog", Refusal.arrives_in_future),
    ("Adele Abernack", "2027-01-18", " ", "Catalog", Refusal.no_sender),
    ("Adele Abernack", "2027-01-18", "Bolt", "", Refusal.no_title),
  ] {
    enter_piece(tab, name, arrived, sender: sender, title: title)
    tab.click("Log it")
    expect tab.texts(css("form [role=alert]")) == [refusal.message]
  }

  tab.visit("/mail")
  expect tab.is_visible("No mail has been logged yet.")
}

test "two tabs that log pieces of one mailing at once make one mailing" {
  first = open_with(three_rentals(), "/log")
  second = open_tab("/log")
  enter_piece(first, "Adele Abernack", "2027-01-18", sender: "Bolt", title: "Catalog")
  enter_piece(second, "Quentin Valdane", "2027-01-19", sender: "Bolt", title: "Catalog")
  first.click("Log it")
  second.click("Log it")
  for tab in [first, second] {
    expect tab.address() == "/mail/1" and tab.count(css(".envelope")) == 2
  }
}

test "another piece goes to the mailing that it was begun from, though a twin is nearer in time" {
  var register = with_one_catalog()
  log(edit register, "Bolt", "Catalog", piece(0, "2027-02-25"))
  tab = open_with(register, "/mail/1")
  tab.click("Log another piece")
  tab.type("Addressed to", "Gilda Larkspur")
  tab.double_click("Log it")
  expect tab.address() == "/mail/1" and tab.count(css(".envelope")) == 2
}

test "a postmark shows that a slow piece was mailed in time" {
  tab = open_with(three_rentals(), "/log")
  log_piece(tab, "Delia Ellsworth", "2027-02-10", postmark: "2027-02-11", title: "Catalog")
  expect tab.is_visible(Refusal.postmark_after_arrival.message)
  tab.type("Postmark, if it has one", "2026-12-31")
  tab.click("Log it")
  expect tab.texts(css(".stamp")) == ["Allowed"]
  expect tab.texts(css(".postmark")) == ["Postmarked Dec 31, 2026"]
}

// The decoys of the list's only rental, which is Acme's.
const a = "Adele Abernack"
const b = "Marlon Pettibone"
const c = "Delia Ellsworth"

fn open_acme(ends: Str = "2026-12-31", mail_dates: [Str] = ["2026-10-15"]) -> BrowserTab {
  open_with(rented([agreement("2026-10-01", ends, mail_dates)]), "/log")
}

fn log_two_drops(tab: BrowserTab) {
  for (arrived, postmark) in [("2026-10-19", "2026-10-15"), ("2026-11-02", "2026-10-29")] {
    for name in [a, b, c] { log_piece(tab, name, arrived, postmark: postmark) }
  }
}

// Returns the number of pieces in each mailing, with the newest first.
fn mailing_sizes(tab: BrowserTab) -> List<Text> {
  tab.visit("/mail")
  tab.texts(css("tbody td:nth-child(4)"))
}

// Returns the rental's count of uses, and then the standing of each line of its account.
fn account(tab: BrowserTab) -> List<Text> {
  tab.visit("/rentals/1")
  [tab.texts(css(".terms dd"))[2]] + tab.texts(css(".account .tag"))
}

test "the same card, mailed again two weeks on, is an extra use" {
  tab = open_acme()
  log_two_drops(tab)
  expect account(tab) == ["2 of 1", "Allowed", "Extra use"]
  expect mailing_sizes(tab) == ["3", "3"]
  tab.visit("/")
  expect tab.texts(css(".finding .stamp")) == ["Extra use"]
}

test "a second drop of the same card fills its own agreed date" {
  tab = open_acme(mail_dates: ["2026-10-15", "2026-10-29"])
  log_two_drops(tab)
  expect account(tab) == ["2 of 2", "Allowed", "Allowed"]
  tab.visit("/")
  expect tab.is_visible("Nothing needs attention.")
}

test "a second drop of the same card, after the term, is late and extra" {
  tab = open_acme(ends: "2026-10-20")
  log_two_drops(tab)
  expect account(tab) == ["2 of 1", "Allowed", "Late and extra"]
}

const joins_first_card = "Part of the mailing that first came on Oct 19, 2026"

// Returns the box's label and the sentences under it, and then the preview.
fn advice(tab: BrowserTab) -> List<Text> { tab.texts(css(".same > *, .forecast")) }

test "a repeat starts unticked and says why, and is saved as its preview shows" {
  is_overruled = each(false, true)
  tab = open_acme()
  log_piece(tab, a, "2026-10-19")
  enter_piece(tab, a, "2026-10-23")
  expect not tab.is_checked(joins_first_card)
  expect advice(tab) == [
    joins_first_card,
    "This piece will count as a separate mailing.",
    "That mailing already reached this decoy on Oct 19, 2026, so this looks like a repeat.",
    "By itself, this piece points to Acme (R-001).",
  ]

  if is_overruled {
    tab.click(joins_first_card)
    expect advice(tab)[1..] == [
      "Its pieces all count as one use.",
      already_reached,
      "Together, the 2 pieces point to Acme (R-001).",
    ]
  }

  tab.click("Log it")
  expect mailing_sizes(tab) == if is_overruled { ["2"] } else { ["1", "1"] }
}

test "the sentence has each of that decoy's days once, and is only for a repeat in the 21 days" {
  tab = open_acme()
  log_piece(tab, b, "2026-10-19")
  log_piece(tab, a, "2026-10-22", postmark: "2026-10-10")
  for _ in 0..2 { log_piece(tab, a, "2026-10-20") }
  enter_piece(tab, a, "2026-11-09")
  expect tab.texts(css(".same .warning")) == [
    "That mailing already reached this decoy on Oct 20, 2026 and Oct 22, 2026 (postmarked Oct 10, 2026), so this looks like a repeat.",
  ]
  tab.type("Arrived", "2026-11-10")
  expect not tab.is_checked(joins_first_card) and tab.count(css(".same .warning")) == 0
}

test "a postmark that's typed last still decides the box" {
  tab = open_acme()
  log_piece(tab, a, "2026-10-19", postmark: "2026-10-15")
  enter_piece(tab, a, "2026-10-27")
  expect not tab.is_checked(joins_first_card)
  tab.type("Postmark, if it has one", "2026-10-15")
  expect tab.is_checked(joins_first_card) and tab.is_visible(already_reached)
  tab.click("Log it")
  expect mailing_sizes(tab) == ["2"]
}

test "another piece starts ticked for its own mailing, with the warning, though it's a repeat" {
  tab = open_acme()
  log_piece(tab, a, "2026-10-19")
  tab.click("Log another piece")
  tab.type("Addressed to", a)
  tab.type("Arrived", "2026-11-02")
  expect tab.is_checked(joins_first_card) and tab.is_visible(already_reached)
  tab.click("Log it")
  expect mailing_sizes(tab) == ["2"]
}

// B's next piece, on November 3, repeats the second of these two mailings but not the first.
fn open_after_two_cards() -> BrowserTab {
  tab = open_acme()
  for (name, arrived) in [(a, "2026-10-19"), (a, "2026-11-02"), (b, "2026-10-28")] {
    log_piece(tab, name, arrived)
  }

  tab
}

test "the box stays with the mailing that a piece may join, though one that it repeats is nearer" {
  tab = open_after_two_cards()
  enter_piece(tab, b, "2026-11-03")
  expect tab.is_checked(joins_first_card)
  tab.click(joins_first_card)
  expect not tab.is_checked(joins_first_card) and tab.count(css(".same .warning")) == 0
  expect tab.is_visible("By itself, this piece points to Acme (R-001).")
  tab.click(joins_first_card)
  tab.click("Log it")
  expect tab.address() == "/mail/1" and mailing_sizes(tab) == ["2", "2"]
}

test "another piece that's unticked from a mailing that it repeats is offered one that it may join" {
  tab = open_after_two_cards()
  tab.click("Log another piece")
  tab.type("Addressed to", b)
  tab.type("Arrived", "2026-11-03")
  tab.click("Part of the mailing that first came on Oct 28, 2026")
  expect tab.is_checked(joins_first_card) and tab.is_visible("Its pieces all count as one use.")
  tab.click("Log it")
  expect tab.address() == "/mail/1"
}

test "two tabs that log two drops for one decoy at once make two mailings" {
  tabs = [open_acme(), open_tab("/log")]
  enter_piece(tabs[0], a, "2026-10-19")
  enter_piece(tabs[1], a, "2026-11-02")
  for tab in tabs { tab.click("Log it") }
  for tab in tabs { expect mailing_sizes(tab) == ["1", "1"] }
}

test "a card that no decoy got twice is still one use" {
  tab = open_acme()
  log_piece(tab, a, "2026-10-19", postmark: "2026-10-15")
  log_piece(tab, b, "2026-11-02", postmark: "2026-10-29")
  expect account(tab) == ["1 of 1", "Allowed"]
}

test "a repeat that's already logged in a mailing stays there" {
  var register = rented([agreement("2026-10-01", "2026-12-31", ["2026-10-15"])])
  for arrived in ["2026-10-19", "2026-11-02"] {
    log(edit register, "Acme", "Card", piece(0, arrived))
  }

  register.merge(2, 1)
  tab = open_with(register, "/log")
  log_piece(tab, b, "2026-11-02")
  expect mailing_sizes(tab) == ["3"]
}

test "a doubled space, which the page doesn't show, doesn't make a second use" {
  tab = open_acme()
  for (name, title) in [(a, "Fall catalog"), (b, "Fall  catalog")] {
    log_piece(tab, name, "2026-10-19", title: title)
  }

  expect account(tab) == ["1 of 1", "Allowed"]
}

test "a sender's mailings are suggested, in whatever case the sender is typed" {
  tab = open_with(with_one_catalog(), "/log")
  tab.type("Sender, as printed", "BOLT")
  tab.type("What it is", "Cat")
  expect tab.texts(role(:option)) == ["Catalog"]
}

test "a straggler with the mailing's postmark is the same use, and with another isn't" {
  (postmark, is_same) = each(("2026-10-15", true), ("2026-10-16", false))
  tab = open_acme()
  log_piece(tab, a, "2026-10-17", postmark: "2026-10-15")
  enter_piece(tab, b, "2026-11-10", postmark: postmark)
  expect tab.is_checked("Part of the mailing that first came on Oct 17, 2026") == is_same
  expect tab.is_visible("Together, the 2 pieces point to Acme (R-001).") == is_same
  tab.click("Log it")
  expect mailing_sizes(tab) == if is_same { ["2"] } else { ["1", "1"] }
  expect account(tab)[0] == if is_same { "1 of 1" } else { "2 of 1" }
  tab.visit("/")
  expect tab.is_visible("Nothing needs attention.") == is_same
}

test "the box still keeps a piece out of the mailing that has its postmark" {
  tab = open_acme()
  log_piece(tab, a, "2026-10-17", postmark: "2026-10-15")
  enter_piece(tab, b, "2026-11-10", postmark: "2026-10-15")
  tab.click("Part of the mailing that first came on Oct 17, 2026")
  expect tab.is_visible("By itself, this piece points to Acme (R-001).")
  tab.click("Log it")
  expect mailing_sizes(tab) == ["1", "1"]
}

test "a repeat is kept out, and says why, though the mailing has its postmark" {
  tab = open_acme()
  log_piece(tab, a, "2026-10-17")
  log_piece(tab, b, "2026-10-18", postmark: "2026-10-15")
  enter_piece(tab, a, each("2026-10-30", "2026-11-30"), postmark: "2026-10-15")
  expect tab.texts(css(".same .warning"))
    == ["That mailing already reached this decoy on Oct 17, 2026, so this looks like a repeat."]
  tab.click("Log it")
  expect mailing_sizes(tab) == ["1", "2"]
}

test "each piece of two drops goes to the one with its postmark, though the other is nearer" {
  tab = open_acme(mail_dates: ["2026-10-15", "2026-10-29"])
  log_piece(tab, a, "2026-10-19", postmark: "2026-10-15")
  log_piece(tab, a, "2026-11-02", postmark: "2026-10-29")
  log_piece(tab, b, "2026-10-28", postmark: "2026-10-15")
  log_piece(tab, b, "2026-11-15", postmark: "2026-10-29")
  for (id, postmark) in [(1, "Postmarked Oct 15, 2026"), (2, "Postmarked Oct 29, 2026")] {
    tab.visit("/mail/{id}")
    expect tab.texts(css(".postmark")) == [postmark, postmark]
  }

  expect account(tab) == ["2 of 2", "Allowed", "Allowed"]
  tab.visit("/")
  expect tab.is_visible("Nothing needs attention.")
}

test "a repeat that's only in reach by its postmark is pointed out, ahead of a nearer mailing" {
  tab = open_acme()
  log_piece(tab, a, "2026-10-17")
  log_piece(tab, b, "2026-10-18", postmark: "2026-10-15")
  log_piece(tab, c, "2026-11-15")
  enter_piece(tab, a, "2026-12-20", postmark: "2026-10-15")
  expect not tab.is_checked("Part of the mailing that first came on Oct 17, 2026")
  expect tab.count(css(".same .warning")) == 1
}
