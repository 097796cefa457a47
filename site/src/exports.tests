import random
import test_tabs { BrowserTab, css, open_tab }
import ./rules/helpers { agreement, piece }
import ./rules/register { Register }
import ./rules/registers {
  autumn, follow_up, log, log_pair, rented, three_rentals, usual_start, with_anglers,
}
import ./screens/fixture { draft, open_with }

with test_tabs

data DecoyRow { name: Text, street: Text, town: Text }

DecoyRow is csv.Csv {
  name as "Name"
  street as "Street"
  town as "Town"
}

data FindingRow { date: Text, finding: Text, about: Text, detail: Text }

FindingRow is csv.Csv {
  date as "Date"
  finding as "Finding"
  about as "About"
  detail as "Detail"
}

test "a rental's file has its own three decoys" {
  tab = open_with(three_rentals(), "/rentals/2")
  tab.click("Download as CSV")
  expect tab.downloads()[0].name == "decoys-R-002.csv"
  expect csv.decode<DecoyRow>(tab.downloads()[0].body.utf8_lossy(), ',') == [
    DecoyRow { name: "Adele Abernack", street: "1 Elm St", town: "Lima, OH" },
    DecoyRow { name: "Quentin Valdane", street: "4 Elm St", town: "Lima, OH" },
    DecoyRow { name: "Gilda Larkspur", street: "5 Elm St", town: "Lima, OH" },
  ]
}

test "the findings' file has every finding" {
  tab = open_tab("/")
  tab.click("Download")
  found = csv.decode<FindingRow>(tab.downloads()[0].body.utf8_lossy(), ',')
  expect found.size == 6
  expect found[1] == FindingRow {
    date: "2027-02-13",
    finding: "Late use",
    about: "Portage Mutual (R-002)",
    detail: "Mailed “Rate review letter”. It's dated 54 days after the rental ended on Dec 21, 2026.",
  }
}

test "a letter cites only the uses that weren't allowed, and gives away no decoy" {
  var register = three_rentals()
  log(edit register, "Acme", "Catalog", piece(2, "2026-10-20"))
  log(edit register, "Acme", "Postcard", piece(2, "2026-12-10"))
  log(edit register, "Acme", "Undecided flyer", piece(0, "2026-12-12"))
  tab = open_with(register, "/rentals/1")
  tab.click("Draft a letter")
  tab.click("Copy the letter")
  text = tab.value("The letter")
  expect tab.copied() == text
  expect text.contains("The agreement is for 1 use, by December 31, 2026.")
  expect text.lines().filter(line => line.starts_with("- "))
    == ["- Extra use: “Postcard” from Acme, first received on December 10, 2026."]
  expect register.decoys.all(decoy => not text.contains(decoy.name)) and not text.contains("Elm")

  tab.visit("/rentals/2")
  expect not tab.is_visible("Draft a letter")
}

test "a letter goes to its own rental's renter, and cites that rental's mail alone" {
  var register = with_anglers()
  for title in ["Catalog", "Postcard"] { log(edit register, "Acme", title, piece(2, "2026-10-20")) }
  log(edit register, "Dunn", "Lures", piece(6, "2026-08-20"))
  log(edit register, "Dunn", "Reels", piece(7, "2026-12-09", postmark: "2026-12-01"))
  log(edit register, "Dunn", "Reels", piece(8, "2026-12-07"))
  log(edit register, "Zed", "Boats", piece(8, "2027-02-10"))
  tab = open_with(register, "/rentals/4")
  tab.click("Draft a letter")
  expect tab.value("The letter") == """
    Dear Dee Marsh,

    On August 1, 2026 we supplied the list Anglers to Dunn, as rental R-004. The agreement is for 2 uses, by November 30, 2026.

    The following mail falls outside that agreement, and no other rental in our records accounts for it:

    - Late use: “Reels” from Dunn, first received on December 7, 2026.
    - Late and extra: “Boats” from Zed, first received on February 10, 2027.

    Please tell us how this came about, and make no use of the list beyond what was agreed.
    """
}

test "each row of the findings' file has its own list and reason" {
  var register = with_anglers()
  log(edit register, "Acme", "Catalog", piece(2, "2026-10-20"))
  log(edit register, "Dunn", "Lures", piece(6, "2026-08-20"))
  log(edit register, "Zed", "Boats", piece(7, "2026-07-20"))
  log(edit register, "Bolt", "Flyer", piece(3, "2027-02-05"))
  tab = open_with(register, "/")
  tab.click("Download")
  expect tab.downloads()[0].body.utf8_lossy().lines() == [
    "Date,Finding,List,About,Detail,Status,Billed",
    "2027-02-05,Undecided,Gardeners,“Flyer”,Bolt (R-002) or Cobb (R-003) could explain it.,Open,",
    `2027-01-10,Unconfirmed,Gardeners,Bolt (R-002),"The mailing agreed for Jan 10, 2027 may have come, but can't be traced to this rental.",Open,`,
    `2026-10-01,Never arrived,Anglers,Dunn (R-004),"No decoy arrived for the mailing agreed for Oct 1, 2026.",Open,`,
    "2026-07-20,Unexplained,Anglers,“Boats”,No recorded rental could explain it.,Open,",
  ]
}

// Returns the finding, the status and the amount in each row.
fn downloaded(tab: BrowserTab) -> List<Text> {
  tab.click("Download")
  tab.downloads()[0].body.utf8_lossy().lines()[1..].map(row => {
    cells = row.split(',').list()
    "{cells[1]},{cells[cells.size - 2..].join(",")}"
  })
}

test "the file has findings of every status, each with the sum of its own bills" {
  var register = usual_start()
  for (title, arrived) in [
    ("Coupon", "2026-12-20"), ("Flyer", "2026-12-28"), ("Gift", "2026-12-30"),
  ] {
    log(edit register, "Acme", title, piece(2, arrived))
  }

  follow_up(edit register, 3, :billed(250))
  follow_up(edit register, 2, :billed(1200), date: "2027-02-01")
  follow_up(edit register, 2, :billed(0.5), date: "2027-02-02")
  follow_up(edit register, 2, :written_to)
  follow_up(edit register, 0, :billed(9), date: "2027-01-05")
  register.merge(5, 1)
  tab = open_with(register, "/")
  tab.click("Waiting 1")
  expect downloaded(tab) == [
    "Check the bill,Open,",
    "Extra use,Open,",
    "Extra use,Waiting,1200.50",
    "Extra use,Settled,250.00",
  ]
}

test "the file has both findings for a date that was agreed twice" {
  var register = rented([agreement("2026-10-01", "2026-12-31", ["2026-10-15", "2026-10-15"])])
  follow_up(edit register, 0, :closed)
  expect downloaded(open_with(register, "/")) == ["Never arrived,Settled,", "Never arrived,Open,"]
}

// Returns the label and the sentences on each card, once the download is seen to have the same.
fn details(register: Register) -> List<(Text, Text)> {
  tab = open_with(register, "/")
  tab.click("Download")
  rows = csv.decode<FindingRow>(tab.downloads()[0].body.utf8_lossy(), ',')
  expect rows.map(row => row.finding) == tab.texts(css(".finding .stamp"))
  expect rows.map(row => row.detail) == tab.texts(css(".finding p"))
  rows.map(row => (row.finding, row.detail))
}

test "an extra or late use ends with its sender, if that isn't the renter" {
  var register = rented([autumn])
  for (sender, title, arrived) in [
    ("Acme", "Card", "2026-10-19"),
    ("Zed Loans", "Flyer", "2026-10-25"),
    ("ACME", "Letter", "2026-12-01"),
    ("Zed Loans", "Coupon", "2027-02-10"),
  ] {
    log_pair(edit register, sender, title, arrived)
  }

  excess = "The agreement is for 1 use, and the mail shows 4."
  expect details(register) == [
    (
      "Late and extra",
      "Mailed “Coupon”. It's dated 41 days after the rental ended on Dec 31, 2026. {excess} Its sender is Zed Loans.",
    ),
    ("Extra use", "Mailed “Letter”. {excess}"),
    ("Extra use", "Mailed “Flyer”. {excess} Its sender is Zed Loans."),
  ]
}

test "a stranger's mailing that fits the date better is allowed, and the renter's own is extra" {
  var register = rented([autumn])
  log_pair(edit register, "Zed Loans", "Flyer", "2026-10-17")
  log_pair(edit register, "Acme", "Card", "2026-10-22")
  expect details(register) == [
    ("Extra use", "Mailed “Card”. The agreement is for 1 use, and the mail shows 2."),
    ("Other sender", "“Flyer” is within the agreement, but its sender is Zed Loans."),
  ]
  expect draft(open_tab("/"))
    == ["- Extra use: “Card” from Acme, first received on October 22, 2026."]
}

data Drop { is_strangers: Bool, is_late: Bool }
type Drops = List<Drop> where it.size <= 4

test "however a use stands, one finding names its sender just if that's a stranger" (drops: Drops) {
  set_time_limit(120s)
  var register = rented([autumn])
  for n, drop in drops {
    sender = if drop.is_strangers { "Zed {n}" } else { "aCME" }
    log(
      edit register,
      sender,
      "Number {n}",
      piece(0, if drop.is_late { "2027-02-10" } else { "2026-10-19" }),
    )
  }

  found = details(register).map(it => it.1)
  for n, drop in drops {
    own = found.filter(detail => detail.contains("“Number {n}”"))
    if drop.is_strangers {
      expect own.size == 1 and own[0].ends_with("ts sender is Zed {n}.")
    } else {
      expect own.all(detail => not detail.contains("sender"))
    }
  }
}

// Returns the lines that R-001's letter has for a piece that came on December 1, after its Card.
fn cited(take register: Register, sender: Str, title: Str) -> (BrowserTab, List<Text>) {
  log(edit register, "Acme", "Card", piece(2, "2026-10-19"))
  log(edit register, sender, title, piece(2, "2026-12-01"))
  tab = open_with(register, "/rentals/1")
  tab.click("Draft a letter")
  (tab, tab.value("The letter").lines().filter(line => line.starts_with("- ")).map(it => Text(it)))
}

test "a letter hides a decoy's name in a description, whichever rental has it" {
  title = "Postcard for {each("ADELE  abernack", "Gilda Larkspur")}"
  (tab, lines) = cited(three_rentals(), "Acme", title)
  expect lines
    == ["- Extra use: “Postcard for [name]” from Acme, first received on December 1, 2026."]
  tab.visit("/mail/2")
  expect tab.texts(css("h1")) == [title.replace("  ", " ")]
  tab.visit("/")
  tab.click("Download")
  expect tab.downloads()[0].body.contains("Mailed “{title}”.")
}

// Writes the name with each letter in either case, and with any spaces between its letters.
fn scrawled(name: Str, edit rng: random.Rng) -> Text {
  var text = ""
  for at, letter in name.replace(" ", "").bytes {
    if at > 0 and rng.below(4) == 0 { text.add([" ", "  ", "\t", "\u{a0}"][rng.below(4)]) }
    plain = "{Char(letter)}"
    text.add(if rng.below(2) == 0 { plain.upper_ascii() } else { plain.lower_ascii() })
  }

  text
}

// Returns some wording with decoys' names in it, and how a letter should quote that.
fn wording_with_names(register: Register, edit rng: random.Rng) -> (Text, Text) {
  var logged = "For ", quoted = "For "
  for _ in 0..rng.below(4) {
    filler = ["", "'s  Card ", " or ", "s, ", " Adele ", " Éß "][rng.below(6)]
    logged.add(scrawled(register.decoys[rng.below(register.decoys.size)].name, edit rng) + filler)
    quoted.add("[name]{filler}")
  }

  (logged, quoted)
}

test "a letter quotes the mail as it was logged, apart from any decoy's whole name" (seed: u32) {
  set_time_limit(120s)
  var rng = random.new(seed)
  register = with_anglers()
  (sender, title) = (wording_with_names(register, edit rng), wording_with_names(register, edit rng))
  expect cited(register, sender.0, title.0).1
    == ["- Extra use: “{title.1}” from {sender.1}, first received on December 1, 2026."]
}
