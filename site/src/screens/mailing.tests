import test_tabs { css }
import ../rules/helpers { agreement, piece }
import ../rules/records { Piece }
import ../rules/registers { autumn, log, rented, three_rentals, today }
import ./fixture { open_with, rows }

with test_tabs

fn open_case(sender: Str, pieces: [Piece]) -> test_tabs.BrowserTab {
  var register = three_rentals()
  for each in pieces { log(edit register, sender, "Catalog", each) }
  open_with(register, "/mail/1")
}

test "a traced mailing shows why the other rentals are ruled out" {
  tab = open_case("Bolt", [piece(0, "2027-01-18"), piece(3, "2027-01-19")])
  expect tab.texts(css(".verdict h2")) == ["Traced to Bolt (R-002)"]
  expect tab.texts(css(".verdict p"))
    == ["No other recorded rental explains it. It counts as the mailing agreed for Jan 10, 2027."]
  expect tab.texts(css(".stamp")) == ["Allowed"]
  expect tab.texts(css("th"))
    == ["Rental", "Adele Abernack", "Quentin Valdane", "Gilda Larkspur", "Could it be?"]
  expect rows(tab) == [
    "Bolt (R-002) | Mailed | Mailed | Nothing yet | Yes",
    "Acme (R-001) | Mailed | Not in copy | – | No, lacks a decoy",
    "Cobb (R-003) | Not in copy | Mailed | – | No, lacks a decoy",
  ]
  expect tab.texts(css("address b")) == ["Adele Abernack", "Quentin Valdane"]
  expect tab.texts(css(".received")) == ["Received Jan 18, 2027", "Received Jan 19, 2027"]
}

test "a sender's name isn't evidence, so both candidates are shown" {
  tab = open_case("Bolt", [piece(0, "2027-01-18")])
  expect tab.texts(css(".verdict h2")) == ["2 rentals could explain it"]
  expect tab.texts(css(".candidates li")) == [
    "Acme (R-001), if it also comes for Marlon Pettibone or Delia Ellsworth",
    "Bolt (R-002), if it also comes for Quentin Valdane or Gilda Larkspur",
  ]
}

test "when three rentals could explain a mailing, each screen gives all three" {
  var register = three_rentals()
  while register.holders_of(0).size < 3 {
    _ = register.add_rental(0, agreement("2027-01-01", "2027-06-30"), today, 0)
  }

  expect register.holders_of(0) == [0, 1, 4]
  log(edit register, "Bolt", "Catalog", piece(0, "2027-01-18"))
  tab = open_with(register, "/mail/1")
  expect tab.texts(css(".verdict h2")) == ["3 rentals could explain it"]
  expect tab.texts(css(".candidates a")) == ["Acme (R-001)", "Bolt (R-002)", "Acme (R-005)"]
  expect tab.texts(css("tbody .tag")) == ["Yes", "Yes", "Yes"]
  tab.visit("/mail")
  expect tab.is_visible("Acme (R-001), Bolt (R-002), or Acme (R-005)")
  tab.visit("/")
  expect tab.is_visible("Acme (R-001), Bolt (R-002), or Acme (R-005) could explain it.")
}

test "a late use says how late, and a stranger's name on it is pointed out" {
  tab = open_case("Zed", [piece(1, "2027-01-08", postmark: "2027-01-03")])
  expect tab.texts(css(".verdict p")) == [
    "No other recorded rental explains it. It's dated 3 days after the rental ended on Dec 31, 2026.",
    "The sender is “Zed”, which isn't the renter's name. Check whether the list was passed on.",
  ]
  expect rows(tab)[1] == "Cobb (R-003) | Mailed | – | – | No, got the list later"
}

test "decoys from two copies name nobody" {
  tab = open_case("Bolt", [piece(2, "2027-01-18"), piece(4, "2027-01-18")])
  expect tab.texts(css(".verdict h2")) == ["No recorded rental explains it"]
  expect tab.texts(css("tbody .tag")) == ["No, lacks a decoy", "No, lacks a decoy"]
}

test "an address that has no mailing says so" {
  expect open_with(three_rentals(), "/mail/4").is_visible("There's no such mailing")
}

test "the evidence has every rental, however many archived copies have the decoys" {
  set_time_limit(120s)
  var register = rented([])
  for _ in 0..90 {
    register.archive(register.add_rental(0, autumn, today, 0), today)
  }

  decoys = copy register.rentals[0].decoys
  for decoy in decoys {
    log(edit register, "Acme", "Catalog", piece(decoy, "2026-10-19"))
  }

  log(edit register, "Acme", "Card", piece(decoys[0], "2026-10-19"))
  holders = register.rentals.count(rental => rental.decoys.any(decoy => decoys.has(decoy)))
  expect holders > 25
  tab = open_with(register, "/mail/1")
  expect tab.texts(css(".verdict h2")) == ["Traced to Acme (R-001)"]
  expect tab.count(css("tbody tr")) == holders

  // Archived rentals are still candidates, so one piece names nobody.
  tab.visit("/mail/2")
  expect tab.count(css(".candidates li")) == register.holders_of(decoys[0]).size
}
