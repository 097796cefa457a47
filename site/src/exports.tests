import test_tabs { open_tab }
import ./rules/helpers { piece }
import ./screens/fixture { log, open_with, three_rentals }

with test_tabs

data DecoyRow { name: Text, street: Text, town: Text }

DecoyRow is csv.Csv {
  name as "Name"
  street as "Street"
  town as "Town"
}

data FindingRow { date: Text, finding: Text, about: Text }

FindingRow is csv.Csv {
  date as "Date"
  finding as "Finding"
  about as "About"
}

test "a rental's file has its own three decoys" {
  tab = open_with(three_rentals(), "/rentals/2")
  tab.click("Download as CSV")
  expect tab.downloads()[0].name == "decoys-R-002.csv"
  expect csv.decode<DecoyRow>(tab.downloads()[0].body.utf8_lossy(), ',') == [
    DecoyRow { name: "Adele Abernack", street: "1 Elm St", town: "Lima, OH" },
    DecoyRow { name: "Quentin Valdane", street: "4 Elm St", town: "Lima, OH" },
    DecoyRow { name: "Gilda Larkspur", street: "5 Elm St", town: "Lima, OH" },
  ]
}

test "the findings' file has every finding" {
  tab = open_tab("/")
  tab.click("Download")
  found = csv.decode<FindingRow>(tab.downloads()[0].body.utf8_lossy(), ',')
  expect found.size == 6
  expect found[1]
    == FindingRow { date: "2027-02-13", finding: "Late use", about: "Portage Mutual (R-002)" }
}

test "a letter cites only the uses that weren't allowed, and gives away no decoy" {
  var register = three_rentals()
  log(edit register, "Acme", "Catalog", piece(2, "2026-10-20"))
  log(edit register, "Acme", "Postcard", piece(2, "2026-12-10"))
  log(edit register, "Acme", "Undecided flyer", piece(0, "2026-12-12"))
  tab = open_with(register, "/rentals/1")
  tab.click("Draft a letter")
  tab.click("Copy the letter")
  text = tab.value("The letter")
  expect tab.copied() == text
  expect text.contains("The agreement is for 1 use, by December 31, 2026.")
  expect text.lines().filter(line => line.starts_with("- "))
    == ["- Extra use: “Postcard” from Acme, first received on December 10, 2026."]
  expect register.decoys.all(decoy => not text.contains(decoy.name)) and not text.contains("Elm")

  tab.visit("/rentals/2")
  expect not tab.is_visible("Draft a letter")
}
