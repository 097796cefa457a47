import test_tabs { css }
import ../rules/helpers { piece }
import ./fixture { log, open_with, three_rentals }

with test_tabs

test "a rental lists its decoys, and who else has each" {
  tab = open_with(three_rentals(), "/rentals")
  tab.click("Bolt")
  expect tab.texts(css(".terms dd")) == ["Dec 1, 2026", "Apr 30, 2027", "0 of 2"]
  expect tab.texts(css("address b")) == ["Adele Abernack", "Quentin Valdane", "Gilda Larkspur"]
  expect tab.texts(css("address b + span")) == ["1 Elm St", "4 Elm St", "5 Elm St"]
  expect tab.texts(css(".labels small")) == ["Also in R-001", "Also in R-003", "Only in this copy"]
  expect tab.texts(css(".account .two-lines")) == [
    "No decoy arrived for the mailing agreed for Jan 10, 2027.",
    "The mailing agreed for Apr 1, 2027 isn't overdue yet.",
  ]
}

test "the account and the timeline have each use on its day" {
  var register = three_rentals()
  log(edit register, "Acme", "Catalog", piece(2, "2026-10-29"))
  log(edit register, "Acme", "Postcard", piece(2, "2026-12-10"))
  log(edit register, "Acme", "Letter", piece(2, "2027-02-18"))
  tab = open_with(register, "/rentals/1")
  expect tab.texts(css(".terms dd"))[2] == "3 of 1" and tab.texts(css(".stamp")) == ["In breach"]
  expect tab.texts(css(".account a")) == ["Catalog", "Postcard", "Letter"]
  expect tab.texts(css(".account .tag")) == ["Allowed", "Extra use", "Late and extra"]
  expect tab.is_visible("The agreement is for 1 use, and the mail shows 3.")

  // The timeline runs for the 140 days from October 1 to February 18, and the term for 91 of them.
  expect tab.attribute(css(".term"), "style") == "left: 0%; width: 65%;"
  expect tab.attribute("Allowed, Oct 29, 2026", "style") == "left: 20%;"
  expect tab.attribute("Extra use, Dec 10, 2026", "style") == "left: 50%;"
  tab.click("Late and extra, Feb 18, 2027")
  expect tab.texts(css("h1")) == ["Letter"]
}

test "an address that has no rental says so" {
  expect open_with(three_rentals(), "/rentals/{each(0, 4)}").is_visible("There's no such rental")
}
