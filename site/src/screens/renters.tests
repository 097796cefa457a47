import test_tabs { css, open_tab }
import ./fixture { open_with, rows, three_rentals }

with test_tabs

test "a renter's record adds up all of their rentals" {
  expect rows(open_tab("/renters")) == [
    "Friends of the Towpath | Omar Said | 1 | 0 | 0 | ",
    "Harrow & Finch Bulbs | Nell Harrow | 1 | 0 | 0 | ",
    "Lakeshore Cruises | Bea Lindgren | 1 | 0 | 1 | ",
    "Old Mill Cheese | Anke Yoder | 1 | 0 | 0 | ",
    "Portage Mutual | Simon Achebe | 2 | 1 | 0 | ",
    "Tri-County Gutter Guard | Ray Dombrowski | 1 | 1 | 0 | ",
  ]
}

test "a renter can be added and corrected, but not entered twice" {
  tab = open_with(three_rentals(), "/renters")
  tab.click("Add a renter")
  tab.type("Name", "bolt ")
  tab.click("Save")
  expect tab.is_visible("That name is already in the register.")
  tab.type("Name", "Dunn")
  tab.click("Save")
  tab.click("Edit Acme")
  tab.type("Name", "Acme Inc")
  tab.click("Save")
  expect tab.texts(css("tbody td:first-child")) == ["Acme Inc", "Bolt", "Cobb", "Dunn"]
}

test "a form that's canceled changes nothing, and leaves nothing behind" {
  tab = open_with(three_rentals(), "/renters")
  tab.click("Edit Acme")
  tab.type("Name", "Oops")
  tab.press("escape")
  tab.click("Edit Acme")
  expect tab.value("Name") == "Acme"
}
