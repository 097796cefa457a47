import test_tabs { css, open_tab }
import ../rules/helpers { piece }
import ../rules/registers { follow_up, log, three_rentals, usual_start }
import ./fixture { amend, open_with, rows }

with test_tabs

test "a renter's record adds up all of their rentals" {
  expect rows(open_tab("/renters")) == [
    "Friends of the Towpath | Omar Said | 1 | 0 | 0 | $0.00 | ",
    "Harrow & Finch Bulbs | Nell Harrow | 1 | 0 | 0 | $0.00 | ",
    "Lakeshore Cruises | Bea Lindgren | 1 | 0 | 1 | $0.00 | ",
    "Old Mill Cheese | Anke Yoder | 1 | 0 | 0 | $0.00 | ",
    "Portage Mutual | Simon Achebe | 2 | 1 | 0 | $0.00 | ",
    "Tri-County Gutter Guard | Ray Dombrowski | 1 | 1 | 0 | $0.00 | ",
  ]
}

test "a renter can be added and corrected, but not entered twice" {
  tab = open_with(three_rentals(), "/renters")
  tab.click("Add a renter")
  tab.type("Name", "bolt ")
  tab.click("Save")
  expect tab.is_visible("That name is already in the register.")
  tab.type("Name", "Dunn")
  tab.click("Save")
  tab.click("Edit Acme")
  tab.type("Name", "Acme Inc")
  tab.click("Save")
  expect tab.texts(css("tbody td:first-child")) == ["Acme Inc", "Bolt", "Cobb", "Dunn"]
}

test "a form that's canceled changes nothing, and leaves nothing behind" {
  tab = open_with(three_rentals(), "/renters")
  tab.click("Edit Acme")
  tab.type("Name", "Oops")
  tab.press("escape")
  tab.click("Edit Acme")
  expect tab.value("Name") == "Acme"
}

test "a renter's total has each bill that they were given, whether or not it stands" {
  var register = usual_start()
  follow_up(edit register, 0, :billed(250))
  tab = open_with(register, "/renters")
  expect rows(tab)[..2] == ["Acme |  | 1 | 1 | 0 | $250.00 | ", "Bolt |  | 0 | 0 | 0 | $0.00 | "]
  amend(tab, "Renter", "Bolt")
  tab.visit("/renters")
  expect rows(tab)[..2] == ["Acme |  | 0 | 0 | 0 | $250.00 | ", "Bolt |  | 1 | 1 | 0 | $0.00 | "]
}

test "a total adds up bills that have been checked or closed, but not one that was removed" {
  var register = usual_start()
  log(edit register, "Acme", "Coupon", piece(2, "2026-12-20"))
  for (position, amount) in [(0, Usd.units(7)), (0, 1_000_000), (1, 250.50)] {
    follow_up(edit register, position, :billed(amount))
  }

  register.merge(2, 1)
  follow_up(edit register, 0, :closed)
  register.remove_follow_up(copy register.filed()[0])
  expect rows(open_with(register, "/renters"))[0] == "Acme |  | 1 | 1 | 0 | $1,000,250.50 | "
}
