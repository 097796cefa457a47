import test_tabs { css, open_tab }
import ../rules/register { Register }
import ../rules/registers { autumn, one_over, rented, today }
import ./fixture { open_with, press_on_rental }

with test_tabs

test "the table gives each rental's uses and state, with the newest first" {
  tab = open_tab("/rentals")
  expect tab.texts(css("tbody .code"))
    == ["R-007", "R-006", "R-005", "R-004", "R-003", "R-002", "R-001"]
  expect tab.texts(css("tbody .used"))
    == ["0 of 1", "1 of 1", "1 of 2", "0 of 2", "2 of 1", "2 of 2", "2 of 2"]
  expect tab.texts(css("tbody .tag")) == [
    "Unconfirmed", "Fulfilled", "Awaiting mail", "Mail missing", "In breach", "In breach",
    "Fulfilled",
  ]
}

test "an archived rental is only listed, and marked, while the switch is on" {
  tab = open_with(one_over(), "/rentals")
  expect not tab.is_visible("Show archived")
  press_on_rental(tab, 1, "Archive")
  tab.click("Rentals")
  expect tab.texts(css("tbody .code")) == ["R-002"] and not tab.is_checked("Show archived")
  tab.click("Show archived")
  expect tab.texts(css("tbody td:first-child")) == ["Bolt R-002", "Acme R-001 Archived"]
  tab.click("Acme")
  tab.click("Bring back")
  tab.click("Rentals")
  expect tab.texts(css("tbody td:first-child")) == ["Bolt R-002", "Acme R-001"]
  expect not tab.is_visible("Show archived")
}

test "the switch starts off each time that another tab makes it appear" {
  (tab, other) = (open_with(one_over(), "/rentals"), open_tab("/rentals/1"))
  other.click("Archive")
  tab.click("Show archived")
  for button in ["Bring back", "Archive"] { other.click(button) }
  expect tab.texts(css("tbody .code")) == ["R-002"] and not tab.is_checked("Show archived")
}

test "an empty table says whether there are no rentals, or they're all archived" {
  expect open_with(Register(), "/rentals").is_visible("No rentals have been recorded yet.")
  var register = rented([autumn])
  register.archive(0, today)
  tab = open_with(register, "/rentals")
  expect tab.is_visible("Every rental is archived.")
  tab.click("Show archived")
  expect tab.texts(css("tbody .code")) == ["R-001"]
}
