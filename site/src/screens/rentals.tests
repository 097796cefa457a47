import test_tabs { css, open_tab }

with test_tabs

test "the table gives each rental's uses and state, with the newest first" {
  tab = open_tab("/rentals")
  expect tab.texts(css("tbody .code"))
    == ["R-007", "R-006", "R-005", "R-004", "R-003", "R-002", "R-001"]
  expect tab.texts(css("tbody .used"))
    == ["0 of 1", "1 of 1", "1 of 2", "0 of 2", "2 of 1", "2 of 2", "2 of 2"]
  expect tab.texts(css("tbody .tag")) == [
    "Unconfirmed", "Fulfilled", "Awaiting mail", "Mail missing", "In breach", "In breach",
    "Fulfilled",
  ]
}
