import test_tabs { css, open_tab }

with test_tabs

test "the table gives each mailing's pieces, source and verdict, with the newest first" {
  tab = open_tab("/mail")
  expect tab.count(css("tbody tr")) == 10
  expect tab.texts(css("tbody td:nth-child(3)"))[..4]
    == ["Feb 25, 2027", "Feb 13, 2027", "Jan 29, 2027", "Jan 16, 2027"]
  expect tab.texts(css("tbody td:nth-child(4)"))
    == ["1", "3", "2", "1", "3", "2", "2", "3", "3", "3"]
  expect tab.texts(css("tbody td:nth-child(5)"))[..4] == [
    "Tri-County Gutter Guard (R-003) or Old Mill Cheese (R-005)",
    "Portage Mutual (R-002)",
    "Tri-County Gutter Guard (R-003)",
    "Friends of the Towpath (R-006) or Portage Mutual (R-007)",
  ]
  expect tab.texts(css("tbody .tag"))[..5]
    == ["Undecided", "Late use", "Extra use", "Undecided", "Allowed"]
}
