import test_tabs { css }
import ./fixture { open_with, three_rentals }

with test_tabs

test "a list shows each copy's decoys, and which copies have a name" {
  tab = open_with(three_rentals(), "/lists")
  expect tab.texts(css(".top small")) == ["Owned by Seed Club · 3 rentals · 6 decoys"]
  expect tab.texts(css(".copy a")) == ["Cobb (R-003)", "Bolt (R-002)", "Acme (R-001)"]
  expect tab.texts(css(".decoy"))[..3]
    == ["Marlon Pettibone", "Quentin Valdane", "Wallace Brandvold"]
  tab.click(css(".copy:nth-child(2) .decoy", text: "Quentin Valdane"))
  expect tab.count(css(".decoy[aria-pressed=true]")) == 2
  expect tab.is_visible(
    "Quentin Valdane is in R-002 and R-003, and gets mail at 4 Elm St, Lima, OH."
  )
}

test "a new list needs an owner, and begins with no decoys" {
  tab = open_with(three_rentals(), "/lists")
  tab.click("Add a list")
  tab.type("Name", "Anglers")
  tab.click("Save")
  expect tab.is_visible("Enter the list's owner.")
  tab.type("Owner", "Bait Club")
  tab.click("Save")
  expect tab.texts(css(".top small"))[1] == "Owned by Bait Club · 0 rentals · 0 decoys"
}
