import test_tabs { css }
import ../rules/registers { autumn, one_over, three_rentals, today, with_anglers }
import ./fixture { open_with, press_on_rental }

with test_tabs

test "a list shows each copy's decoys, and which copies have a name" {
  tab = open_with(three_rentals(), "/lists")
  expect tab.texts(css(".top small")) == ["Owned by Seed Club · 3 rentals · 6 decoys"]
  expect tab.texts(css(".copy a")) == ["Cobb (R-003)", "Bolt (R-002)", "Acme (R-001)"]
  expect tab.texts(css(".decoy"))[..3]
    == ["Marlon Pettibone", "Quentin Valdane", "Wallace Brandvold"]
  tab.click(css(".copy:nth-child(2) .decoy", text: "Quentin Valdane"))
  expect tab.count(css(".decoy[aria-pressed=true]")) == 2
  expect tab.is_visible(
    "Quentin Valdane is in R-002 and R-003, and gets mail at 4 Elm St, Lima, OH."
  )
}

test "a new list needs an owner, and begins with no decoys" {
  tab = open_with(three_rentals(), "/lists")
  tab.click("Add a list")
  tab.type("Name", "Anglers")
  tab.click("Save")
  expect tab.is_visible("Enter the list's owner.")
  tab.type("Owner", "Bait Club")
  tab.click("Save")
  expect tab.texts(css(".top small"))[1] == "Owned by Bait Club · 0 rentals · 0 decoys"
}

test "an archived rental has no row, but is still among the copies that have a name" {
  tab = open_with(one_over(), "/")
  press_on_rental(tab, 1, "Archive")
  tab.click("Lists")
  expect tab.texts(css(".top small")) == ["Owned by Seed Club · 1 rental, 1 archived · 5 decoys"]
  expect tab.texts(css(".copy a")) == ["Bolt (R-002)"]
  tab.click("Adele Abernack")
  expect tab.has_text(css("article"), "Adele Abernack is in R-001 and R-002")
}

test "each list counts its own archived rentals, and doesn't offer to show them" {
  var register = with_anglers()
  for _ in 0..6 { _ = register.add_rental(0, autumn, today, 0) }
  for id in [0, 3, 9] { register.archive(id, today) }
  tab = open_with(register, "/lists")
  expect tab.texts(css(".top small")).map(text => text.split_text(" · ").list()[1])
    == ["7 rentals, 2 archived", "0 rentals, 1 archived"]
  tab.click("Show all 7")
  expect tab.count(css(".copy")) == 7
}
