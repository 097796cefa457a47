import test_tabs { css }
import ../rules/registers { three_rentals }
import ./fixture { open_with }

with test_tabs

test "each mailbox lists the names to watch for" {
  tab = open_with(three_rentals(), "/mailboxes")
  expect tab.texts(css(".mailbox:nth-child(2) .names li")) == ["Marlon Pettibone"]
  expect tab.texts(css(".mailbox:nth-child(1) .names li"))
    == ["Adele Abernack", "Wallace Brandvold"]
}

test "a mailbox needs an address of its own, and can be closed" {
  tab = open_with(three_rentals(), "/mailboxes")
  tab.click("Add a mailbox")
  tab.type("Who collects the mail", "Ann")
  tab.click("Save")
  expect tab.is_visible("Enter the street address and the town.")
  tab.type("Street address", "1 ELM ST")
  tab.type("Town, state and ZIP", "Lima, OH")
  tab.click("Save")
  expect tab.is_visible("That address is already in the register.")
  tab.type("Street address", "9 Oak St")
  tab.click("Save")
  tab.click("Edit 9 Oak St")
  tab.click("Open for new rentals")
  tab.click("Save")
  expect tab.texts(css(".mailbox:nth-child(6) :is(h2, small, .tag, p)"))
    == ["Ann", "9 Oak St", "Lima, OH", "Closed", "No decoys live here yet."]
}
