import test_tabs { css, open_tab }

with test_tabs

test "from an empty register to a first traced mailing" {
  tab = open_tab("/")
  tab.click("Start your own register")
  tab.click("Erase and go on")
  expect tab.is_disabled("Record a rental") and not tab.is_visible("Start your own register")

  tab.click("Add a mailbox")
  tab.type("Who collects the mail", "Ann")
  tab.type("Street address", "1 Elm St")
  tab.type("Town, state and ZIP", "Lima, OH 45801")
  tab.click("Save")
  tab.click("Add a list")
  tab.type("Name", "Gardeners")
  tab.type("Owner", "Seed Club")
  tab.click("Save")
  tab.click("Add a renter")
  tab.type("Name", "Acme")
  tab.click("Save")
  tab.click("Record a rental")
  tab.type("List", "Gardeners")
  tab.type("Renter", "Acme")
  tab.type("Mail date 1", "2027-03-01")
  tab.click("Plant the decoys")
  expect tab.address() == "/rentals/1"
  decoy = tab.texts(css("address b"))[2]

  tab.click("Findings")
  tab.click("Log a piece")
  tab.type("Addressed to", decoy)
  tab.type("Sender, as printed", "Acme")
  tab.type("What it is", "Catalog")
  tab.click("Log it")
  expect tab.texts(css(".verdict :is(h2, .stamp)")) == ["Traced to Acme (R-001)", "Allowed"]
}
