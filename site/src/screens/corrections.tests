import test_tabs { css, open_tab }
import ../rules/helpers { piece }
import ../rules/registers { log, logged_twice }
import ./fixture { open_with }

with test_tabs

test "merging clears a false extra use, and splitting brings it back" {
  tab = open_with(logged_twice(), "/mail/2")
  expect tab.texts(css(".stamp")) == ["Extra use"]
  tab.click("Correct")
  tab.click("Merge into another mailing")
  tab.click("Merge")
  expect tab.is_visible("Choose the mailing to merge this one into.")
  tab.type("It's the same mailing as", "Catalog, from Acme, Oct 20, 2026")
  tab.click("Merge")
  expect tab.address() == "/mail/1" and tab.texts(css(".stamp")) == ["Allowed"]
  expect tab.texts(css("address b")) == ["Delia Ellsworth", "Marlon Pettibone"]

  tab.click("Split off the piece for Marlon Pettibone")
  tab.click("Split it off")
  expect tab.address() == "/mail/3" and tab.texts(css(".stamp")) == ["Extra use"]
}

test "the wording can be changed" {
  tab = open_with(logged_twice(), "/mail/1")
  tab.click("Correct")
  tab.click("Change the wording")
  tab.type("What it is", "Postcard")
  tab.click("Save")
  expect tab.texts(css("main > header hgroup > *")) == ["Postcard", "From Acme to Gardeners"]
}

test "a rewording is refused if another tab changed the sender, but not if it removed a piece" {
  is_sender_changed = each(false, true)
  var register = logged_twice()
  register.merge(2, 1)
  (tab, other) = (open_with(register, "/mail/1"), open_tab("/mail/1"))
  for button in ["Correct", "Change the wording"] { tab.click(button) }
  if is_sender_changed {
    for button in ["Correct", "Change the wording"] { other.click(button) }
    other.type("Sender, as printed", "Zed")
    other.click("Save")
  } else {
    for button in ["Remove the piece for Delia Ellsworth", "Remove it"] { other.click(button) }
  }

  tab.type("What it is", "Postcard")
  tab.click("Save")
  (title, sender) = if is_sender_changed { ("Catalog", "Zed") } else { ("Postcard", "Acme") }
  expect other.texts(css("main > header hgroup > *")) == [title, "From {sender} to Gardeners"]
}

test "a piece is only removed once that's confirmed, and an empty mailing goes with it" {
  tab = open_with(logged_twice(), "/mail/2")
  tab.click("Remove the piece for Marlon Pettibone")
  tab.click("Cancel")
  expect tab.count(css(".envelope")) == 1
  tab.click("Remove the piece for Marlon Pettibone")
  tab.click("Remove it")
  expect tab.address() == "/mail" and tab.texts(css(".row-link")) == ["Catalog"]
}

test "a piece that another tab has removed meanwhile doesn't take a second with it" {
  var register = logged_twice()
  register.merge(2, 1)
  tabs = [open_with(register, "/mail/1"), open_tab("/mail/1")]
  for tab in tabs { tab.click("Remove the piece for Delia Ellsworth") }
  for tab in tabs { tab.click("Remove it") }
  for tab in tabs { expect tab.texts(css("address b")) == ["Marlon Pettibone"] }
}

test "a correction touches just the mailing and the piece that were chosen" {
  var register = logged_twice()
  log(edit register, "Acme", "Postcard", piece(0, "2026-11-20"))
  tab = open_with(register, "/mail/2")
  tab.click("Correct")
  tab.click("Change the wording")
  tab.type("What it is", "Flyer")
  tab.click("Save")
  tab.visit("/mail")
  expect tab.texts(css(".row-link")) == ["Postcard", "Flyer", "Catalog"]

  tab.visit("/mail/2")
  tab.click("Correct")
  tab.click("Merge into another mailing")
  tab.type("It's the same mailing as", "Catalog, from Acme, Oct 20, 2026")
  tab.click("Merge")
  tab.click("Split off the piece for Delia Ellsworth")
  tab.click("Split it off")
  for (id, name) in [(1, "Marlon Pettibone"), (3, "Adele Abernack"), (4, "Delia Ellsworth")] {
    tab.visit("/mail/{id}")
    expect tab.texts(css("address b")) == [name]
  }
}

test "two tabs that merge the same mailings in opposite ways lose no piece" {
  tabs = [open_with(logged_twice(), "/mail/1"), open_tab("/mail/2")]
  for at, other in ["Fall catalog, from Acme, Oct 22, 2026", "Catalog, from Acme, Oct 20, 2026"] {
    tabs[at].click("Correct")
    tabs[at].click("Merge into another mailing")
    tabs[at].type("It's the same mailing as", other)
  }

  for tab in tabs { tab.click("Merge") }
  expect tabs[1].has_text(css("form"), "Choose the mailing to merge this one into.")
  for tab in tabs {
    expect tab.texts(css("address b")) == ["Marlon Pettibone", "Delia Ellsworth"]
  }
}
