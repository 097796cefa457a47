import test_tabs { BrowserTab, css, open_tab }
import ./rules/helpers { piece }
import ./rules/records { Renter }
import ./rules/register { Register }
import ./rules/registers { follow_up, log, three_rentals }
import ./screens/fixture { open_with }

with test_tabs

const addresses: List<Text> = [
  "/", "/mail", "/mail/1", "/log", "/rentals", "/rentals/1", "/lists", "/renters", "/mailboxes",
  "/backup",
]

test "every screen fits a phone, even with long names" {
  set_time_limit(120s)
  long_name = "Consolidated".repeat(5)
  var register = three_rentals()
  register.save_renter(Renter { name: long_name }, id: 0)
  log(edit register, long_name, long_name, piece(2, "2027-02-18"))
  follow_up(edit register, 0, :written_to, date: "2027-01-01", note: long_name)
  tab = open_with(register, "/")
  tab.resize(360, 740)
  too_wide = addresses.filter(address => {
    tab.visit(address)
    tab.overflows_horizontally(css("html"))
  })

  expect too_wide == []
}

test "every screen can be drawn with nothing in the register" {
  tab = open_with(Register(), "/")
  for address in addresses {
    tab.visit(address)
    expect tab.count(css("h1")) == 1
  }
}

test "an unknown address leads back to the findings" {
  tab = open_tab("/nowhere")
  tab.click("Go to the findings")
  expect tab.texts(css("h1")) == ["Findings"]
}

// A form that edits a record, with the buttons that open it, a field, and two things to type there.
data Edit { address: Text, buttons: List<Text>, field: Text, values: (Text, Text) }

fn Edit.open(self, tab: BrowserTab) {
  tab.visit(@address)
  for button in @buttons { tab.click(button) }
}

const edits: List<Edit> = [
  Edit { address: "/lists", buttons: ["Edit Gardeners"], field: "Owner", values: ("Ann", "Bo") },
  Edit {
    address: "/renters",
    buttons: ["Edit Bolt"],
    field: "Contact, if you have one",
    values: ("Ann", "Bo"),
  },
  Edit {
    address: "/mailboxes",
    buttons: ["Edit 2 Elm St"],
    field: "Who collects the mail",
    values: ("Ann", "Bo"),
  },
  Edit {
    address: "/rentals/2",
    buttons: ["Amend"],
    field: "Last day to mail",
    values: ("2027-05-01", "2027-05-02"),
  },
  Edit {
    address: "/mail/1",
    buttons: ["Correct", "Change the wording"],
    field: "What it is",
    values: ("Card", "Letter"),
  },
]

test "of two open forms, the second to save is refused just if they're for the same record" {
  set_time_limit(180s)
  (first, second) = (edits[each(0..edits.size)], edits[each(0..edits.size)])
  var register = three_rentals()
  log(edit register, "Acme", "Catalog", piece(2, "2026-10-20"))
  (tab, other) = (open_with(register, "/"), open_tab("/"))
  first.open(tab)
  second.open(other)
  tab.type(first.field, first.values.0)
  other.type(second.field, second.values.1)
  tab.click("Save")
  other.click("Save")
  if first == second {
    expect other.has_text(css("form"), "changed in another tab")
    expect other.value(second.field) == second.values.1
  } else {
    second.open(other)
    expect other.value(second.field) == second.values.1
  }

  first.open(tab)
  expect tab.value(first.field) == first.values.0
}

test "a tab with a form open survives another tab's erasing the register" {
  (address, button) =
    each(("/rentals/2", "Amend"), ("/renters", "Edit Bolt"), ("/mailboxes", "Edit 2 Elm St"))
  tab = open_with(three_rentals(), address)
  tab.click(button)
  other = open_tab("/backup")
  other.click("Start empty")
  other.click("Erase and go on")
  if address == "/rentals/2" {
    expect tab.is_visible("There's no such rental")
  } else {
    tab.click("Save")
    expect tab.has_text(css("form"), "That's no longer in the register.")
  }
}

test "clicking and typing at random never breaks the page" {
  set_time_limit(120s)
  open_tab(each("/", "/log", "/mail/8", "/rentals/3")).run_random_steps(50)
}
