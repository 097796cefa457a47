import test_tabs { BrowserTab, css, open_tab }
import ./rules/helpers { piece }
import ./rules/records { Renter }
import ./rules/register { Register }
import ./rules/registers { follow_up, log, three_rentals, with_anglers }
import ./screens/fixture { enter_rental, open_with, saved_text, shown_choices }

with test_tabs

const addresses: List<Text> = [
  "/", "/mail", "/mail/1", "/log", "/rentals", "/rentals/1", "/lists", "/renters", "/mailboxes",
  "/backup",
]

test "every screen fits a phone, even with long names" {
  set_time_limit(120s)
  long_name = "Consolidated".repeat(5)
  var register = three_rentals()
  register.save_renter(Renter { name: long_name }, id: 0)
  log(edit register, long_name, long_name, piece(2, "2027-02-18"))
  follow_up(edit register, 0, :written_to, date: "2027-01-01", note: long_name)
  tab = open_with(register, "/")
  tab.resize(360, 740)
  too_wide = addresses.filter(address => {
    tab.visit(address)
    tab.overflows_horizontally(css("html"))
  })

  expect too_wide == []
}

test "every screen can be drawn with nothing in the register" {
  tab = open_with(Register(), "/")
  for address in addresses {
    tab.visit(address)
    expect tab.count(css("h1")) == 1
  }
}

test "an unknown address leads back to the findings" {
  tab = open_tab("/nowhere")
  tab.click("Go to the findings")
  expect tab.texts(css("h1")) == ["Findings"]
}

// A form that edits a record, with the buttons that open it, a field, and two things to type there.
data Edit { address: Text, buttons: List<Text>, field: Text, values: (Text, Text) }

fn Edit.open(self, tab: BrowserTab) {
  tab.visit(@address)
  for button in @buttons { tab.click(button) }
}

const edits: List<Edit> = [
  Edit { address: "/lists", buttons: ["Edit Gardeners"], field: "Owner", values: ("Ann", "Bo") },
  Edit {
    address: "/renters",
    buttons: ["Edit Bolt"],
    field: "Contact, if you have one",
    values: ("Ann", "Bo"),
  },
  Edit {
    address: "/mailboxes",
    buttons: ["Edit 2 Elm St"],
    field: "Who collects the mail",
    values: ("Ann", "Bo"),
  },
  Edit {
    address: "/rentals/2",
    buttons: ["Amend"],
    field: "Last day to mail",
    values: ("2027-05-01", "2027-05-02"),
  },
  Edit {
    address: "/mail/1",
    buttons: ["Correct", "Change the wording"],
    field: "What it is",
    values: ("Card", "Letter"),
  },
]

test "of two open forms, the second to save is refused just if they're for the same record" {
  set_time_limit(180s)
  (first, second) = (edits[each(0..edits.size)], edits[each(0..edits.size)])
  var register = three_rentals()
  log(edit register, "Acme", "Catalog", piece(2, "2026-10-20"))
  (tab, other) = (open_with(register, "/"), open_tab("/"))
  first.open(tab)
  second.open(other)
  tab.type(first.field, first.values.0)
  other.type(second.field, second.values.1)
  tab.click("Save")
  other.click("Save")
  if first == second {
    expect other.has_text(css("form"), "changed in another tab")
    expect other.value(second.field) == second.values.1
  } else {
    second.open(other)
    expect other.value(second.field) == second.values.1
  }

  first.open(tab)
  expect tab.value(first.field) == first.values.0
}

// A select, with the buttons that open its form, and two of its options.
data Pick { address: Text, buttons: List<Text>, field: Text, lost: Text, kept: Text }

const picks: List<Pick> = [
  Pick {
    address: "/rentals",
    buttons: ["Record a rental"],
    field: "List",
    lost: "Anglers",
    kept: "Gardeners",
  },
  Pick {
    address: "/rentals",
    buttons: ["Record a rental"],
    field: "Renter",
    lost: "Dunn",
    kept: "Cobb",
  },
  Pick { address: "/rentals/1", buttons: ["Amend"], field: "Renter", lost: "Dunn", kept: "Cobb" },
  Pick {
    address: "/mail/1",
    buttons: ["Correct", "Merge into another mailing"],
    field: "It's the same mailing as",
    lost: "Flyer, from Acme, Oct 20, 2026",
    kept: "Letter, from Acme, Oct 20, 2026",
  },
]

test "every select keeps its choice while that's there, and is then at its prompt for good" {
  set_time_limit(120s)
  (pick, is_lost) = (picks[each(0..picks.size)], each(false, true))
  var fewer = three_rentals()
  more = with_three_mailings()
  for title in ["Card", "Letter"] { log(edit fewer, "Acme", title, piece(2, "2026-10-20")) }
  tab = open_with(more, pick.address)
  for button in pick.buttons { tab.click(button) }
  tab.type(pick.field, if is_lost { pick.lost } else { pick.kept })
  for register in [fewer, more] {
    tab.store(:unsent, "register", saved_text(register))
    expect shown_choices(tab).size == tab.count(css("dialog select"))
    expect if is_lost { tab.value(pick.field) == "" } else { shown_choices(tab).has(pick.kept) }
  }
}

fn with_three_mailings() -> Register {
  var register = with_anglers()
  for title in ["Card", "Letter", "Flyer"] {
    log(edit register, "Acme", title, piece(2, "2026-10-20"))
  }

  register
}

// Fills in the pick's form, so that it would be accepted.
fn Pick.fill_in(self, tab: BrowserTab) {
  if @address == "/rentals" {
    enter_rental(tab, renter: "Acme")
  } else {
    for button in @buttons { tab.click(button) }
  }

  tab.type(@field, @kept)
}

test "a form is refused just if another record has taken its choice's place, heard or not" {
  set_time_limit(120s)
  (pick, is_heard, is_replaced) = (picks[each(0..picks.size)], each(true, false), each(true, false))
  var register = with_three_mailings()
  tab = open_with(register, pick.address)
  pick.fill_in(tab)
  register.save_renter(Renter { name: "Abel" })
  register.save_renter(Renter { name: "Cobb", contact: "Cy" }, id: 2)
  log(edit register, "Acme", "Letter", piece(1, "2026-10-18"))
  name = pick.kept.cut(',').0
  saved = saved_text(register).replace(name, if is_replaced { "Other" } else { name })
  tab.store(:unsent, "register", saved, is_heard: is_heard)
  tab.click(css("dialog .primary"))
  expect (tab.stored(:unsent, "register") == saved) == is_replaced
  if is_replaced {
    expect tab.value(pick.field) == "" and tab.count(css("form [role=alert]")) == 1
  }
}

test "a merge is refused if either mailing is now another, even one with the same wording" {
  (id, is_heard) = (each(1, 2), each(true, false))
  tab = open_with(with_three_mailings(), "/mail/1")
  picks[3].fill_in(tab)
  var register = with_anglers()
  for at, title in ["Card", "Letter"] {
    log(
      edit register,
      "Acme",
      title,
      piece(2, if at + 1 == id { "2026-12-01" } else { "2026-10-20" }),
    )
  }

  tab.store(:unsent, "register", saved_text(register), is_heard: is_heard)
  tab.click("Merge")
  expect tab.stored(:unsent, "register") == saved_text(register)
  expect tab.count(css("form [role=alert]")) == 1
}

test "clicking and typing at random never breaks the page" {
  set_time_limit(120s)
  open_tab(each("/", "/log", "/mail/8", "/rentals/3")).run_random_steps(50)
}
