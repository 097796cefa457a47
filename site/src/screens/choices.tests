// What becomes of a form's choice when another tab changes the record that was chosen.
import test_tabs { BrowserTab, css, open_tab }
import ../rules/helpers { piece }
import ../rules/records { Renter }
import ../rules/register { Register }
import ../rules/registers {
  autumn, log, logged_twice, rented, three_rentals, usual_start, with_anglers,
}
import ./fixture {
  enter_rental, open_with, restore_backup, reword, rows, saved_decoys, saved_text, shown_choices,
  take_backup,
}

with test_tabs

const same_as = "It's the same mailing as"

// A select, with the buttons that open its form, and two of its options.
data Pick { address: Text, buttons: List<Text>, field: Text, lost: Text, kept: Text }

const picks: List<Pick> = [
  Pick {
    address: "/rentals",
    buttons: ["Record a rental"],
    field: "List",
    lost: "Anglers",
    kept: "Gardeners",
  },
  Pick {
    address: "/rentals",
    buttons: ["Record a rental"],
    field: "Renter",
    lost: "Dunn",
    kept: "Cobb",
  },
  Pick { address: "/rentals/1", buttons: ["Amend"], field: "Renter", lost: "Dunn", kept: "Cobb" },
  Pick {
    address: "/mail/1",
    buttons: ["Correct", "Merge into another mailing"],
    field: same_as,
    lost: "Flyer, from Acme, Oct 20, 2026",
    kept: "Letter, from Acme, Oct 20, 2026",
  },
]

fn with_three_mailings() -> Register {
  var register = with_anglers()
  for title in ["Card", "Letter", "Flyer"] {
    log(edit register, "Acme", title, piece(2, "2026-10-20"))
  }

  register
}

test "every select keeps its choice while that's there, and is then at its prompt for good" {
  set_time_limit(120s)
  (pick, is_lost) = (picks[each(0..picks.size)], each(false, true))
  var fewer = three_rentals()
  more = with_three_mailings()
  for title in ["Card", "Letter"] { log(edit fewer, "Acme", title, piece(2, "2026-10-20")) }
  tab = open_with(more, pick.address)
  for button in pick.buttons { tab.click(button) }
  tab.type(pick.field, if is_lost { pick.lost } else { pick.kept })
  for register in [fewer, more] {
    tab.store(:unsent, "register", saved_text(register))
    expect shown_choices(tab).size == tab.count(css("dialog select"))
    expect if is_lost { tab.value(pick.field) == "" } else { shown_choices(tab).has(pick.kept) }
  }
}

// Fills in the pick's form, so that it would be accepted.
fn Pick.fill_in(self, tab: BrowserTab) {
  if @address == "/rentals" {
    enter_rental(tab, renter: "Acme")
  } else {
    for button in @buttons { tab.click(button) }
  }

  tab.type(@field, @kept)
}

test "a form is refused just if another record has taken its choice's place, heard or not" {
  set_time_limit(120s)
  (pick, is_heard, is_replaced) = (picks[each(0..picks.size)], each(true, false), each(true, false))
  var register = with_three_mailings()
  tab = open_with(register, pick.address)
  pick.fill_in(tab)
  register.save_renter(Renter { name: "Abel" })
  register.save_renter(Renter { name: "Cobb", contact: "Cy" }, id: 2)
  log(edit register, "Acme", "Letter", piece(1, "2026-10-18"))
  name = pick.kept.cut(',').0
  saved = saved_text(register).replace(name, if is_replaced { "Other" } else { name })
  tab.store(:unsent, "register", saved, is_heard: is_heard)
  tab.click(css("dialog .primary"))
  expect (tab.stored(:unsent, "register") == saved) == is_replaced
  if is_replaced {
    expect tab.value(pick.field) == "" and tab.count(css("form [role=alert]")) == 1
  }
}

test "a merge is refused if either mailing is now another, even one with the same wording" {
  (id, is_heard) = (each(1, 2), each(true, false))
  tab = open_with(with_three_mailings(), "/mail/1")
  picks[3].fill_in(tab)
  var register = with_anglers()
  for at, title in ["Card", "Letter"] {
    log(
      edit register,
      "Acme",
      title,
      piece(2, if at + 1 == id { "2026-12-01" } else { "2026-10-20" }),
    )
  }

  tab.store(:unsent, "register", saved_text(register), is_heard: is_heard)
  tab.click("Merge")
  expect tab.stored(:unsent, "register") == saved_text(register)
  expect tab.count(css("form [role=alert]")) == 1
}

fn restore_in_another_tab(was: Str, now: Str) {
  other = open_tab("/")
  restore_backup(other, take_backup(other).replace(was, now))
}

test "a new rental's choice returns to its prompt if a restore puts another in its place" {
  (was, now, choices) = each<(Text, Text, List<Text>)>(
    ("Cobb", "Dunn", ["Gardeners", "Choose…"]),
    ("Gardeners", "Anglers", ["Choose…", "Cobb"]),
  )
  tab = open_with(rented([autumn]), "/rentals")
  enter_rental(tab)
  restore_in_another_tab(was, now)
  expect shown_choices(tab) == choices
  tab.click("Plant the decoys")
  expect tab.is_visible("Choose the list and the renter.") and saved_decoys(tab).size == 1

  tab.type(if was == "Cobb" { "Renter" } else { "List" }, now)
  tab.click("Plant the decoys")
  expect tab.address() == "/rentals/2" and tab.has_text(css("main > header"), now)
}

test "a merge's choice returns to its prompt if a restore has another mailing under its number" {
  tab = open_with(usual_start(), "/mail/1")
  for button in ["Correct", "Merge into another mailing"] { tab.click(button) }
  tab.type(same_as, "Letter, from Acme, Dec 1, 2026")
  restore_in_another_tab("Letter", "Coupon")
  expect shown_choices(tab) == ["Choose…"]
  tab.click("Merge")
  expect tab.is_visible("Choose the mailing to merge this one into.") and tab.address() == "/mail/1"
}

// Opens the first of three mailings' merge form, and chooses the second.
fn choose_second_of_three() -> BrowserTab {
  var register = logged_twice()
  log(edit register, "Acme", "Postcard", piece(0, "2026-11-20"))
  tab = open_with(register, "/mail/1")
  for button in ["Correct", "Merge into another mailing"] { tab.click(button) }
  tab.type(same_as, "Fall catalog, from Acme, Oct 22, 2026")
  tab
}

test "the merge form returns to its prompt if another tab removes the mailing that was chosen" {
  (tab, other) = (choose_second_of_three(), open_tab("/mail/2"))
  for button in ["Remove the piece for Marlon Pettibone", "Remove it"] { other.click(button) }
  expect shown_choices(tab) == ["Choose…"]
  tab.click("Merge")
  expect tab.texts(css("form [role=alert]")) == ["Choose the mailing to merge this one into."]
}

test "a merge is refused if its choice has gone and this tab hadn't heard" {
  tab = choose_second_of_three()
  var register = logged_twice()
  register.merge(2, 1)
  tab.store(:unsent, "register", saved_text(register), is_heard: false)
  tab.click("Merge")
  expect tab.has_text(css("form"), "That's no longer in the register.")
  expect tab.stored(:unsent, "register") == saved_text(register)
}

test "a chosen renter stays chosen if another tab only changes the case of its name" {
  (name, is_kept) = each(("COBB", true), ("Cobb Bros", false))
  (tab, other) = (open_with(rented([autumn]), "/"), open_tab("/renters"))
  enter_rental(tab, renter: "Cobb")
  other.click("Edit Cobb")
  other.type("Name", name)
  other.click("Save")
  expect shown_choices(tab) == ["Gardeners", if is_kept { "COBB" } else { "Choose…" }]
  tab.click("Plant the decoys")
  if is_kept {
    expect tab.texts(css("main > header hgroup > *")) == ["COBB", "Rental R-002 of Gardeners"]
  } else {
    expect tab.texts(css("form [role=alert]")) == ["Choose the list and the renter."]
    expect saved_decoys(tab).size == 1
  }
}

test "a chosen mailing stays chosen if another tab only changes the case of its wording" {
  (title, is_kept) = each(("LETTER", true), ("Coupon", false))
  var register = rented([autumn])
  log(edit register, "Acme", "Card", piece(0, "2026-10-20"))
  log(edit register, "Acme", "Letter", piece(1, "2026-10-20"))
  (tab, other) = (open_with(register, "/mail/1"), open_tab("/"))
  for button in ["Correct", "Merge into another mailing"] { tab.click(button) }
  tab.type(same_as, "Letter, from Acme, Oct 20, 2026")
  reword(other, 2, title)
  expect shown_choices(tab) == [if is_kept { "LETTER, from Acme, Oct 20, 2026" } else { "Choose…" }]
  tab.click("Merge")
  other.visit("/mail")
  if is_kept {
    expect rows(other) == ["LETTER Acme | Gardeners | Oct 20, 2026 | 2 | Acme (R-001) | Allowed"]
  } else {
    expect tab.texts(css("form [role=alert]")) == ["Choose the mailing to merge this one into."]
    expect other.texts(css(".row-link")).sorted() == ["Card", "Coupon"]
  }
}
