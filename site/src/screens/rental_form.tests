import test_tabs { BrowserTab, css, open_tab, wait }
import ../rules/helpers { day, piece }
import ../rules/records { Agreement }
import ../rules/register { Register }
import ../rules/registers { autumn, log, rented, three_rentals, with_anglers }
import ./fixture { amend, enter_rental, log_piece, open_with, saved_text }

with test_tabs

test "a new rental has the terms that were entered, and three decoys" {
  tab = open_with(three_rentals(), "/rentals")
  enter_rental(tab)
  for _ in 0..2 { tab.click("Add a mailing") }
  tab.type("Mail date 2", "2027-05-01")
  tab.type("Mail date 3", "2027-03-15")
  tab.click("Remove mail date 2")
  tab.click("Plant the decoys")
  expect tab.address() == "/rentals/4" and tab.texts(css("h1")) == ["Cobb"]
  expect tab.texts(css(".terms dd")) == ["Mar 1, 2027", "May 30, 2027", "0 of 2"]
  expect tab.texts(css(".account .date")) == ["Mar 15, 2027", "Apr 15, 2027"]
  expect tab.texts(css("address b")) == ["Delia Ellsworth", "Gilda Larkspur", "Wallace Brandvold"]
}

test "a new rental is of the list that was chosen, and to the renter that was" {
  tab = open_with(with_anglers(), "/rentals")
  enter_rental(tab, renter: "Dunn", list: "Anglers")
  tab.click("Plant the decoys")
  expect tab.texts(css("main > header hgroup > *")) == ["Dunn", "Rental R-005 of Anglers"]
  expect tab.texts(css(".labels small"))
    == ["Also in R-004", "Only in this copy", "Only in this copy"]
}

test "each mistake is explained, and the form keeps what was entered" {
  tab = open_with(three_rentals(), "/rentals")
  tab.click("Record a rental")
  tab.click("Plant the decoys")
  expect tab.is_visible("Choose the list and the renter.")
  tab.click("Cancel")
  enter_rental(tab)
  for (field, date, refusal) in [
    ("Mail date 1", "", Refusal.no_mail_date),
    ("Mail date 1", "2027-06-01", Refusal.mail_date_outside_term),
    ("Last day to mail", "2027-02-01", Refusal.ends_before_start),
    ("Handed over on", "2027-03-02", Refusal.starts_in_future),
    ("Handed over on", "", Refusal.no_term),
  ] {
    tab.type(field, date)
    tab.click("Plant the decoys")
    expect tab.texts(css("form [role=alert]")) == [refusal.message]
  }

  expect tab.count(css("tbody tr")) == 3
}

test "two tabs that record a rental at once get different decoys" {
  first = open_with(three_rentals(), "/rentals")
  second = open_tab("/rentals")
  for tab in [first, second] { enter_rental(tab) }
  for tab in [first, second] { tab.click("Plant the decoys") }
  expect first.address() == "/rentals/4" and second.address() == "/rentals/5"
  expect first.texts(css("address b")).count(name => second.texts(css("address b")).has(name)) <= 1
}

test "a longer term clears a late use, and canceling makes it extra" {
  var register = three_rentals()
  log(edit register, "Acme", "Catalog", piece(2, "2027-02-18"))
  tab = open_with(register, "/rentals/1")
  decoys = tab.texts(css("address b"))
  expect tab.texts(css(".account .tag")) == ["Late use"]

  tab.click("Amend")
  expect tab.is_disabled("List")
  tab.type("Last day to mail", "2027-02-28")
  tab.click("Save")
  expect tab.texts(css(".account .tag")) == ["Allowed"]

  tab.click("Amend")
  tab.click("Remove mail date 1")
  tab.click("Save")
  expect tab.texts(css(".account .tag")) == ["Extra use"] and tab.texts(css("address b")) == decoys
}

test "amending one rental leaves the others, and their mail, as they were" {
  var register = three_rentals()
  log(edit register, "Acme", "Catalog", piece(2, "2026-10-20"))
  log(edit register, "Bolt", "Flyer", piece(4, "2027-01-20"))
  log(edit register, "Cobb", "Letter", piece(5, "2027-02-25"))
  tab = open_with(register, "/rentals/2")
  tab.click("Amend")
  tab.type("Renter", "Cobb")
  tab.click("Save")
  for (number, source) in [(1, "Acme (R-001)"), (2, "Cobb (R-002)"), (3, "Cobb (R-003)")] {
    tab.visit("/mail/{number}")
    expect tab.texts(css(".verdict h2")) == ["Traced to {source}"]
  }
}

fn verdict_after_new_rental(register: Register, handed_over: Str) -> List<Text> {
  tab = open_with(register, "/rentals")
  enter_rental(tab)
  tab.type("Handed over on", handed_over)
  tab.click("Plant the decoys")
  expect tab.texts(css("h1")) == ["Cobb"]
  tab.visit("/mail/1")
  tab.texts(css(".verdict :is(h2, .stamp)"))
}

test "a late use that came this morning still stands after the list is rented again" {
  var register = rented([autumn])
  log(edit register, "Acme", "Card", piece(0, "2027-03-01"))
  expect verdict_after_new_rental(register, "2027-03-01") == ["Traced to Acme (R-001)", "Late use"]
}

test "a backdated rental isn't blamed for mail that came before its decoys were chosen" {
  var register = rented([autumn, autumn])
  for decoy in [1, 3] {
    log(edit register, "Zed", "Card", piece(decoy, "2027-02-25"))
  }

  expect verdict_after_new_rental(register, "2027-02-20")
    == ["No recorded rental explains it", "Unexplained"]
}

test "a form that was left open doesn't take away a mailing that another tab has agreed" {
  (tab, other) = (open_with(three_rentals(), "/rentals/2"), open_tab("/rentals/2"))
  for each in [tab, other] { each.click("Amend") }
  other.click("Add a mailing")
  other.type("Mail date 3", "2027-04-20")
  other.click("Save")
  tab.type("Last day to mail", "2027-05-30")
  tab.click("Save")
  expect other.texts(css(".terms dd"))[2] == "0 of 3"
}

// Acme's R-001 and Bolt's R-002 both explain the card. Only R-001 has decoy 1.
fn with_shared_card() -> Register {
  var register = rented([autumn, autumn])
  log(edit register, "Acme", "Card", piece(0, "2026-10-10"))
  register
}

// Returns each mailing in the question, with its verdict now and afterwards.
fn listed(tab: BrowserTab) -> List<Text> {
  tab.texts(css(".shifts :is(b, dd)")).chunks(3).map(parts => parts.join(" | "))
}

fn handover(tab: BrowserTab) -> Text { tab.texts(css(".terms dd"))[0] }

const card_to_bolt = "Card | Acme (R-001) or Bolt (R-002) | Bolt (R-002)"
const letter_to_nobody = "Letter | Acme (R-001) | Unexplained"

test "a handover that moves past a piece, either way, is only saved once that's agreed" {
  (tab, other) = (open_with(with_shared_card(), "/rentals/1"), open_tab("/mail/1"))
  amend(tab, "Handed over on", "2026-10-12")
  expect listed(tab) == [card_to_bolt] and tab.is_visible("From Acme, first arrived Oct 10, 2026")
  if each(false, true) { tab.click("Go back") } else { tab.press("escape") }
  expect listed(tab) == [] and tab.value("Handed over on") == "2026-10-12"
  expect other.texts(css(".verdict h2")) == ["2 rentals could explain it"]

  tab.click("Save")
  tab.click("Amend it anyway")
  expect handover(tab) == "Oct 12, 2026" and tab.count(css("dialog")) == 0
  expect other.texts(css(".verdict h2")) == ["Traced to Bolt (R-002)"]

  amend(tab, "Handed over on", "2026-10-01")
  expect listed(tab) == ["Card | Bolt (R-002) | Acme (R-001) or Bolt (R-002)"]
  tab.click("Amend it anyway")
  amend(tab, "Handed over on", "2026-10-10")
  amend(tab, "Last day to mail", "2026-12-30")
  expect tab.texts(css(".terms dd"))[..2] == ["Oct 10, 2026", "Dec 30, 2026"]
}

test "mail that another tab logs while the question is open has to be agreed to as well" {
  (tab, other) = (open_with(with_shared_card(), "/rentals/1"), open_tab("/log"))
  amend(tab, "Handed over on", "2026-10-12")
  log_piece(other, "Marlon Pettibone", "2026-10-11", title: "Letter")
  expect listed(tab) == [card_to_bolt]
  tab.click("Amend it anyway")
  expect listed(tab) == [card_to_bolt, letter_to_nobody]
  expect other.texts(css(".verdict h2")) == ["Traced to Acme (R-001)"]
  tab.click("Amend it anyway")
  expect other.texts(css(".verdict h2")) == ["No recorded rental explains it"]
}

test "new mail is asked about, with the focus on going back, even if this tab hadn't heard of it" {
  var register = with_shared_card()
  tab = open_with(register, "/rentals/1")
  amend(tab, "Handed over on", "2026-10-12")
  log(edit register, "Acme", "Letter", piece(1, "2026-10-11"))
  saved = saved_text(register)
  tab.store(:unsent, "register", saved, is_heard: each(true, false))
  tab.click("Amend it anyway")
  expect listed(tab) == [card_to_bolt, letter_to_nobody] and tab.is_focused("Go back")
  expect tab.is_visible(
    "Another tab has changed what this would do, so it wasn't saved. Look again."
  )
  expect tab.stored(:unsent, "register") == saved
}

test "the question has just the mailings whose candidates change, and the renter that was typed" {
  var register = rented([Agreement { ..autumn, starts: day("2026-10-12") }, autumn])
  log(edit register, "Acme", "Card", piece(0, "2026-10-10"))
  log(edit register, "Acme", "On the day", piece(1, "2026-10-12"))
  log(edit register, "Acme", "Slow", piece(1, "2026-10-20", postmark: "2026-10-11"))
  log(edit register, "Bolt", "Bolt's own", piece(3, "2026-10-05"))
  tab = open_with(register, "/rentals/1")
  tab.click("Amend")
  tab.type("Renter", "Cobb")
  tab.type("Handed over on", "2026-10-01")
  tab.click("Save")
  expect listed(tab)
    == ["Card | Bolt (R-002) | Cobb (R-001) or Bolt (R-002)", "Slow | Unexplained | Cobb (R-001)"]
}

test "a yes isn't taken for a verdict that has changed, or for a rental that another tab amended" {
  number = each(1, 2)
  (tab, other) = (open_with(with_shared_card(), "/rentals/1"), open_tab("/rentals/{number}"))
  amend(tab, "Handed over on", "2026-10-12")
  amend(other, "Handed over on", "2026-10-11", number: number)
  other.click("Amend it anyway")
  tab.click("Amend it anyway")
  if number == 1 {
    expect listed(tab) == [] and tab.has_text(css("form"), "changed in another tab")
  } else {
    expect listed(tab) == ["Card | Acme (R-001) | Unexplained"] and handover(tab) == "Oct 1, 2026"
  }
}

// Once the list scrolls and has its warning, the next one's button is in the very same place.
test "a double click doesn't agree to a list that its first half brought up" {
  set_time_limit(120s)
  var register = with_shared_card()
  for n in 0..12 {
    log(edit register, "Acme", "Flyer {n}", piece(1, "2026-10-11"))
  }

  tab = open_with(register, "/rentals/1")
  amend(tab, "Handed over on", "2026-10-12")
  for title in ["Letter", "Catalog"] {
    log(edit register, "Acme", title, piece(1, "2026-10-11"))
    tab.store(:unsent, "register", saved_text(register))
    wait(1s)
    tab.double_click("Amend it anyway")
    expect listed(tab).size == register.mailings.size and handover(tab) == "Oct 1, 2026"
  }
}
