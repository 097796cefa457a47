import test_tabs { BrowserTab, css, open_tab }
import ../rules/helpers { agreement, piece }
import ../rules/registers { autumn, log, rented, today, usual_start }
import ./fixture { amend, cards, counts, give, log_piece, open_form, open_with, reword, switch_to }

with test_tabs

test "what a follow-up can't have is refused with a message, and nothing is saved" {
  tab = open_with(usual_start(), "/")
  saved = tab.stored(:unsent, "register")
  bad_amount = "Enter an amount in whole cents, from $0.01 to $1,000,000.00."
  open_form(tab, 1)
  expect tab.value("Date") == "2027-03-01"
  for (step, amount, date, message) in [
    ("Billed", "0", "2027-03-01", bad_amount),
    ("Billed", "12.345", "2027-03-01", bad_amount),
    ("Billed", "", "2027-03-01", bad_amount),
    ("Billed", "250", "2027-03-02", "A follow-up can't be dated later than today."),
    ("Written to", "", "", "Enter the follow-up's date."),
    ("Closed", "", "2027-03-01", "Enter a note to say why it's closed."),
  ] {
    tab.type("Step", step)
    if step == "Billed" { tab.type("Amount, in dollars", amount) }
    tab.type("Date", date)
    tab.type("Note", "  ")
    tab.click("Save")
    expect tab.texts(css("form [role=alert]")) == [message]
    expect tab.stored(:unsent, "register") == saved
  }
}

test "a billed use stays settled through another piece, a new description and a reload" {
  tab = open_with(usual_start(), "/")
  give(tab, 1, "Billed", amount: "250")
  expect counts(tab) == [0, 0, 1]
  log_piece(tab, "Delia Ellsworth", "2026-12-03", title: "Letter")
  reword(tab, 2, "Winter letter")
  tab.reload()
  expect counts(tab) == [0, 0, 1]
  switch_to(tab, :settled)
  expect tab.texts(css(".latest")) == ["Billed $250.00 on Mar 1, 2027"]
  tab.visit("/rentals/1")
  expect tab.texts(css(".terms dd"))[2] == "2 of 1" and tab.texts(css(".stamp")) == ["In breach"]
}

test "a finding that's written to is waiting for 30 days" {
  (date, expected) = each(("2027-01-30", [0, 1, 0]), ("2027-01-29", [1, 0, 0]))
  tab = open_with(usual_start(), "/")
  give(tab, 1, "Written to", date: date)
  expect counts(tab) == expected and tab.is_visible("No reply") == (date == "2027-01-29")
}

fn steps_offered(tab: BrowserTab, card: Int) -> List<Text> {
  open_form(tab, card)
  steps = tab.texts(css("dialog option"))
  tab.click("Cancel")
  steps
}

test "a finding only offers its own steps, and what follows it starts open" {
  var register = rented([autumn, autumn])
  log(edit register, "Acme", "Card", piece(0, "2026-10-19"))
  tab = open_with(register, "/")
  expect tab.texts(css(".finding .stamp")) == ["Undecided", "Unconfirmed", "Unconfirmed"]
  expect steps_offered(tab, 1) == ["Closed"]
  for card in [2, 3] { expect steps_offered(tab, card) == ["Written to", "Closed"] }
  for _ in 0..3 { give(tab, 1, "Closed", note: "Can't tell") }
  expect counts(tab) == [0, 0, 3]
  log_piece(tab, "Marlon Pettibone", "2026-10-20")
  expect counts(tab) == [1, 0, 0] and cards(tab) == ["Never arrived: Bolt (R-002)"]
}

test "closing one of two findings for the same date leaves the other open" {
  twice = agreement("2026-10-01", "2026-12-31", ["2026-10-15", "2026-10-15"])
  tab = open_with(rented([twice]), "/")
  give(tab, each(1, 2), "Closed", note: "Called off")
  expect counts(tab) == [1, 0, 1]
  give(tab, 1, "Written to")
  expect counts(tab) == [0, 1, 1]
}

test "saving is refused just if another tab has changed the finding or its follow-ups" {
  set_time_limit(120s)
  (tab, other) = (open_with(usual_start(), "/"), open_tab("/"))
  open_form(tab, 1)
  tab.type("Step", "Billed")
  tab.type("Amount, in dollars", "250")
  change = each("term", "renter", "follow-up", "description", "piece", "other mail")
  match change {
    "term" => amend(other, "Last day to mail", "2026-11-01")
    "renter" => amend(other, "Renter", "Bolt")
    "follow-up" => give(other, 1, "Written to")
    "description" => reword(other, 2, "Winter letter")
    "piece" => log_piece(other, "Delia Ellsworth", "2026-11-29", title: "Letter")
    else => log_piece(other, "Delia Ellsworth", "2026-12-28", title: "Flyer")
  }

  saved = other.stored(:unsent, "register")
  tab.click("Save")
  if change is "piece" | "other mail" {
    switch_to(other, :settled)
    expect other.has_text(css(".finding"), "Mailed “Letter”.")
  } else {
    expect tab.has_text(css("form"), "changed in another tab, so nothing was saved.")
    expect tab.value("Amount, in dollars") == "250" and tab.stored(:unsent, "register") == saved
  }
}
