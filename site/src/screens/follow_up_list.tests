import test_tabs { BrowserTab, css, open_tab }
import ../rules/helpers { piece }
import ../rules/registers { autumn, follow_up, log, rented, usual_start }
import ./fixture { amend, cards, counts, give, open_with, press_all }

with test_tabs

// Returns each follow-up that the page lists, with bars between its parts.
fn listed(tab: BrowserTab, address: Str) -> List<Text> {
  tab.visit(address)
  List.filled_by(tab.count(css(".follow-ups tbody tr")), row => {
    tab.texts(css(".follow-ups tbody tr:nth-child({row + 1}) td")).join(" | ")
  })
}

fn remove_at(tab: BrowserTab, address: Str, follow_up: Str) {
  tab.visit(address)
  for button in ["Remove {follow_up}", "Remove it"] { tab.click(button) }
}

test "the latest follow-up decides, by date and then by order of entry, until it's removed" {
  tab = open_with(usual_start(), "/")
  give(tab, 1, "Written to", date: "2027-01-29")
  give(tab, 1, "Closed", date: "2027-01-20", note: "Too soon")
  expect counts(tab) == [1, 0, 0] and tab.is_visible("No reply")
  give(tab, 1, "Closed", date: "2027-01-29", note: "They rang")
  expect counts(tab) == [0, 0, 1]
  expect listed(tab, "/mail/2") == [
    "Jan 29, 2027 | Closed | Extra use “Letter” · Acme (R-001) | They rang | ",
    "Jan 29, 2027 | Written to | Extra use “Letter” · Acme (R-001) |  | ",
    "Jan 20, 2027 | Closed | Extra use “Letter” · Acme (R-001) | Too soon | ",
  ]

  for button in ["Remove Closed, Jan 29, 2027", "Cancel"] { tab.click(button) }
  expect counts(tab) == [0, 0, 1]
  remove_at(tab, "/mail/2", "Closed, Jan 29, 2027")
  expect counts(tab) == [1, 0, 0] and tab.is_visible("No reply")
}

const gone_bill =
  "Mar 1, 2027 | Billed $250.00 | Extra use (no longer a finding) “Letter” · Acme (R-001) |  | "

test "a bill outlasts its mailing, and is to be checked until it's removed" {
  tab = open_with(usual_start(), "/")
  give(tab, 1, "Billed", amount: "250")
  tab.visit("/mail/2")
  for button in ["Correct", "Merge into another mailing"] { tab.click(button) }
  tab.type("It's the same mailing as", "Card, from Acme, Oct 19, 2026")
  tab.click("Merge")
  expect listed(tab, "/mail/1") == [] and listed(tab, "/mail/2") == [gone_bill]
  expect listed(tab, "/rentals/1") == [gone_bill] and tab.texts(css(".terms dd"))[2] == "1 of 1"
  expect counts(tab) == [1, 0, 0] and cards(tab) == ["Check the bill: Acme (R-001)"]
  expect tab.texts(css(".topics b")) == ["0", "0", "0", "1"]
  expect tab.texts(css(".finding p"))
    == ["Billed $250.00 for “Letter”, which is no longer an extra or late use of theirs."]

  give(tab, 1, "Closed", note: "Refunded")
  expect counts(tab) == [0, 0, 1]
  tab.visit("/mail/1")
  tab.click(css(".piece:nth-child(3) button:first-child"))
  tab.click("Split it off")
  expect counts(tab) == [1, 0, 1] and cards(tab) == ["Extra use: Acme (R-001)"]
  remove_at(tab, "/rentals/1", "Billed $250.00, Mar 1, 2027")
  expect counts(tab) == [1, 0, 0]
  expect listed(tab, "/rentals/1") == [
    "Mar 1, 2027 | Closed | Check the bill (no longer a finding) “Letter” · Acme (R-001) | Refunded | ",
  ]
}

test "a bill stays with the renter who was billed, and with the label that it was for" {
  tab = open_with(usual_start(), "/")
  give(tab, 1, "Billed", amount: "250")
  amend(tab, "Renter", "Bolt")
  expect counts(tab) == [3, 0, 0]
  expect cards(tab)
    == ["Check the bill: Acme (R-001)", "Extra use: Bolt (R-001)", "Other sender: Bolt (R-001)"]
  amend(tab, "Renter", "Acme")
  expect counts(tab) == [0, 0, 1]
  amend(tab, "Last day to mail", "2026-11-01")
  expect counts(tab) == [1, 0, 0] and cards(tab) == ["Late and extra: Acme (R-001)"]
  expect listed(tab, "/mail/2") == [gone_bill]
}

test "a bill whose check was closed still settles its finding when that comes back" {
  tab = open_with(usual_start(), "/")
  give(tab, 1, "Billed", amount: "250")
  press_all(tab, "/rentals/1", ["Amend", "Add a mailing"])
  tab.type("Mail date 2", "2026-11-27")
  tab.click("Save")
  expect counts(tab) == [1, 0, 0] and cards(tab) == ["Check the bill: Acme (R-001)"]
  give(tab, 1, "Closed", note: "Refunded")
  press_all(tab, "/rentals/1", ["Amend", "Remove mail date 2", "Save"])
  expect counts(tab) == [0, 0, 1]
  expect listed(tab, "/rentals/1") == [
    "Mar 1, 2027 | Closed | Check the bill (no longer a finding) “Letter” · Acme (R-001) | Refunded | ",
    "Mar 1, 2027 | Billed $250.00 | Extra use “Letter” · Acme (R-001) |  | ",
  ]
  expect tab.is_visible("Amend") and not tab.is_visible("Draft a letter")
}

test "a page lists its own follow-ups, and those of untraced mail are on each candidate's" {
  var register = rented([autumn, autumn, autumn])
  log(edit register, "Acme", "Card", piece(0, "2026-10-19"))
  for position in 0..2 { follow_up(edit register, position, :closed) }
  tab = open_with(register, "/")
  undecided =
    "Mar 1, 2027 | Closed | Undecided “Card” · Acme (R-001) or Bolt (R-002) | As agreed | "
  for address in ["/mail/1", "/rentals/1", "/rentals/2"] {
    expect listed(tab, address) == [undecided]
  }

  expect listed(tab, "/rentals/3") == [
    "Mar 1, 2027 | Closed | Never arrived Agreed for Oct 15, 2026 · Cobb (R-003) | As agreed | ",
  ]
}

test "two tabs that remove the same follow-up don't take a second with it" {
  var register = usual_start()
  for date in ["2027-02-01", "2027-02-02"] { follow_up(edit register, 0, :closed, date: date) }
  tab = open_with(register, "/rentals/1")
  tab.click("Remove Closed, Feb 1, 2027")
  remove_at(open_tab("/"), "/rentals/1", "Closed, Feb 1, 2027")
  tab.click("Remove it")
  expect tab.has_text(css("body"), "That's no longer in the register.")
  expect listed(tab, "/rentals/1").map(row => row.first_bytes(11)) == ["Feb 2, 2027"]
}
