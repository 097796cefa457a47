import clock { FakeClock }
import test_tabs { BrowserTab, css, open_tab, wait }
import ../rules/helpers { agreement, day, piece }
import ../rules/records { Agreement }
import ../rules/registers {
  autumn, follow_up, log, log_pair, one_over, rented, three_rentals, today, usual_start,
}
import ./fixture { counts, give, open_with, press_on_rental, switch_to }

with test_tabs

test "the sample has one of each finding, with the newest first" {
  tab = open_tab("/")
  expect tab.texts(css(".topics b")) == ["2", "1", "2", "1"]
  expect tab.texts(css(".finding .stamp"))
    == ["Undecided", "Late use", "Extra use", "Undecided", "Unconfirmed", "Never arrived"]
  expect tab.texts(css(".finding h2")) == [
    "“Showroom invitation”",
    "Portage Mutual (R-002)",
    "Tri-County Gutter Guard (R-003)",
    "“Legacy planning kit”",
    "Portage Mutual (R-007)",
    "Lakeshore Cruises (R-004)",
  ]
  expect tab.texts(css(".finding p"))[..3] == [
    "Tri-County Gutter Guard (R-003) or Old Mill Cheese (R-005) could explain it.",
    "Mailed “Rate review letter”. It's dated 54 days after the rental ended on Dec 21, 2026.",
    "Mailed “Half-price coupon”. The agreement is for 1 use, and the mail shows 2.",
  ]

  // There are eleven agreed mailings, and one extra.
  expect tab.count(css(".lane")) == 7 and tab.count(css(".track .mark")) == 12
  tab.click("Portage Mutual (R-002)")
  expect tab.texts(css("h1")) == ["Rate review letter"]
}

test "a count shows only its own findings, until it's pressed again" {
  tab = open_tab("/")
  tab.click(css(".topics button:first-child"))
  expect tab.texts(css(".finding .stamp")) == ["Late use", "Extra use"]
  tab.click(css(".topics button:first-child"))
  expect tab.count(css(".finding")) == 6
}

// Bolt has two uses, and Acme's one mailing never came.
fn open_after_flyers(count: Int) -> BrowserTab {
  var register = three_rentals()
  for n in 0..count {
    log(edit register, "Bolt", "Flyer {n}", piece(4, "2027-01-20"))
  }

  open_with(register, "/")
}

test "a long report is cut short until it's asked for, but its counts aren't" {
  tab = open_after_flyers(12)
  expect tab.texts(css(".topics b")) == ["10", "1", "0", "0"]
  expect tab.texts(css(".finding")).size == 9
  tab.click("Show all 11")
  expect tab.texts(css(".finding")).size == 11
}

test "a long report is printed to its end" {
  tab = open_after_flyers(12)
  tab.set_printing(true)
  expect tab.texts(css(".finding h2")).last() == "Acme (R-001)"
}

test "the paper has as many findings as are counted on it, of any length or of one kind" {
  set_time_limit(120s)
  tab = open_after_flyers(each(2, 10, 11, 30))
  counts = tab.texts(css(".topics b")).filter_map(count => count.to_int())
  tab.set_printing(true)
  expect tab.texts(css(".finding")).size == counts.sum()
  tab.set_printing(false)
  tab.click(css(".topics button:first-child"))
  tab.set_printing(true)
  expect tab.texts(css(".finding")).size == counts[0]
}

test "a tab that's left open sees a mailing become overdue" {
  var register = three_rentals()
  log(edit register, "Acme", "Catalog", piece(2, "2026-10-20"))
  log(edit register, "Bolt", "Flyer", piece(4, "2027-01-20"))

  // Today is the last day for a mailing that was agreed for February 8, and it's 9 in the morning.
  terms = Agreement { ..register.rentals[2].agreement, mail_dates: [day("2027-02-08")] }
  register.amend(2, terms, today)
  tab = open_with(register, "/")
  wait(14h)
  expect tab.is_visible("Nothing needs attention.")
  wait(2h)
  expect tab.texts(css(".finding h2")) == ["Cobb (R-003)"]
}

test "a use that's both late and extra is one finding" {
  var register = three_rentals()
  log(edit register, "Acme", "Catalog", piece(2, "2026-10-20"))
  log(edit register, "Acme", "Letter", piece(2, "2027-02-18"))
  tab = open_with(register, "/")
  expect tab.texts(css(".topics b")) == ["1", "1", "0", "0"]
  expect tab.texts(css(".finding .stamp")) == ["Late and extra", "Never arrived"]
}

test "the calendar goes a year back and 120 days on, and leaves out what's beyond" {
  var register = three_rentals()
  register.amend(0, agreement("2020-01-01", "2020-12-31", ["2020-06-01"]), today)
  register.amend(
    1,
    agreement("2025-01-01", "9999-12-31", ["2025-02-01", "2026-06-06", "2030-01-01"]),
    today,
  )
  tab = open_with(register, "/")
  expect tab.texts(css(".lane small")) == ["R-003 · Gardeners", "R-002 · Gardeners"]
  expect tab.is_visible("See all 3") and tab.count(css(".lane:last-child .mark")) == 1

  // Of the 485 days, 97 come before June 6, and 365 before today.
  expect tab.attribute("Never arrived, Jun 6, 2026", "style") == "left: 20%;"
  expect (tab.attribute(css(".lane:last-child .today"), "style") else "").starts_with("left: 75.25")
}

test "an allowed use in a stranger's name is still brought up" {
  var register = three_rentals()
  log(edit register, "ACME", "Catalog", piece(2, "2026-10-20"))
  log(edit register, "Zed", "Flyer", piece(4, "2027-01-20"))
  tab = open_with(register, "/")
  expect tab.texts(css(".topics b")) == ["0", "0", "0", "1"]
  expect tab.texts(css(".finding :is(.stamp, h2, p)"))
    == ["Other sender", "Bolt (R-002)", "“Flyer” is within the agreement, but its sender is Zed."]
}

// Bolt has five extra uses, and Acme's one mailing never came.
fn open_followed_up() -> BrowserTab {
  var register = three_rentals()
  for n in 0..7 {
    log(edit register, "Bolt", "Flyer {n}", piece(4, "2027-01-20"))
  }

  follow_up(edit register, 0, :written_to, date: "2027-01-29")
  follow_up(edit register, 1, :written_to, date: "2027-01-30")
  follow_up(edit register, 2, :billed(1250.5), date: "2027-02-10")
  follow_up(edit register, 2, :written_to, date: "2027-02-01")
  follow_up(edit register, 5, :closed)
  open_with(register, "/")
}

test "the cards and the topics' counts follow the switch, and a card has its latest follow-up" {
  tab = open_followed_up()
  expect tab.texts(css("[role=tab]")) == ["Open 3", "Waiting 1", "Settled 2"]
  expect tab.texts(css(".topics b")) == ["3", "0", "0", "0"]
  expect tab.texts(css(".latest > *")) == ["Written to on Jan 29, 2027", "No reply", "As agreed"]
  tab.click("Waiting 1")
  expect tab.texts(css(".topics b")) == ["1", "0", "0", "0"]
  expect tab.texts(css(".latest > *")) == ["Written to on Jan 30, 2027", "As agreed"]
  tab.click("Settled 2")
  expect tab.texts(css(".topics b")) == ["1", "1", "0", "0"]
  expect tab.texts(css(".latest b"))
    == ["Billed $1,250.50 on Feb 10, 2027", "Closed on Mar 1, 2027"]
  tab.click(css(".topics button:nth-child(2)"))
  expect tab.texts(css(".finding .stamp")) == ["Never arrived"]
}

test "the paper has the findings of the chosen status, and says which that is" {
  tab = open_followed_up()
  tab.click("Settled 2")
  tab.set_printing(true)
  expect tab.texts(css("[role=tab]")) == ["Settled 2"]
  expect tab.texts(css(".finding .stamp")) == ["Extra use", "Never arrived"]
}

test "a tab that's left open sees a reply become overdue" {
  var register = usual_start()
  follow_up(edit register, 0, :written_to, date: "2027-01-30")
  tab = open_with(register, "/")
  wait(14h)
  expect counts(tab) == [0, 1, 0]
  wait(2h)
  expect tab.is_visible("No reply") and counts(tab) == [1, 0, 0]
  switch_to(tab, :waiting)
  expect tab.is_visible("Nothing is waiting for a reply.")
}

test "the calendar leaves out an archived rental, which isn't one more to see" {
  tab = open_with(one_over(), "/")
  press_on_rental(tab, 1, "Archive")
  tab.click("Findings")
  expect tab.texts(css(".lane small")) == ["R-002 · Gardeners"]
  expect not tab.has_text(css("main"), "See all")
}

test "archived rentals take none of the calendar's twenty lanes" {
  var register = three_rentals()
  for _ in 0..21 { _ = register.add_rental(0, autumn, today, 0) }
  for id in 21..24 { register.archive(id, today) }
  tab = open_with(register, "/")
  lanes = tab.texts(css(".lane small"))
  expect lanes.size == 20 and lanes[0] == "R-021 · Gardeners" and tab.is_visible("See all 21")
}

// It's noon on November 16, 2026.
test "a bill for an extra use stands as the days pass"
    with Clock = FakeClock { ms: 1_794_830_400_000 } {
  var register = rented([agreement("2026-10-01", "2026-12-31", ["2026-10-15", "2026-10-29"])])
  for (title, arrived) in [
    ("Flyer", "2026-10-12"), ("Card", "2026-10-31"), ("Catalog", "2026-11-15"),
  ] {
    log_pair(edit register, "Acme", title, arrived)
  }

  tab = open_with(register, "/")
  expect tab.has_text(css("hgroup"), "November 16, 2026") and tab.has_text(css(".finding"), "Flyer")
  give(tab, 1, "Billed", amount: "250")
  tab.close()
  for (days, date) in [(3, "November 19, 2026"), (1, "November 20, 2026"), (101, "March 1, 2027")] {
    wait(24h * days)
    later = open_tab("/")
    expect later.has_text(css("hgroup"), date) and counts(later) == [0, 0, 1]
    later.visit("/rentals/1")
    expect later.is_visible("Amend") and not later.is_visible("Draft a letter")
    later.close()
  }
}
