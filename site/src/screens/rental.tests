import test_tabs { BrowserTab, css, open_tab }
import ../rules/helpers { agreement, piece }
import ../rules/registers { follow_up, log, one_over, three_rentals, today, usual_start }
import ./fixture {
  amend, cards, counts, give, log_piece, open_with, press_on_rental, saved_text, switch_to,
}

with test_tabs

test "a rental lists its decoys, and who else has each" {
  tab = open_with(three_rentals(), "/rentals")
  tab.click("Bolt")
  expect tab.texts(css(".terms dd")) == ["Dec 1, 2026", "Apr 30, 2027", "0 of 2"]
  expect tab.texts(css("address b")) == ["Adele Abernack", "Quentin Valdane", "Gilda Larkspur"]
  expect tab.texts(css("address b + span")) == ["1 Elm St", "4 Elm St", "5 Elm St"]
  expect tab.texts(css(".labels small")) == ["Also in R-001", "Also in R-003", "Only in this copy"]
  expect tab.texts(css(".account .two-lines")) == [
    "No decoy arrived for the mailing agreed for Jan 10, 2027.",
    "The mailing agreed for Apr 1, 2027 isn't overdue yet.",
  ]
}

test "the account and the timeline have each use on its day" {
  var register = three_rentals()
  log(edit register, "Acme", "Catalog", piece(2, "2026-10-29"))
  log(edit register, "Acme", "Postcard", piece(2, "2026-12-10"))
  log(edit register, "Acme", "Letter", piece(2, "2027-02-18"))
  tab = open_with(register, "/rentals/1")
  expect tab.texts(css(".terms dd"))[2] == "3 of 1" and tab.texts(css(".stamp")) == ["In breach"]
  expect tab.texts(css(".account a")) == ["Catalog", "Postcard", "Letter"]
  expect tab.texts(css(".account .tag")) == ["Allowed", "Extra use", "Late and extra"]
  expect tab.is_visible("The agreement is for 1 use, and the mail shows 3.")

  // The timeline runs for the 140 days from October 1 to February 18, and the term for 91 of them.
  expect tab.attribute(css(".term"), "style") == "left: 0%; width: 65%;"
  expect tab.attribute("Allowed, Oct 29, 2026", "style") == "left: 20%;"
  expect tab.attribute("Extra use, Dec 10, 2026", "style") == "left: 50%;"
  tab.click("Late and extra, Feb 18, 2027")
  expect tab.texts(css("h1")) == ["Letter"]
}

test "an address that has no rental says so" {
  expect open_with(three_rentals(), "/rentals/{each(0, 4)}").is_visible("There's no such rental")
}

// Opens a draft for R-001, and returns what it cites.
fn draft(tab: BrowserTab) -> List<Text> {
  tab.visit("/rentals/1")
  tab.click("Draft a letter")
  tab.value("The letter").lines().filter(line => line.starts_with("- ")).map(line => Text(line))
}

const coupon = "- Extra use: “Coupon” from Acme, first received on December 20, 2026."

test "a letter is only offered while a breach isn't settled" {
  var register = usual_start()
  follow_up(edit register, 0, each(:billed(250), :closed))
  tab = open_with(register, "/rentals/1")
  expect tab.is_visible("In breach") and not tab.is_visible("Draft a letter")
}

test "a letter is recorded for just what its draft cited, and the next says when that was" {
  var register = usual_start()
  follow_up(edit register, 0, :billed(250))
  for decoy in 0..2 {
    log(edit register, "Acme", "Coupon", piece(decoy, "2026-12-20"))
  }

  (tab, other) = (open_with(register, "/"), open_tab("/"))
  expect draft(tab) == [coupon]
  tab.click("Copy the letter")
  expect counts(other) == [1, 0, 1]
  log_piece(other, "Adele Abernack", "2026-12-28", title: "Flyer")
  tab.click("Record as sent")
  expect counts(tab) == [1, 1, 1] and tab.has_text(css(".finding"), "Flyer")
  switch_to(tab, :waiting)
  expect tab.has_text(css(".finding"), "Coupon")
  expect draft(tab) == [
    "{coupon} We last wrote to you about this on March 1, 2027.",
    "- Extra use: “Flyer” from Acme, first received on December 28, 2026.",
  ]
}

test "a letter gives the last day that a breach was written about, but no note or amount" {
  var register = usual_start()
  follow_up(edit register, 0, :written_to, date: "2027-01-20")
  follow_up(edit register, 0, :written_to, date: "2027-01-10")
  follow_up(edit register, 0, :billed(777), date: "2027-01-15")
  tab = open_with(register, "/")
  expect draft(tab) == [
    "- Extra use: “Letter” from Acme, first received on December 1, 2026. We last wrote to you about this on January 20, 2027.",
  ]
  expect not ["777", "As agreed"].any(secret => tab.value("The letter").contains(secret))
}

test "a letter is recorded for nothing if another tab has followed up one of its findings" {
  var register = usual_start()
  log(edit register, "Acme", "Coupon", piece(0, "2026-12-20"))
  (tab, other) = (open_with(register, "/"), open_tab("/"))
  expect draft(tab).size == 2
  give(other, each(1, 2), "Billed", amount: "250")
  tab.click("Record as sent")
  expect tab.has_text(css("form"), "changed in another tab, so nothing was saved.")
  expect counts(other) == [1, 0, 1]
}

// Returns what the rental's page says and offers about archiving.
fn archiving(tab: BrowserTab) -> List<Text> {
  words: List<Text> = ["Archive", "Archived", "Bring back"]
  words.filter(word => tab.is_visible(word))
}

test "a rental offers Archive once its last day to mail is before today" {
  tab = open_with(one_over(), "/rentals/2")
  expect archiving(tab) == []
  tab.visit("/rentals/1")
  expect archiving(tab) == ["Archive"]
  amend(tab, "Last day to mail", "2027-03-01")
  expect archiving(tab) == []
  amend(tab, "Last day to mail", "2027-02-28")
  expect archiving(tab) == ["Archive"]
  tab.click("Archive")
  expect archiving(tab) == ["Archived", "Bring back"] and tab.count(css("dialog")) == 0
  expect tab.is_focused("Bring back")
  tab.click("Bring back")
  expect archiving(tab) == ["Archive"]
}

test "an archived rental keeps its findings and its letter, and can be billed and amended" {
  var register = one_over()
  for decoy in 1..3 {
    log(edit register, "Acme", "Letter", piece(decoy, "2026-12-01"))
  }

  tab = open_with(register, "/")
  cited = draft(tab)
  tab.click("Close")
  tab.click("Archive")
  expect counts(tab) == [1, 0, 0] and cards(tab) == ["Extra use: Acme (R-001)"]
  expect tab.has_text(css(".finding"), "Letter")
  expect draft(tab) == cited and cited.size == 1
  tab.click("Close")
  tab.visit("/")
  give(tab, 1, "Billed", amount: "250")
  expect counts(tab) == [0, 0, 1]
  amend(tab, "Last day to mail", "2027-06-30")
  expect tab.texts(css(".terms dd"))[1] == "Jun 30, 2027"
  expect archiving(tab) == ["Archived", "Bring back"]
  tab.click("Bring back")
  expect archiving(tab) == []
}

test "archiving is refused just if another tab has moved the last day to today or later" {
  (ends, is_refused) = each(("2027-02-28", false), ("2027-03-01", true), ("2027-06-30", true))
  var register = one_over()
  tab = open_with(register, "/rentals/1")
  register.amend(0, agreement("2026-10-01", ends, ["2026-10-15"]), today)
  tab.store(:unsent, "register", saved_text(register), is_heard: false)
  tab.click("Archive")
  expect tab.is_visible(Refusal.not_over.message) == is_refused
  expect (tab.stored(:unsent, "register") == saved_text(register)) == is_refused
  expect tab.is_visible("Archived") != is_refused
}

test "a tab that hadn't heard of another's press doesn't undo it" {
  var archived = one_over()
  archived.archive(0, today)
  (was, now, button) = each((one_over(), archived, "Archive"), (archived, one_over(), "Bring back"))
  tab = open_with(was, "/rentals/1")
  tab.store(:unsent, "register", saved_text(now), is_heard: false)
  tab.click(button)
  tab.reload()
  expect archiving(tab)
    == if button == "Archive" { ["Archived", "Bring back"] } else { ["Archive"] }
}

test "an open amendment is saved after another tab archives the rental or brings it back" {
  was_archived = each(false, true)
  (tab, other) = (open_with(one_over(), "/"), open_tab("/"))
  if was_archived { press_on_rental(other, 1, "Archive") }
  press_on_rental(tab, 1, "Amend")
  tab.type("Last day to mail", "2027-01-31")
  press_on_rental(other, 1, if was_archived { "Bring back" } else { "Archive" })
  tab.click("Save")
  expect other.texts(css(".terms dd"))[1] == "Jan 31, 2027"
  expect other.is_visible("Archived") != was_archived
}

test "a double click on Archive doesn't bring the rental back" {
  tab = open_with(one_over(), "/rentals/1")
  tab.double_click("Archive")
  expect archiving(tab) == ["Archived", "Bring back"]
}
