// Archiving a rental and bringing it back. Each screen's own tests say what it then leaves out.
import test_tabs { BrowserTab, css, open_tab }
import ../rules/helpers { agreement, piece }
import ../rules/records { Mailbox }
import ../rules/refusal { Refusal }
import ../rules/register { Register }
import ../rules/registers { autumn, log, one_over, rented, three_rentals, today }
import ./fixture {
  amend, cards, count_in, counts, draft, give, open_old, open_with, press_on_rental, record_rental,
  restore_backup, saved_long_ago, saved_text, take_backup,
}

with test_tabs

// Returns what the rental's page says and offers about archiving.
fn archiving(tab: BrowserTab) -> List<Text> {
  words: List<Text> = ["Archive", "Archived", "Bring back"]
  words.filter(word => tab.is_visible(word))
}

test "a rental offers Archive once its last day to mail is before today" {
  tab = open_with(one_over(), "/rentals/2")
  expect archiving(tab) == []
  tab.visit("/rentals/1")
  expect archiving(tab) == ["Archive"]
  amend(tab, "Last day to mail", "2027-03-01")
  expect archiving(tab) == []
  amend(tab, "Last day to mail", "2027-02-28")
  expect archiving(tab) == ["Archive"]
  tab.click("Archive")
  expect archiving(tab) == ["Archived", "Bring back"] and tab.count(css("dialog")) == 0
  expect tab.is_focused("Bring back")
  tab.click("Bring back")
  expect archiving(tab) == ["Archive"]
}

test "an archived rental keeps its findings and its letter, and can be billed and amended" {
  var register = one_over()
  for decoy in 1..3 {
    log(edit register, "Acme", "Letter", piece(decoy, "2026-12-01"))
  }

  tab = open_with(register, "/")
  cited = draft(tab)
  tab.click("Close")
  tab.click("Archive")
  expect counts(tab) == [1, 0, 0] and cards(tab) == ["Extra use: Acme (R-001)"]
  expect tab.has_text(css(".finding"), "Letter")
  expect draft(tab) == cited and cited.size == 1
  tab.click("Close")
  tab.visit("/")
  give(tab, 1, "Billed", amount: "250")
  expect counts(tab) == [0, 0, 1]
  amend(tab, "Last day to mail", "2027-06-30")
  expect tab.texts(css(".terms dd"))[1] == "Jun 30, 2027"
  expect archiving(tab) == ["Archived", "Bring back"]
  tab.click("Bring back")
  expect archiving(tab) == []
}

test "archiving is refused just if another tab has moved the last day to today or later" {
  (ends, is_refused) = each(("2027-02-28", false), ("2027-03-01", true), ("2027-06-30", true))
  var register = one_over()
  tab = open_with(register, "/rentals/1")
  register.amend(0, agreement("2026-10-01", ends, ["2026-10-15"]), today)
  tab.store(:unsent, "register", saved_text(register), is_heard: false)
  tab.click("Archive")
  expect tab.is_visible(Refusal.not_over.message) == is_refused
  expect (tab.stored(:unsent, "register") == saved_text(register)) == is_refused
  expect tab.is_visible("Archived") != is_refused
}

test "a tab that hadn't heard of another's press doesn't undo it" {
  var archived = one_over()
  archived.archive(0, today)
  (was, now, button) = each((one_over(), archived, "Archive"), (archived, one_over(), "Bring back"))
  tab = open_with(was, "/rentals/1")
  tab.store(:unsent, "register", saved_text(now), is_heard: false)
  tab.click(button)
  tab.reload()
  expect archiving(tab)
    == if button == "Archive" { ["Archived", "Bring back"] } else { ["Archive"] }
}

test "an open amendment is saved after another tab archives the rental or brings it back" {
  was_archived = each(false, true)
  (tab, other) = (open_with(one_over(), "/"), open_tab("/"))
  if was_archived { press_on_rental(other, 1, "Archive") }
  press_on_rental(tab, 1, "Amend")
  tab.type("Last day to mail", "2027-01-31")
  press_on_rental(other, 1, if was_archived { "Bring back" } else { "Archive" })
  tab.click("Save")
  expect other.texts(css(".terms dd"))[1] == "Jan 31, 2027"
  expect other.is_visible("Archived") != was_archived
}

test "a double click on Archive doesn't bring the rental back" {
  tab = open_with(one_over(), "/rentals/1")
  tab.double_click("Archive")
  expect archiving(tab) == ["Archived", "Bring back"]
}

test "archiving leaves the uses, names and counts, and bringing back leaves the backup, as they were" {
  tab = open_with(one_over(), "/")
  before = take_backup(tab)
  press_on_rental(tab, 1, "Archive")
  expect tab.texts(css(".terms dd"))[2] == "1 of 1"
  tab.visit("/mailboxes")
  expect tab.count(css(".names li")) == 5
  tab.visit("/renters")
  expect tab.texts(css("tbody td:nth-child(3)")) == ["1", "1", "0"]
  expect take_backup(tab) != before
  press_on_rental(tab, 1, "Bring back")
  expect take_backup(tab) == before
}

test "a rental is still archived after a reload, and after a restore in another browser" {
  (tab, other) = (open_with(one_over(), "/"), open_tab("/", browser: "laptop"))
  press_on_rental(tab, 1, "Archive")
  tab.reload()
  expect tab.is_visible("Archived")
  restore_backup(other, take_backup(tab))
  other.visit("/rentals")
  other.click("Show archived")
  expect other.texts(css("tbody td:first-child")) == ["Bolt R-002", "Acme R-001 Archived"]
}

test "a register or a backup from before archiving opens with nothing archived" {
  saved =
    each(Text(saved_long_ago), saved_text(three_rentals()).replace(`,"is_archived":false`, ""))
  expect not saved.contains("archived")
  tab = open_old(saved, is_restored: each(false, true))
  tab.visit("/rentals")
  expect tab.count(css("tbody .code")) == 3 and not tab.is_visible("Show archived")
}

// R-001 to R-003 are over, and all have Adele Abernack. Their other decoys' mailboxes are closed.
fn one_full_decoy() -> Register {
  var register = rented([])
  for id in [3, 4] {
    register.save_mailbox(Mailbox { ..register.mailboxes[id], is_open: false }, id: id)
  }

  // Mail keeps the other decoys from being reused, and is then removed.
  for _ in 0..3 {
    id = register.add_rental(0, autumn, today, 0)
    for at in 1..3 {
      log(edit register, "Acme", "Card", piece(register.rentals[id].decoys[at], "2026-10-19"))
    }
  }

  for decoy in 1..7 { register.remove_piece(1, piece(decoy, "2026-10-19")) }
  for id in 1..5 {
    register.save_mailbox(Mailbox { ..register.mailboxes[id], is_open: id >= 3 }, id: id)
  }

  expect register.rentals.map(it => it.decoys) == [[0, 1, 2], [0, 3, 4], [0, 5, 6]]
  expect register.mailings.is_empty()
  register
}

test "a decoy whose three places are taken isn't given out" {
  register = one_full_decoy()
  expect count_in(saved_text(register), record_rental(open_with(register, "/"), "Bolt")) == 0
}

test "archiving frees a place, and a decoy that then has four taken can be restored" {
  register = one_full_decoy()
  tab = open_with(register, "/")
  press_on_rental(tab, 1, "Archive")
  names = record_rental(tab, "Bolt")
  expect names[0] == "Adele Abernack" and count_in(saved_text(register), names) == 1
  press_on_rental(tab, 1, "Bring back")
  other = open_tab("/", browser: "laptop")
  restore_backup(other, take_backup(tab))
  other.visit("/rentals/1")
  expect other.texts(css(".labels small"))[0] == "Also in R-002, R-003, and R-004"
  expect other.is_visible("Archive")
}
