import json
import test_tabs { css, open_tab, role }
import ../rules/helpers { piece }
import ../rules/records { Renter }
import ../rules/registers {
  autumn, follow_up, log, log_pair, rented, three_rentals, usual_start, with_anglers,
}
import ./fixture {
  ask_to_restore, choose_backup, count_in, counts, log_piece, open_old, open_with, press_all,
  record_rental, restore_backup, saved_long_ago, saved_text, take_backup,
}

with test_tabs

test "a backup brings the register to another browser" {
  tab = open_with(three_rentals(), "/backup")
  tab.click("Download a backup")
  other = open_tab("/backup", browser: "laptop")
  choose_backup(other, tab.downloads()[0].body)
  expect other.is_visible("Restore 3 rentals and 0 mailings?")
  expect other.is_visible(
    "This erases everything that's here now, including 7 rentals and 10 mailings."
  )
  other.click("Erase and go on")
  expect other.texts(css(".lane .two-lines a")) == ["Cobb", "Bolt", "Acme"]
}

test "a backup keeps the mail with its postmarks and numbers, and isn't taken for the sample" {
  var register = with_anglers()
  log(edit register, "Acme", "Catalog", piece(2, "2026-10-20"))
  log(edit register, "Dunn", "Reels", piece(7, "2026-12-09", postmark: "2026-12-01"))
  log(edit register, "Dunn", "Reels", piece(8, "2026-12-07"))
  register.remove_piece(1, piece(2, "2026-10-20"))
  tab = open_with(register, "/backup")
  tab.click("Download a backup")
  other = open_tab("/backup", browser: "laptop")
  choose_backup(other, tab.downloads()[0].body)
  other.click("Erase and go on")
  other.reload()
  other.visit("/backup")
  expect not other.is_visible("Start your own register")
  other.click("Download a backup")
  expect json.decode<Saved>(other.downloads()[0].body) == Saved { register: register.restored() }
}

test "a backup in which two rentals have the same decoys is refused" {
  tab = open_with(three_rentals(), "/backup")
  tab.click("Download a backup")
  choose_backup(tab, tab.downloads()[0].body.replace("[0,3,4]", "[0,1,2]"))
  expect tab.is_visible("That isn't a sound backup, so nothing was changed.")
}

test "a backup with what the forms never make is refused, with the reason" {
  (was, now, reason) = each(
    ("Marlon Pettibone", "ADELE ABERNACK", "two decoys with the same name"),
    ("2026-12-31", "2026-09-30", "a rental that ends before it starts"),
    ("2026-10-15", "2027-01-01", "a mail date outside its rental's term"),
  )
  tab = open_with(three_rentals(), "/backup")
  tab.click("Download a backup")
  choose_backup(tab, tab.downloads()[0].body.replace(was, now))
  expect tab.is_visible("That backup has {reason}, so nothing was changed.")
  expect not tab.is_visible("Erase and go on")
}

test "a register that was restored with such a flaw still opens, and can be put right" {
  tab = open_with(edited("2026-12-31", "2026-09-30"), "/rentals/1")
  expect tab.texts(css(".terms dd")) == ["Oct 1, 2026", "Sep 30, 2026", "0 of 1"]
  tab.click("Amend")
  tab.type("Last day to mail", "2026-12-31")
  tab.click("Save")
  tab.visit("/backup")
  tab.click("Download a backup")
  choose_backup(tab, tab.downloads()[0].body)
  expect tab.is_visible("Restore 3 rentals and 0 mailings?")
}

fn edited(was: Str, now: Str) -> Register {
  json.decode<Register>(json.encode(three_rentals()).replace(was, now))
}

test "a backup that couldn't be restored says so as it's downloaded" {
  tab = open_with(edited("2026-12-31", "2026-09-30"), "/backup")
  tab.click("Download a backup")
  expect tab.downloads().size == 1
  expect tab.is_visible(
    "That backup has a rental that ends before it starts, so it can't be restored until that's put right."
  )
}

test "a download has a warning just if another browser would refuse it" {
  (was, now) = each(
    ("Bolt", "Dunn"),
    ("Bolt", "ACME"),
    ("Seed Club", ""),
    ("Marlon Pettibone", "ADELE ABERNACK"),
    ("2026-10-15", "2027-01-01"),
    (`"next_mailing":1`, `"next_mailing":0`),
  )
  tab = open_with(edited(was, now), "/backup")
  tab.click("Download a backup")
  other = open_tab("/backup", browser: "laptop")
  choose_backup(other, tab.downloads()[0].body)
  expect tab.has_text(css("body"), "can't be restored") != other.is_visible("Erase and go on")
}

test "declining to start over keeps the register" {
  tab = open_with(three_rentals(), "/backup")
  tab.click("Start empty")
  tab.click("Cancel")
  expect tab.has_text(css("hgroup"), "It has 3 rentals and 0 mailings.")
}

// R-001 to R-003, which have six decoys between them. Dunn has no rental yet.
fn before_dunn() -> Register {
  var register = rented([autumn, autumn, autumn])
  register.save_renter(Renter { name: "Dunn" })
  register
}

test "after a restore, no rental gets a decoy from the backup, and later decoys are shared" {
  tab = open_with(before_dunn(), "/")
  backup = take_backup(tab)
  _ = record_rental(tab, "Dunn")
  restore_backup(tab, backup)
  tab.reload()
  (first, second) = (record_rental(tab, "Cobb"), record_rental(tab, "Bolt"))
  expect count_in(backup, first) == 0 and count_in(backup, second) == 0
  expect second.count(name => first.has(name)) == 1
  tab.visit("/rentals/1")
  expect tab.texts(css("address b")) == ["Adele Abernack", "Marlon Pettibone", "Delia Ellsworth"]
}

test "a browser that never knew the later rentals doesn't reuse the backup's decoys either" {
  backup = take_backup(open_with(before_dunn(), "/"))
  other = open_tab("/", browser: "laptop")
  expect ask_to_restore(other, backup) == []
  other.click("Erase and go on")
  expect count_in(backup, record_rental(other, "Cobb")) == 0
}

test "an old register goes on sharing its decoys, unless it's restored as a backup" {
  is_restored = each(false, true)
  tab = open_old(saved_long_ago, is_restored: is_restored)
  expect count_in(saved_long_ago, record_rental(tab, "Cobb")) == if is_restored { 0 } else { 3 }
}

const forgetting = "The backup lacks these rentals, so their mail may be put down to someone else:"

test "the question before a restore names the rental that would be forgotten" {
  tab = open_with(before_dunn(), "/")
  backup = take_backup(tab)
  _ = record_rental(tab, "Dunn")
  expect ask_to_restore(tab, backup) == ["Dunn (R-004)"] and tab.is_visible(forgetting)
  tab.click("Cancel")
  expect tab.has_text(css("hgroup"), "It has 4 rentals and 0 mailings.")
  expect ask_to_restore(tab, take_backup(tab)) == [] and not tab.is_visible(forgetting)
}

test "a rental is listed as lacking just if none in the backup has its three names" {
  (was, now, lacking) = each<(Text, Text, List<Text>)>(
    ("Bolt", "Dunn", []),
    ("Gilda Larkspur", "GILDA LARKSPUR", []),
    ("[0,3,4]", "[4,0,3]", []),
    ("Gilda Larkspur", "Gilda Redfern", ["Bolt (R-002)"]),
    ("Adele Abernack", "Adele Redfern", ["Acme (R-001)", "Bolt (R-002)"]),
    ("[1,3,5]", "[2,3,5]", ["Cobb (R-003)"]),
  )
  tab = open_with(three_rentals(), "/")
  expect ask_to_restore(tab, take_backup(tab).replace(was, now)) == lacking
}

test "a rental isn't lacking for having another code in the backup" {
  tab = open_with(three_rentals(), "/")
  swapped =
    take_backup(tab).replace("[0,1,2]", "@").replace("[1,3,5]", "[0,1,2]").replace("@", "[1,3,5]")
  expect ask_to_restore(tab, swapped) == []
}

test "a rental that another tab records while the question is open is listed too" {
  tab = open_with(before_dunn(), "/")
  expect ask_to_restore(tab, take_backup(tab)) == []
  _ = record_rental(open_tab("/"), "Dunn")
  expect tab.texts(css("dialog li")) == ["Dunn (R-004)"]
}

test "the sample's rentals aren't listed as lacking, but one that was added to them is" {
  tab = open_tab("/")
  _ = record_rental(tab, "Portage Mutual", list: "Buckeye Anglers")
  expect ask_to_restore(tab, saved_long_ago) == ["Portage Mutual (R-008)"]
}

test "with no mailing number left, a new mailing is refused, but a piece can still join one" {
  var register = rented([autumn])
  log_pair(edit register, "Acme", "Card", "2026-10-19")
  tab = open_tab("/")
  backup = saved_text(register).replace(`"next_mailing":2`, `"next_mailing":9223372036854775807`)
  restore_backup(tab, backup)
  restored = tab.stored(:unsent, "register")
  refusal = "The register has run out of mailing numbers, so it can't begin another mailing."
  press_all(tab, "/mail/1", ["Split off the piece for Marlon Pettibone", "Split it off"])
  expect tab.is_visible(refusal) and tab.count(css(".envelope")) == 2

  log_piece(tab, "Delia Ellsworth", "2026-10-20", title: "Letter")
  expect tab.texts(css("form [role=alert]")) == [refusal]
  expect tab.stored(:unsent, "register") == restored

  tab.type("What it is", "Card")
  tab.click("Log it")
  expect tab.address() == "/mail/1" and tab.count(css(".envelope")) == 3
}

fn billed_backup() -> List<u8> {
  var register = usual_start()
  follow_up(edit register, 0, :billed(250))
  take_backup(open_with(register, "/"))
}

test "a backup brings the follow-ups to another browser" {
  other = open_tab("/", browser: "laptop")
  restore_backup(other, billed_backup())
  expect counts(other) == [0, 0, 1]
}

test "a backup with a bill of nothing, or a follow-up for a rental that isn't there, is refused" {
  (was, now, reason) = each(
    ("250.00", "0", "That backup has a follow-up with the wrong step, amount or note"),
    (`"rental":0`, `"rental":1`, "That isn't a sound backup"),
  )
  tab = open_tab("/backup", browser: "laptop")
  choose_backup(tab, billed_backup().replace(was, now))
  expect tab.is_visible("{reason}, so nothing was changed.")
  expect not tab.is_visible("Erase and go on")
}

test "a register or a backup from before follow-ups opens with every finding open" {
  tab = open_old(saved_long_ago, is_restored: each(false, true))
  expect counts(tab) == [3, 0, 0]
}
