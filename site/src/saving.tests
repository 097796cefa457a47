// What happens when the saved register is damaged, a save fails, or two tabs fall out of step.
import test_tabs { BrowserTab, css, open_tab }
import ./rules/registers { autumn, rented, three_rentals, with_anglers }
import ./screens/fixture {
  add_renter, ask_to_restore, enter_rental, give, log_piece, open_saved, open_with, press_all,
  record_rental, restore_backup, saved_decoys, saved_long_ago, saved_text, shown_choices,
  take_backup, try_rental,
}
import ./wording

with test_tabs

fn erasing(rentals: Int, mailings: Int = 0) -> Text {
  "This erases everything that's here now, including {rentals.with_noun("rental", "rentals")} and {mailings.with_noun("mailing", "mailings")}."
}

test "a damaged register isn't passed off as the sample, and can be downloaded" {
  tab = open_saved("half a regis", "/")
  tab.click("Download the damaged register")
  expect tab.downloads()[0].body == "half a regis".bytes
}

test "a change to the sample that stands in for a damaged register doesn't replace that" {
  tab = open_saved("half a regis", "/renters")
  add_renter(tab)
  tab.reload()
  tab.click("Download the damaged register")
  expect tab.downloads()[0].body == "half a regis".bytes
}

test "while the register is damaged, the backup and the question are the sample's" {
  sample = take_backup(open_tab("/", browser: "laptop"))
  tab = open_saved("half a regis", "/")
  expect take_backup(tab) == sample
  tab.click("Start empty")
  expect tab.is_visible(erasing(7, mailings: 10))
  expect tab.stored(:unsent, "register") == "half a regis"
}

// Tries each kind of change on the sample, and ends in the form for a new rental.
fn try_every_change(tab: BrowserTab) {
  press_all(tab, "/lists", ["Edit Buckeye Anglers", "Save"])
  press_all(tab, "/renters", ["Edit Portage Mutual", "Save"])
  press_all(tab, "/mailboxes", ["Edit PO Box 2207", "Save"])
  press_all(tab, "/rentals/1", ["Amend", "Save"])
  press_all(tab, "/mail/1", ["Correct", "Change the wording", "Save"])
  press_all(tab, "/mail/1", ["Correct", "Merge into another mailing"])
  tab.type(css("select"), "Dahlia catalog, from Harrow & Finch Bulbs, Dec 4, 2026")
  tab.click("Merge")
  name = tab.texts(css("address b"))[0]
  press_all(tab, "/mail/1", ["Split off the piece for {name}", "Split it off"])
  press_all(tab, "/mail/1", ["Remove the piece for {name}", "Remove it"])
  press_all(tab, "/mail/1", ["Log another piece"])
  tab.type("Addressed to", name)
  tab.click("Log it")
  press_all(tab, "/")
  give(tab, 1, "Closed", note: "Done")
  press_all(tab, "/rentals/3", ["Draft a letter", "Record as sent"])
  enter_rental(tab, renter: "Portage Mutual", list: "Buckeye Anglers")
  tab.click("Plant the decoys")
}

test "nothing but restoring or starting over replaces a damaged register" {
  tab = open_tab("/")
  tab.store(:unsent, "register", "half a regis")
  always(
    () => tab.stored(:unsent, "register") == "half a regis",
    () => {
      try_every_change(tab)
      expect tab.has_text(css("form"), "The saved register is damaged.")
    },
  )

  press_all(tab, "/backup", ["Start empty", "Erase and go on", "Renters"])
  add_renter(tab)
  expect tab.texts(css("tbody td:first-child")) == ["Dunn"]
}

test "a change that couldn't be saved is in the backup that's offered" {
  tab = open_with(three_rentals(), "/renters")
  tab.set_storage_full(true)
  add_renter(tab)
  tab.click("Download it now")
  expect tab.downloads()[0].body.contains("Dunn")
}

test "a reload asks first while a change is unsaved, and doesn't once a save has succeeded" {
  is_room_made = each(false, true)
  tab = open_with(three_rentals(), "/renters")
  tab.set_storage_full(true)
  add_renter(tab)
  if is_room_made {
    tab.set_storage_full(false)
    add_renter(tab, name: "Eads")
  }

  tab.reload()
  expect tab.browser_messages() == if is_room_made { [] } else { ["Leave site?"] }
  expect tab.texts(css("tbody td:first-child"))[3..]
    == if is_room_made { ["Dunn", "Eads"] } else { [] }
}

test "leaving asks just if it would lose a change, of any kind, and a link never asks" {
  set_time_limit(120s)
  (is_full, is_closed) = each((false, false), (true, false), (true, true))
  tab = open_with(three_rentals(), "/renters")
  tab.set_storage_full(is_full)
  match each("add", "add, and be refused", "restore", "start over") {
    "add" => add_renter(tab)
    "add, and be refused" => {
      for _ in 0..2 { add_renter(tab) }
      tab.click("Cancel")
    }
    "restore" => { restore_backup(tab, saved_long_ago) }
    else => press_all(tab, "/backup", ["Load the sample", "Erase and go on"])
  }

  for link in ["Mail", "Backup"] { tab.click(link) }
  expect tab.address() == "/backup" and tab.browser_messages() == []
  if is_closed { tab.close() } else { tab.reload() }
  expect open_tab("/").browser_messages() == if is_full { ["Leave site?"] } else { [] }
}

fn says_out_of_step(tab: BrowserTab) -> Bool {
  tab.count(css(".notice"), showing: "out of step") > 0
}

// Adds Dunn while the storage is full, and then makes room.
fn open_with_unsaved_renter(register: Register) -> BrowserTab {
  tab = open_with(register, "/renters")
  tab.set_storage_full(true)
  add_renter(tab)
  tab.set_storage_full(false)
  tab
}

test "a tab with an unsaved change is out of step once another saves, until it's reloaded" {
  tab = open_with_unsaved_renter(three_rentals())
  expect not says_out_of_step(tab)
  _ = record_rental(open_tab("/"), "Bolt")
  expect says_out_of_step(tab)
  expect try_rental(tab, "Cobb") == [] and tab.has_text(css("form"), "out of step")
  for button in ["Cancel", "Download it now"] { tab.click(button) }
  backup = tab.downloads()[0].body
  expect backup.contains("Dunn")
  expect ask_to_restore(tab, backup) == ["Bolt (R-004)"] and tab.is_visible(erasing(4))
  tab.click("Cancel")
  tab.reload()
  expect tab.has_text(css("hgroup"), "It has 4 rentals") and not take_backup(tab).contains("Dunn")
  _ = record_rental(tab, "Cobb")
  expect tab.address() == "/rentals/5"
}

test "a tab that's out of step counts its own mail, but its question counts what's saved" {
  tab = open_with_unsaved_renter(rented([autumn]))
  log_piece(open_tab("/"), "Adele Abernack", "2026-10-19")
  press_all(tab, "/backup")
  expect says_out_of_step(tab) and tab.has_text(css("hgroup"), "It has 1 rental and 0 mailings.")
  tab.click("Start empty")
  expect tab.is_visible(erasing(1, mailings: 1))
}

test "a rental that can't be saved is refused, and can be recorded once there's room" {
  tab = open_with_unsaved_renter(rented([autumn]))
  tab.set_storage_full(true)
  expect try_rental(tab, "Bolt") == [] and tab.has_text(css("form"), "couldn't save the rental")
  expect shown_choices(tab) == ["Gardeners", "Bolt"] and tab.value("Mail date 1") == "2026-10-15"
  if each(false, true) {
    for button in ["Cancel", "Download it now"] { tab.click(button) }
    kept = json.decode<Saved>(tab.downloads()[0].body).register
    expect kept.renters[3].name == "Dunn" and kept.rentals.size == 1 and kept.decoys.size == 3
    return
  }

  tab.set_storage_full(false)
  tab.click("Plant the decoys")
  tab.reload()
  expect tab.is_visible("Rental R-002 of Gardeners") and take_backup(tab).contains("Dunn")
  expect tab.browser_messages() == []
}

test "a refused rental leaves nothing unsaved, so its tab goes on following the others" {
  tab = open_with(three_rentals(), "/")
  tab.set_storage_full(true)
  expect try_rental(tab, "Cobb") == [] and tab.count(css(".notice")) == 0
  tab.set_storage_full(false)
  _ = record_rental(open_tab("/"), "Bolt")
  tab.click("Plant the decoys")
  expect tab.address() == "/rentals/5"
}

test "a tab that's out of step, even unawares, takes no change but restoring or starting over" {
  set_time_limit(120s)
  tab = open_tab("/renters")
  tab.set_storage_full(true)
  add_renter(tab)
  tab.set_storage_full(false)
  (unsaved, saved) = (take_backup(tab), saved_text(three_rentals()))
  tab.store(:unsent, "register", saved, is_heard: each(true, false))
  try_every_change(tab)
  press_all(tab, "/rentals/1", ["Archive"])
  expect says_out_of_step(tab) and take_backup(tab) == unsaved
  expect tab.stored(:unsent, "register") == saved

  tab.click("Start empty")
  expect tab.is_visible(erasing(3))
  for button in ["Erase and go on", "Renters"] { tab.click(button) }
  add_renter(tab)
  tab.reload()
  expect tab.texts(css("tbody td:first-child")) == ["Dunn"]
}

test "the question is about what's saved, even if this tab hadn't heard of it" {
  tab = open_with(rented([autumn]), "/renters")
  backup = take_backup(tab)
  tab.set_storage_full(each(true, false))
  press_all(tab, "/backup", ["Start empty", "Erase and go on"])
  tab.store(:unsent, "register", saved_text(with_anglers()), is_heard: false)
  expect ask_to_restore(tab, backup) == ["Bolt (R-002)", "Cobb (R-003)", "Dunn (R-004)"]
  expect tab.is_visible(erasing(4))
}

type Act = add_renter | add_rental | restore_own_backup | reload
data Turn { is_second_tab: Bool, act: Act, is_full: Bool }
type Turns = List<Turn> where it.size <= 5

// Decoys that have been shown may be in a renter's copy. The saved register keeps its rentals'
// decoys apart, so the harm is that it lacks such a rental, and the person was never told.
test "whichever saves fail, each rental that was shown stays saved until a question names it" (
  turns: Turns,
) {
  set_time_limit(180s)
  tabs = [open_with(rented([autumn]), "/"), open_tab("/")]
  var shown = saved_decoys(tabs[0]), has_unsaved = [false, false], is_behind = [false, false]
  for n, turn in turns {
    at = if turn.is_second_tab { 1 } else { 0 }
    (tab, before) = (tabs[at], tabs[at].stored(:unsent, "register"))
    tab.set_storage_full(turn.is_full)
    match turn.act {
      :add_renter => {
        press_all(tab, "/renters")
        add_renter(tab, name: "Renter {n}")
        if not is_behind[at] { has_unsaved[at] = turn.is_full }
      }
      :add_rental => {
        names = try_rental(tab, "Bolt")
        expect names.is_empty() == (turn.is_full or is_behind[at])
        if not names.is_empty() {
          shown.push(names)
          has_unsaved[at] = false
        }
      }
      :restore_own_backup => {
        saved = saved_decoys(tab)
        named = ask_to_restore(tab, take_backup(tab))
        expect tab.is_visible(erasing(saved.size))
        for id, names in saved {
          if named.any(it => it.contains(wording.rental_code(id))) {
            shown.retain(other => other != names)
          }
        }

        tab.click("Erase and go on")
        has_unsaved[at] = tab.count(css(".notice")) > 0
        is_behind[at] = false
      }
      :reload => {
        tab.reload()
        has_unsaved[at] = false
        is_behind[at] = false
      }
    }

    if has_unsaved[1 - at] and tab.stored(:unsent, "register") != before {
      is_behind[1 - at] = true
    }

    expect tabs.map(it => says_out_of_step(it)) == is_behind
    expect shown.all(names => saved_decoys(tab).has(names))
  }
}
