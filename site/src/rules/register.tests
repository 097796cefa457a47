import random
import ./helpers { agreement, day, piece }
import ./registers { follow_up, log, findings_of, rented, with_anglers }

const today = day("2026-03-01")
const spring = agreement("2026-02-01", "2026-06-30", ["2026-03-10"])

test "a name can't be entered twice, but its own record can be corrected" {
  var register = rented([], mailboxes: 1)
  expect register.save_renter(Renter { name: " ACME" }) fails Refusal.name_taken
  register.save_renter(Renter { name: "ACME" }, id: 0)
  expect register.renters
    == [Renter { name: "ACME" }, Renter { name: "Bolt" }, Renter { name: "Cobb" }]
  expect register.save_renter(Renter { name: "Dunn" }, id: 3) fails Refusal.not_found
}

test "an agreement's dates have to make sense" {
  var register = rented([], mailboxes: 1)
  for (wrong, refusal) in [
    (agreement("2026-03-02", "2026-06-30"), Refusal.starts_in_future),
    (agreement("2026-02-01", "2026-01-31"), Refusal.ends_before_start),
    (agreement("2026-02-01", "2026-06-30", ["2026-01-31"]), Refusal.mail_date_outside_term),
    (agreement("2026-02-01", "2026-06-30", ["2026-07-01"]), Refusal.mail_date_outside_term),
  ] {
    _ = register.add_rental(0, wrong, today, 1) catch e {
      expect e == refusal
      continue
    }

    panic("the rental was accepted")
  }

  one_day = agreement("2026-03-01", "2026-03-01", ["2026-03-01"])
  expect register.add_rental(0, one_day, today, 1) == 0
}

test "a register reads back as it was saved" {
  var register = rented([], mailboxes: 1)
  for seed in 0..5 { _ = register.add_rental(0, spring, today, u32(seed)) }
  expect json.try_decode<Register>(json.encode(register)) == register
}

test "a file in which two rentals have the same decoys isn't a register" {
  var register = rented([], mailboxes: 1)
  for seed in 0..2 { _ = register.add_rental(0, spring, today, u32(seed)) }
  saved = json.encode(register)
  expect saved.contains("[0,3,4]")
  for damaged in ["[2,1,0]", "[0,1,4]", "[0,3,3]", "[0,3,9]"] {
    expect json.try_decode<Register>(saved.replace("[0,3,4]", damaged)) is none
  }
}

// Decoys 0 to 2 are in the first list, and 3 to 5 in the second.
fn two_lists_rented() -> Register {
  var register = rented([], mailboxes: 1)
  register.save_list(MailingList { name: "Anglers", owner: "Bait Club" })
  for list in 0..2 { _ = register.add_rental(list, spring, today, 1) }
  register
}

fn catalog(decoy: Size, arrived: Str, postmark: Str = "") -> Intake {
  Intake { sender: "Acme", title: "Catalog", piece: piece(decoy, arrived, postmark: postmark) }
}

test "a decoy is reused unless it's had mail since the new rental's handover" {
  (arrived, decoys) = each(("2026-02-19", [0, 6, 7]), ("2026-02-20", [1, 6, 7]))
  var register = two_lists_rented()
  _ = register.log(catalog(0, arrived), today)
  id = register.add_rental(0, agreement("2026-02-20", "2026-06-30"), today, 1)
  expect register.rentals[id].decoys == decoys
}

test "pieces that look alike are one mailing, however they're typed" {
  var register = two_lists_rented()
  expect register.log(catalog(0, "2026-02-03"), today) == 1
  expect register.log(Intake { ..catalog(1, "2026-02-01"), sender: "ACME " }, today) == 1
  expect register.log(Intake { ..catalog(2, "2026-02-02"), title: " CATALOG" }, today) == 1
  expect register.log(Intake { ..catalog(2, "2026-02-03"), title: "Postcard" }, today) == 2
  expect register.log(Intake { ..catalog(2, "2026-02-03"), sender: "Bolt" }, today) == 3
}

// Types the words as a person might, in either case and with any spaces around them.
fn typed(words: [Str], edit rng: random.Rng) -> Text {
  spaces: List<Text> = [" ", "  ", "\t", "\u{a0}", " \u{2009}"]
  var text = " ".repeat(rng.below(2))
  for word in words {
    text.add(if rng.below(2) == 0 { word.upper_ascii() } else { word })
    text.add(spaces[rng.below(spaces.size)])
  }

  text
}

test "pieces are one mailing just if they have the same words" (seed: u32) {
  var rng = random.new(seed), register = two_lists_rented()
  register.save_renter(Renter { name: "Acme Seed Co" }, id: 0)
  for decoy in 0..3 {
    for (title, id) in [("Fall sale card", 1), ("Fall salecard", 2), ("Fall sale", 3)] {
      intake = Intake {
        sender: typed(["Acme", "Seed", "Co"], edit rng),
        title: typed(title.words().list(), edit rng),
        piece: piece(decoy, "2026-02-03"),
      }

      expect register.log(intake, today) == id
      expect register.is_in_renters_name(register.mailings[id], 0)
    }
  }
}

test "the three weeks are counted from the first piece, so monthly mailings don't run together" {
  var register = two_lists_rented()
  expect register.log(catalog(0, "2026-02-01"), today) == 1
  expect register.log(catalog(1, "2026-02-22"), today) == 1
  expect register.log(catalog(2, "2026-02-23"), today) == 2
  expect register.log(catalog(0, "2026-02-21"), today) == 2
}

// Logs the pieces in order, and returns the mailing that each went to.
fn grouped(intakes: [Intake]) -> List<MailingId> {
  var register = two_lists_rented(), ids = List<MailingId>()
  for intake in intakes { ids.push(register.log(intake, day("2027-03-01"))) }
  ids
}

test "a second piece for a decoy is a duplicate within three days, and otherwise a repeat" {
  first = catalog(0, "2026-10-19")
  expect grouped([first, catalog(0, each("2026-10-16", "2026-10-19", "2026-10-22"))]) == [1, 1]
  expect grouped([first, catalog(0, each("2026-10-15", "2026-10-23"))]) == [1, 2]

  // It only has to be close to one of that decoy's pieces, but another decoy's won't do.
  expect grouped([first, catalog(0, "2026-10-22"), catalog(0, "2026-10-25")]) == [1, 1, 1]
  expect grouped([first, catalog(1, "2026-10-22"), catalog(0, "2026-10-25")]) == [1, 1, 2]
}

test "two pieces are compared by their postmarks, if both have one" {
  first = catalog(0, "2026-10-19", postmark: "2026-10-15")
  expect grouped([first, catalog(0, "2026-10-27", postmark: "2026-10-15")]) == [1, 1]
  early = catalog(0, "2026-10-19", postmark: "2026-10-10")
  expect grouped([early, catalog(0, "2026-10-20", postmark: "2026-10-17")]) == [1, 2]
  expect grouped([early, catalog(0, "2026-10-20")]) == [1, 1]
  expect grouped([catalog(0, "2026-10-20"), early]) == [1, 1]
}

test "a piece joins the nearest mailing that it doesn't repeat" {
  expect grouped([
    catalog(0, "2026-10-19"),
    catalog(0, "2026-11-02"),
    catalog(1, "2026-10-28"),
    catalog(1, "2026-11-03"),
  ]) == [1, 2, 2, 1]
}

test "a piece that's midway joins the mailing that first arrived, whichever was logged first" {
  (earlier, later) = (catalog(0, "2026-10-19"), catalog(0, "2026-10-29"))
  expect grouped([earlier, later, catalog(1, "2026-10-24")]) == [1, 2, 1]
  expect grouped([later, earlier, catalog(1, "2026-10-24")]) == [1, 2, 2]
}

test "a second drop that only reaches another decoy still looks like one mailing" {
  expect grouped([
    catalog(0, "2026-10-19", postmark: "2026-10-15"),
    catalog(1, "2026-11-02", postmark: "2026-10-29"),
  ]) == [1, 1]
}

// A piece's dates are days from the start of 2026.
data Drawn { decoy: Size, arrived: Int, transit: Int? }

fn Drawn.gap(self, other: Drawn) -> Int {
  lag = if @transit is some(mine) and other.transit is some(theirs) { mine - theirs } else { 0 }
  (@arrived - other.arrived - lag).abs()
}

fn Drawn.postmark(self) -> Int? { @arrived - try @transit }

// Returns the position of the group that the piece joins. It shares no code with the register.
fn plain_choice(groups: [List<Drawn>], drawn: Drawn) -> Size? {
  if drawn.postmark() is some(day) and nearest(groups, drawn, 60, day) is some(position) {
    return position
  }

  nearest(groups, drawn, 21, none)
}

fn nearest(groups: [List<Drawn>], drawn: Drawn, reach: Int, postmark: Int?) -> Size? {
  for distance in 0..=reach {
    for first_day in [drawn.arrived - distance, drawn.arrived + distance] {
      for position, group in groups {
        if postmark is not none and group.all(it => it.postmark() != postmark) { continue }
        gaps = group.filter(it => it.decoy == drawn.decoy).map(it => it.gap(drawn))
        if group.map(it => it.arrived).min() == first_day
            and (gaps.is_empty() or gaps.any(gap => gap <= 3)) {
          return position
        }
      }
    }
  }

  none
}

test "pieces are grouped as a plain model groups them, in whatever order they come" (seed: u32) {
  var rng = random.new(seed), groups = List<List<Drawn>>()
  var intakes = List<Intake>(), expected = List<MailingId>()
  has_stragglers = each(false, true)
  for _ in 0..16 {
    // Stragglers were mailed on one of a few days, so that their postmarks often match.
    came = rng.below(60)
    days = if has_stragglers { came + rng.below(6) } else { rng.below(12) }
    transit: Int? = if rng.below(2) == 0 { days } else { none }
    drawn = Drawn { decoy: rng.below(3), arrived: came, transit }
    position = plain_choice(groups, drawn) else groups.size
    if position == groups.size { groups.push([]) }
    groups[position].push(drawn)
    expected.push(position + 1)

    arrived = day("2026-01-01").plus_days(drawn.arrived) else panic("that's in 2026")
    postmark = if transit is not none { arrived.plus_days(-days) } else { none }
    sent = Piece { decoy: drawn.decoy, arrived, postmark }
    intakes.push(Intake { sender: "Acme", title: "Catalog", piece: sent })
  }

  expect grouped(intakes) == expected
}

test "the person can overrule the dates" {
  var register = two_lists_rented()
  expect register.log(catalog(0, "2026-02-01"), today) == 1
  expect register.log(catalog(1, "2026-03-01"), today, grouping: :part_of(1)) == 1
  expect register.log(catalog(0, "2026-02-02"), today, grouping: :apart_from(1)) == 2
  expect register.log(catalog(2, "2026-02-02"), today, grouping: :part_of(1)) == 1
}

test "a mailing to two lists is kept as one for each" {
  var register = two_lists_rented()
  expect register.log(catalog(0, "2026-02-01"), today) == 1
  expect register.log(catalog(3, "2026-02-01"), today, grouping: :part_of(1)) == 2
  expect register.merge(2, 1) fails Refusal.different_lists
}

test "a piece's dates have to make sense" {
  var register = two_lists_rented()
  expect register.log(catalog(0, "2026-03-02"), today) fails Refusal.arrives_in_future
  misdated = catalog(0, "2026-02-10", postmark: "2026-02-11")
  expect register.log(misdated, today) fails Refusal.postmark_after_arrival
  expect register.log(catalog(0, "2026-03-01", postmark: "2026-03-01"), today) == 1
}

test "a piece can be split off, merged back and removed" {
  var register = two_lists_rented()
  (first, second) = (catalog(0, "2026-02-01"), catalog(1, "2026-02-02"))
  for intake in [first, second] { _ = register.log(intake, today) }
  expect register.split_off(1, second.piece) == 2
  expect register.mailings.values().map(it => it.pieces) == [[first.piece], [second.piece]]
  register.merge(2, 1)
  expect register.mailings.values().map(it => it.pieces) == [[first.piece, second.piece]]
  expect register.merge(2, 1) fails Refusal.not_found
  register.remove_piece(1, first.piece)
  expect register.remove_piece(1, first.piece) fails Refusal.not_found
  register.remove_piece(1, second.piece)
  expect register.mailings.is_empty()
}

// Each list has had one mailing, and each kind of record is there at least twice.
fn saved_text() -> Text {
  var register = two_lists_rented()
  register.save_mailbox(Mailbox { keeper: "Bo", street: "2 Oak St", town: "Lima, OH" })
  for intake in [
    catalog(0, "2026-02-10"),
    catalog(1, "2026-02-11", postmark: "2026-02-09"),
    catalog(3, "2026-02-12"),
  ] {
    _ = register.log(intake, today)
  }

  json.encode(register)
}

fn flaw_after(was: Str, now: Str) -> Flaw? {
  expect saved_text().contains(was)
  json.decode<Register>(saved_text().replace(was, now)).flaw()
}

test flaw_after {
  "Bolt", "Dunn"                        => none
  "Bolt", " "                           => :blank
  "Anglers", ""                         => :blank
  "Bait Club", ""                       => :blank
  `"Bo"`, `""`                          => :blank
  "2 Oak St", ""                        => :blank
  "Lima, OH", ""                        => :blank
  `"sender":"Acme"`, `"sender":""`      => :blank
  "Maxine Pettibone", ""                => :blank
  "Catalog", ""                         => :blank
  "Maxine Pettibone", "ALTON abernack"  => :same_decoy_name
  "Maxine Pettibone", "Alton Abernack " => :same_decoy_name
  "Anglers", "gardeners"                => :same_record
  "Bolt", "ACME"                        => :same_record
  "2 Oak St", "1 ELM ST"                => :same_record
  "2026-06-30", "2026-01-31"            => :ends_before_start
  "2026-06-30", "2026-03-09"            => :mail_date_outside_term
  "2026-06-30", "2026-03-10"            => none
  "2026-03-10", "2026-01-31"            => :mail_date_outside_term
  `"decoy":1`, `"decoy":4`              => :mixed_lists
  `"decoy":1`, `"decoy":2`              => none
  "2026-02-09", "2026-02-12"            => :postmark_after_arrival
  "2026-02-09", "2026-02-11"            => none
  `[2,{`, `[0,{`                        => :misnumbered
}

test "a backup's next mailing can't be numbered below 1" {
  saved = json.encode(rented([], mailboxes: 1)).replace(`"next_mailing":1`, `"next_mailing":0`)
  expect json.decode<Register>(saved).flaw() == :misnumbered
}

// Mailing 2 was billed and has gone. There's also a follow-up to its check, and to one finding of
// each other shape. R-004 is of another list.
fn followed_up_text() -> Text {
  var register = with_anglers()
  log(edit register, "Zed", "Card", piece(2, "2026-10-19"))
  log(edit register, "Acme", "Letter", piece(2, "2026-12-01"))
  follow_up(edit register, 1, :billed(250), date: "2027-02-25")
  register.merge(2, 1)
  log(edit register, "Bolt", "Flyer", piece(3, "2027-02-05"))
  for position in 0..5 { follow_up(edit register, position, :closed) }
  json.encode(register)
}

fn follow_up_flaw_after(was: Str, now: Str) -> Flaw? {
  expect followed_up_text().contains(was)
  register = json.try_decode<Register>(followed_up_text().replace(was, now)) else return :unreadable
  register.flaw()
}

test follow_up_flaw_after {
  "250.00", "0.01"                             => none
  "2027-02-25", "2099-01-01"                   => none
  "250.00", "0"                                => :unfit_follow_up
  "250.00", "-1"                               => :unfit_follow_up
  "250.00", "1000000.01"                       => :unfit_follow_up
  "250.00", "12.345"                           => :unreadable
  "As agreed", " "                             => :unfit_follow_up
  `"closed"`, `"written_to"`                   => :unfit_follow_up
  `"extra"`, `"late"`                          => none
  `"closed"`, `{"billed":5}`                   => :unfit_follow_up
  `"rental":3`, `"rental":4`                   => :unreadable
  `"renter":3,"agreed"`, `"renter":4,"agreed"` => :unreadable
  `"mailing":2`, `"mailing":4`                 => :unreadable
  `"mailing":2`, `"mailing":0`                 => :impossible_finding
  `"rental":0,"renter":0,"mailing":1`, `"rental":3,"renter":0,"mailing":1` => :impossible_finding
  `"Letter"`, `""`                             => :impossible_finding
  `"title":""`, `"title":"Card"`               => :impossible_finding
  `},"Zed"]`, `},""]`                          => :impossible_finding
  "[3,[1,2]]", "[3,[]]"                        => none
  "[3,[1,2]]", "[3,[1]]"                       => :impossible_finding
  "[3,[1,2]]", "[3,[2,1]]"                     => :impossible_finding
  "[3,[1,2]]", "[3,[0,1,2]]"                   => :impossible_finding
  "[3,[1,2]]", "[3,[1,4]]"                     => :unreadable
  `"mailing":2},0]`, `"mailing":2},1]`         => :unreadable
  `"mailing":2},0]`, `"mailing":1},0]`         => :impossible_finding
  `{"billed":250.00}`, `"closed"`              => :impossible_finding
}

type Numbering = log_anew | log_alike | split

test "the last numbers are each used once, and then what needs one changes nothing" (
  steps: List<Numbering>,
) {
  var left = each(0..3), register = two_lists_rented()
  for decoy in 0..3 { _ = register.log(catalog(decoy, "2026-02-01"), today) }
  next = `"next_mailing":` + "{Int.max_value() - left}"
  register = json.decode<Register>(json.encode(register).replace(`"next_mailing":2`, next))
  for n, step in steps {
    was = copy register
    intake = catalog(0, "2026-02-01")
    id = match step {
      :log_anew => register.log(Intake { ..intake, title: "Number {n}" }, today)
      :log_alike => register.log(intake, today)
      :split => register.split_off(1, register.mailings[1].pieces[0])
    } catch _ {
      expect step != :log_alike and left == 0 and register == was
      continue
    }

    if step != :log_alike {
      expect left > 0 and id == Int.max_value() - left
      left -= 1
    }
  }
}

test "a rental can only be archived after its last day to mail" {
  var register = two_lists_rented()
  expect register.archive(0, day(each("2026-03-01", "2026-06-30"))) fails Refusal.not_over
  expect register.archive(2, day("2026-07-01")) fails Refusal.not_found
  expect register == two_lists_rented()
  register.archive(1, day("2026-07-01"))
  expect register.rentals.map(it => it.is_archived) == [false, true]
}

test "archiving a rental and bringing it back leaves the saved text as it was" {
  var register = json.decode<Register>(followed_up_text())
  id = each(0..4)
  for _ in 0..each(1, 2) { register.archive(id, day("2027-06-01")) }
  expect json.encode(register) != followed_up_text()
  register.bring_back(id)
  expect json.encode(register) == followed_up_text()
}

test "an archived rental stays so when it's amended, and its backup is sound" {
  var register = two_lists_rented()
  register.archive(0, day("2026-07-01"))
  register.amend(0, agreement("2026-02-01", "2027-06-30"), day("2026-07-01"))
  read = json.decode<Register>(json.encode(register))
  expect read.rentals[0].is_archived and read.flaw() is none
}

test "archiving doesn't free a decoy that came from a backup, or has had mail since the handover" {
  (is_restored, is_mailed) = each((false, false), (true, false), (false, true))
  var register = if is_restored { two_lists_rented().restored() } else { two_lists_rented() }
  if is_mailed {
    for decoy in 0..3 { _ = register.log(catalog(decoy, "2026-02-10"), today) }
  }

  register.archive(0, day("2026-07-01"))
  id = register.add_rental(0, spring, day("2026-07-01"), 1)
  expect register.rentals[id].decoys == if is_restored or is_mailed { [6, 7, 8] } else { [0, 6, 7] }
}

test "archiving any of the rentals changes no verdict, account, finding or follow-up" {
  was = json.decode<Register>(followed_up_text())
  var register = copy was
  chosen = each(1..16)
  for id in 0..4 {
    if (chosen >> id) & 1 == 1 { register.archive(id, day("2027-06-01")) }
  }

  expect review_register(register, registers.today) == review_register(was, registers.today)
  expect findings_of(register) == findings_of(was)
}
