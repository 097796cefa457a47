import ./helpers { agreement, day, piece }

const today = day("2026-03-01")
const spring = agreement("2026-02-01", "2026-06-30", ["2026-03-10"])

fn furnished() -> Register {
  var register = Register()
  register.save_list(MailingList { name: "Gardeners", owner: "Seed Club" })
  register.save_renter(Renter { name: "Acme" })
  register.save_mailbox(Mailbox { keeper: "Ann", street: "1 Elm St", town: "Lima, OH" })
  register
}

test "a name can't be entered twice, but its own record can be corrected" {
  var register = furnished()
  expect register.save_renter(Renter { name: " ACME" }) fails Refusal.name_taken
  register.save_renter(Renter { name: "ACME" }, id: 0)
  expect register.renters == [Renter { name: "ACME" }]
  expect register.save_renter(Renter { name: "Bolt" }, id: 1) fails Refusal.not_found
}

test "an agreement's dates have to make sense" {
  var register = furnished()
  for (wrong, refusal) in [
    (agreement("2026-03-02", "2026-06-30"), Refusal.starts_in_future),
    (agreement("2026-02-01", "2026-01-31"), Refusal.ends_before_start),
    (agreement("2026-02-01", "2026-06-30", ["2026-01-31"]), Refusal.mail_date_outside_term),
    (agreement("2026-02-01", "2026-06-30", ["2026-07-01"]), Refusal.mail_date_outside_term),
  ] {
    _ = register.add_rental(0, wrong, today, 1) catch e {
      expect e == refusal
      continue
    }

    panic("the rental was accepted")
  }

  one_day = agreement("2026-03-01", "2026-03-01", ["2026-03-01"])
  expect register.add_rental(0, one_day, today, 1) == 0
}

test "a register reads back as it was saved" {
  var register = furnished()
  for seed in 0..5 { _ = register.add_rental(0, spring, today, u32(seed)) }
  expect json.try_decode<Register>(json.encode(register)) == register
}

test "a file in which two rentals have the same decoys isn't a register" {
  var register = furnished()
  for seed in 0..2 { _ = register.add_rental(0, spring, today, u32(seed)) }
  saved = json.encode(register)
  expect saved.contains("[0,3,4]")
  for damaged in ["[2,1,0]", "[0,1,4]", "[0,3,3]", "[0,3,9]"] {
    expect json.try_decode<Register>(saved.replace("[0,3,4]", damaged)) is none
  }
}

// Decoys 0 to 2 are in the first list, and 3 to 5 in the second.
fn two_lists_rented() -> Register {
  var register = furnished()
  register.save_list(MailingList { name: "Anglers", owner: "Bait Club" })
  for list in 0..2 { _ = register.add_rental(list, spring, today, 1) }
  register
}

fn catalog(decoy: Size, arrived: Str, postmark: Str = "") -> Intake {
  Intake { sender: "Acme", title: "Catalog", piece: piece(decoy, arrived, postmark: postmark) }
}

test "pieces that look alike are one mailing, however they're typed" {
  var register = two_lists_rented()
  expect register.log(catalog(0, "2026-02-03"), today) == 1
  expect register.log(Intake { ..catalog(1, "2026-02-01"), sender: "ACME " }, today) == 1
  expect register.log(Intake { ..catalog(2, "2026-02-03"), title: "Postcard" }, today) == 2
  expect register.log(Intake { ..catalog(2, "2026-02-03"), sender: "Bolt" }, today) == 3
}

test "the three weeks are counted from the first piece, so monthly mailings don't run together" {
  var register = two_lists_rented()
  expect register.log(catalog(0, "2026-02-01"), today) == 1
  expect register.log(catalog(1, "2026-02-22"), today) == 1
  expect register.log(catalog(2, "2026-02-23"), today) == 2
  expect register.log(catalog(0, "2026-02-21"), today) == 2
}

test "the person can overrule the dates" {
  var register = two_lists_rented()
  expect register.log(catalog(0, "2026-02-01"), today) == 1
  expect register.log(catalog(1, "2026-03-01"), today, grouping: :part_of(1)) == 1
  expect register.log(catalog(0, "2026-02-02"), today, grouping: :apart_from(1)) == 2
  expect register.log(catalog(2, "2026-02-02"), today, grouping: :part_of(1)) == 1
}

test "a mailing to two lists is kept as one for each" {
  var register = two_lists_rented()
  expect register.log(catalog(0, "2026-02-01"), today) == 1
  expect register.log(catalog(3, "2026-02-01"), today, grouping: :part_of(1)) == 2
  expect register.merge(2, 1) fails Refusal.different_lists
}

test "a piece's dates have to make sense" {
  var register = two_lists_rented()
  expect register.log(catalog(0, "2026-03-02"), today) fails Refusal.arrives_in_future
  misdated = catalog(0, "2026-02-10", postmark: "2026-02-11")
  expect register.log(misdated, today) fails Refusal.postmark_after_arrival
  expect register.log(catalog(0, "2026-03-01", postmark: "2026-03-01"), today) == 1
}

test "a piece can be split off, merged back and removed" {
  var register = two_lists_rented()
  (first, second) = (catalog(0, "2026-02-01"), catalog(1, "2026-02-02"))
  for intake in [first, second] { _ = register.log(intake, today) }
  expect register.split_off(1, second.piece) == 2
  expect register.mailings.values().map(it => it.pieces) == [[first.piece], [second.piece]]
  register.merge(2, 1)
  expect register.mailings.values().map(it => it.pieces) == [[first.piece, second.piece]]
  expect register.merge(2, 1) fails Refusal.not_found
  register.remove_piece(1, first.piece)
  expect register.remove_piece(1, first.piece) fails Refusal.not_found
  register.remove_piece(1, second.piece)
  expect register.mailings.is_empty()
}
