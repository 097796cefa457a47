import ./helpers { agreement, day }

const today = day("2026-03-01")
const spring = agreement("2026-02-01", "2026-06-30", ["2026-03-10"])

fn furnished() -> Register {
  var register = Register()
  register.save_list(MailingList { name: "Gardeners", owner: "Seed Club" })
  register.save_renter(Renter { name: "Acme" })
  register.save_mailbox(Mailbox { keeper: "Ann", street: "1 Elm St", town: "Lima, OH" })
  register
}

test "a name can't be entered twice, but its own record can be corrected" {
  var register = furnished()
  expect register.save_renter(Renter { name: " ACME" }) fails Refusal.name_taken
  register.save_renter(Renter { name: "ACME" }, id: 0)
  expect register.renters == [Renter { name: "ACME" }]
  expect register.save_renter(Renter { name: "Bolt" }, id: 1) fails Refusal.not_found
}

test "an agreement's dates have to make sense" {
  var register = furnished()
  for (wrong, refusal) in [
    (agreement("2026-03-02", "2026-06-30"), Refusal.starts_in_future),
    (agreement("2026-02-01", "2026-01-31"), Refusal.ends_before_start),
    (agreement("2026-02-01", "2026-06-30", ["2026-01-31"]), Refusal.mail_date_outside_term),
    (agreement("2026-02-01", "2026-06-30", ["2026-07-01"]), Refusal.mail_date_outside_term),
  ] {
    _ = register.add_rental(0, wrong, today, 1) catch e {
      expect e == refusal
      continue
    }

    panic("the rental was accepted")
  }

  one_day = agreement("2026-03-01", "2026-03-01", ["2026-03-01"])
  expect register.add_rental(0, one_day, today, 1) == 0
}

test "a register reads back as it was saved" {
  var register = furnished()
  for seed in 0..5 { _ = register.add_rental(0, spring, today, u32(seed)) }
  expect json.try_decode<Register>(json.encode(register)) == register
}

test "a file in which two rentals have the same decoys isn't a register" {
  var register = furnished()
  for seed in 0..2 { _ = register.add_rental(0, spring, today, u32(seed)) }
  saved = json.encode(register)
  expect saved.contains("[0,3,4]")
  for damaged in ["[2,1,0]", "[0,1,4]", "[0,3,3]", "[0,3,9]"] {
    expect json.try_decode<Register>(saved.replace("[0,3,4]", damaged)) is none
  }
}
