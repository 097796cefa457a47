import ../screens/fixture { autumn, log, rented, today }
import ./helpers { agreement, day, piece }
import ./review { review_register }

fn subjects(register: Register) -> List<Subject> {
  docket_of(register, review_register(register, today)).map(it => it.subject)
}

test "each kind of finding has its subject, and the newest is first" {
  var register = rented([autumn, autumn, autumn])
  log(edit register, "Zed", "Card", piece(2, "2026-10-19"))
  log(edit register, "Acme", "Letter", piece(2, "2026-12-01"))
  log(edit register, "Acme", "Flyer", piece(2, "2027-02-01"))
  log(edit register, "Bolt", "Coupon", piece(0, "2026-10-20"))
  expect subjects(register) == [
    :late_and_extra(Use { rental: 0, renter: 0, mailing: 3 }),
    :extra(Use { rental: 0, renter: 0, mailing: 2 }),
    :untraced(4, [0, 1]),
    :other_sender(Use { rental: 0, renter: 0, mailing: 1 }, "Zed"),
    :missing(Gap { rental: 2, renter: 2, agreed: day("2026-10-15") }),
    :unconfirmed(Gap { rental: 1, renter: 1, agreed: day("2026-10-15") }),
  ]
}

test "twins are counted for each rental, date and label" {
  twice = agreement("2026-10-01", "2026-12-31", ["2026-10-15", "2026-10-15", "2026-10-15"])
  var register = rented([twice, autumn, autumn])
  log(edit register, "Acme", "Card", piece(0, "2026-10-19"))
  gap = Gap { rental: 0, renter: 0, agreed: day("2026-10-15") }
  expect subjects(register)[1..] == [
    :missing(gap),
    :missing(Gap { ..gap, twin: 1 }),
    :missing(Gap { ..gap, rental: 2, renter: 2 }),
    :unconfirmed(gap),
    :unconfirmed(Gap { ..gap, rental: 1, renter: 1 }),
  ]
}
