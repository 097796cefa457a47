// The registers that tests begin from, and short ways to add to one.
import ./docket { Finding, docket_of }
import ./follow_ups { Step }
import ./helpers { agreement, day, piece }
import ./records { Agreement, Mailbox, MailingList, Piece, Renter }
import ./register { Intake, Register }
import ./review { review_register }

// This is also the date in a page test.
pub const today = day("2027-03-01")
pub const autumn = agreement("2026-10-01", "2026-12-31", ["2026-10-15"])

// One list, whose agreements are with Acme, Bolt and Cobb in turn.
pub fn rented(agreements: [Agreement], mailboxes: Size = 5) -> Register {
  var register = Register()
  register.save_list(MailingList { name: "Gardeners", owner: "Seed Club" })
  for name in ["Acme", "Bolt", "Cobb"] { register.save_renter(Renter { name }) }
  for n in 1..=mailboxes {
    register.save_mailbox(Mailbox { keeper: "Keeper {n}", street: "{n} Elm St", town: "Lima, OH" })
  }

  for n, terms in agreements {
    _ = register.add_rental(0, Agreement { ..terms, renter: n % 3 }, today, 0)
  }

  register
}

// One list, rented three times. The rentals have the decoys 0 1 2, 0 3 4 and 1 3 5.
pub fn three_rentals() -> Register {
  rented([
    agreement("2026-10-01", "2026-12-31", ["2026-10-15"]),
    agreement("2026-12-01", "2027-04-30", ["2027-01-10", "2027-04-01"]),
    agreement("2027-02-01", "2027-05-31", ["2027-02-20"]),
  ])
}

// Adds a second list, Anglers, whose rental R-004 is to Dunn and has the decoys 6 7 8.
pub fn with_anglers() -> Register {
  var register = three_rentals()
  register.save_list(MailingList { name: "Anglers", owner: "Bait Club" })
  register.save_renter(Renter { name: "Dunn", contact: "Dee Marsh" })
  terms = agreement("2026-08-01", "2026-11-30", ["2026-08-15", "2026-10-01"])
  _ = register.add_rental(1, Agreement { ..terms, renter: 3 }, today, 0)
  register
}

// Acme's R-001 has had Card, which is mailing 1, and Letter, which is mailing 2 and an extra use.
pub fn usual_start() -> Register {
  var register = rented([autumn])
  log_pair(edit register, "Acme", "Card", "2026-10-19")
  log_pair(edit register, "Acme", "Letter", "2026-12-01")
  register
}

// Acme's R-001 is over, and has had Card at the decoys 1 and 2. Bolt's R-002 is still running.
pub fn one_over() -> Register {
  var register = rented([autumn, agreement("2027-02-01", "2027-05-31", ["2027-04-01"])])
  for decoy in 1..3 {
    log(edit register, "Acme", "Card", piece(decoy, "2026-10-19"))
  }

  register
}

// One of Acme's mailings has been logged as two, under different titles.
pub fn logged_twice() -> Register {
  var register = three_rentals()
  log(edit register, "Acme", "Catalog", piece(2, "2026-10-20"))
  log(edit register, "Acme", "Fall catalog", piece(1, "2026-10-22"))
  register
}

pub fn log(edit register: Register, sender: Str, title: Str, piece: Piece) {
  _ = register.log(Intake { sender, title, piece }, today)
}

// Logs a mailing that reached the decoys 0 and 1, which name R-001.
pub fn log_pair(
  edit register: Register,
  sender: Str,
  title: Str,
  arrived: Str,
  postmark: Str = "",
) {
  for decoy in 0..2 {
    log(edit register, sender, title, piece(decoy, arrived, postmark: postmark))
  }
}

pub fn findings_of(register: Register) -> List<Finding> {
  docket_of(register, review_register(register, today))
}

// Follows up the finding at that position, counting from the newest.
pub fn follow_up(
  edit register: Register,
  position: Size,
  step: Step,
  date: Str = "2027-03-01",
  note: Str = "As agreed",
) {
  register.follow_up([findings_of(register)[position]], day(date), step, note, today)
}
