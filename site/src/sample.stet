// The made-up register that a first visit shows. It has one of everything that the page can find.
import time { Date }
import ./rules/records { Agreement, Mailbox, MailingList, Piece, Renter }
import ./rules/register { Intake, Register }

const mailboxes = [
  Mailbox { keeper: "Marta Ruiz", street: "418 Sycamore Bend", town: "Lima, OH 45801" },
  Mailbox { keeper: "Dev Patel", street: "PO Box 2207", town: "Dayton, OH 45401" },
  Mailbox { keeper: "June Okoro", street: "96 Lockkeeper St", town: "Akron, OH 44308" },
  Mailbox { keeper: "Walt Brenner", street: "7350 Windpump Rd", town: "Findlay, OH 45840" },
  Mailbox { keeper: "Tess Novak", street: "1265 Ferry Hill Ave", town: "Sandusky, OH 44870" },
]

const lists = [
  MailingList { name: "Great Lakes Gardeners", owner: "Maumee Seed Exchange" },
  MailingList { name: "Buckeye Anglers", owner: "Scioto Outdoor Press" },
  MailingList { name: "Ohio Valley Donors", owner: "Riverbend Pantry Fund" },
]

const renters = [
  Renter { name: "Harrow & Finch Bulbs", contact: "Nell Harrow" },
  Renter { name: "Tri-County Gutter Guard", contact: "Ray Dombrowski" },
  Renter { name: "Old Mill Cheese", contact: "Anke Yoder" },
  Renter { name: "Portage Mutual", contact: "Simon Achebe" },
  Renter { name: "Lakeshore Cruises", contact: "Bea Lindgren" },
  Renter { name: "Friends of the Towpath", contact: "Omar Said" },
]

// Days are counted from today, so that the sample never goes stale.
data Deal { list: Size, renter: Size, starts: Int, ends: Int, mail_dates: List<Int> }

const deals = [
  Deal { list: 0, renter: 0, starts: -200, ends: -50, mail_dates: [-185, -95] },
  Deal { list: 1, renter: 3, starts: -190, ends: -70, mail_dates: [-172, -90] },
  Deal { list: 0, renter: 1, starts: -165, ends: 15, mail_dates: [-150] },
  Deal { list: 1, renter: 4, starts: -140, ends: 40, mail_dates: [-118, 20] },
  Deal { list: 0, renter: 2, starts: -115, ends: 60, mail_dates: [-100, 35] },
  Deal { list: 2, renter: 5, starts: -105, ends: 45, mail_dates: [-85] },
  Deal { list: 2, renter: 3, starts: -75, ends: 30, mail_dates: [-52] },
]

// The sample can be added to, and any later rental is the person's own.
pub const rental_count = deals.size

// Each has the rental, the sender, the title, the day that it began to arrive, and which of the
// rental's decoys it reached. The pieces come a day apart.
const drops: List<(Size, Text, Text, Int, List<Size>)> = [
  (0, "Harrow & Finch Bulbs", "Tulip catalog", -178, [0, 1, 2]),
  (1, "Portage Mutual", "Boat insurance letter", -164, [0, 1, 2]),
  (2, "Tri-County Gutter Guard", "Free estimate card", -143, [0, 1, 2]),
  (4, "Old Mill Cheese", "Gift box catalog", -92, [0, 1]),
  (0, "Harrow & Finch Bulbs", "Dahlia catalog", -87, [1, 2]),
  (5, "Friends of the Towpath", "Annual appeal", -77, [0, 1, 2]),
  (6, "Portage Mutual", "Legacy planning kit", -44, [0]),
  (2, "Tri-County Gutter Guard", "Half-price coupon", -31, [0, 1]),
  (1, "Portage Mutual", "Rate review letter", -16, [0, 1, 2]),
  (2, "Sunrise Sunrooms", "Showroom invitation", -4, [2]),
]

pub fn sample_register(today: Date) -> Register {
  build(today) catch _ { panic("the sample breaks a rule of the register") }
}

fn build(today: Date) -> Register {
  var register = Register()
  for mailbox in mailboxes { register.save_mailbox(mailbox) }
  for list in lists { register.save_list(list) }
  for renter in renters { register.save_renter(renter) }
  for deal in deals {
    _ = register.add_rental(deal.list, deal.agreement(today), today, 2027)
  }

  for (rental, sender, title, arrived, reached) in drops {
    for days_later, position in reached {
      decoy = register.rentals[rental].decoys[position]
      piece = Piece { decoy, arrived: day_from(today, arrived + days_later) }
      _ = register.log(Intake { sender, title, piece }, today)
    }
  }

  register
}

fn Deal.agreement(self, today: Date) -> Agreement {
  Agreement {
    renter: @renter,
    starts: day_from(today, @starts),
    ends: day_from(today, @ends),
    mail_dates: @mail_dates.map(days => day_from(today, days)),
  }
}

fn day_from(today: Date, days: Int) -> Date {
  today.plus_days(days) else panic("the clock is at the end of the calendar")
}
