// Sets what a rental was allowed against what was traced to it.
import time { Date }
import ./pairing { Sighting, sightings_of }
import ./records { Mailing, MailingId, days_in_the_mail }

pub table Standing | label: Str       | is_use: Bool | is_late: Bool | is_extra: Bool {
  allowed          | "Allowed"        | true         | false         | false
  late             | "Late use"       | true         | true          | false
  extra            | "Extra use"      | true         | false         | true
  late_and_extra   | "Late and extra" | true         | true          | true
  missing          | "Never arrived"  | false        | false         | false
  unconfirmed      | "Unconfirmed"    | false        | false         | false
  awaited          | "Awaited"        | false        | false         | false
}

claim every standing: Standing {
  standing.is_use == (standing is :allowed | :late | :extra | :late_and_extra)
}

pub fn Standing.is_breach(self) -> Bool {
  claim result == (self is :late | :extra | :late_and_extra)

  @is_late or @is_extra
}

// One line of a rental's account: an agreed mailing, a mailing that came, or the two together.
pub data Entry { standing: Standing, agreed: Date? = none, sighting: Sighting? = none }

// Whether the mailing must have gone out after the rental's last day. Without a postmark, it gets
// the benefit of the doubt for as long as mail can take.
pub fn is_late(mailing: Mailing, ends: Date) -> Bool {
  // Nobody is accused if any piece shows that the mailing may have gone out in time.
  claim if result {
    every piece in mailing.pieces {
      piece.arrived > ends and (if piece.postmark is some(day) { day > ends })
    }
  }

  claim if every piece in mailing.pieces { piece.postmark is none } {
    result == every piece in mailing.pieces { time.days_between(ends, piece.arrived) > 21 }
  }

  claim if any piece in mailing.pieces { piece.postmark is not none } {
    result == every piece in mailing.pieces { piece.sent_by() > ends }
  }

  allowance = if mailing.pieces.any(piece => piece.postmark is not none) {
    0
  } else {
    days_in_the_mail
  }

  mailing.pieces.all(piece => time.days_between(ends, piece.sent_by()) > allowance)
}

pub fn is_overdue(agreed: Date, today: Date) -> Bool {
  claim result == (today.day_number() > agreed.day_number() + 21)

  time.days_between(agreed, today) > days_in_the_mail
}

// The mailings that bear on one rental. The doubtful ones may be its own, but aren't traced to it.
pub data RentalMail { on_time: List<Sighting>, late: List<Sighting>, doubtful: List<Sighting> }

pub fn tally(entries: [Entry], standing: Standing) -> Int {
  entries.count(entry => entry.standing == standing)
}

pub spec fn lines_for(entries: [Entry], agreed: Date) -> Int {
  entries.count(entry => entry.agreed == agreed)
}

pub spec fn citations(entries: [Entry], standing: Standing, id: MailingId) -> Int {
  entries.count(entry => entry.standing == standing and entry.sighting?.mailing == id)
}

// Whether the extra uses are those that the records give, with no regard to the day.
pub spec fn has_the_extras_of(entries: [Entry], mail_dates: [Date], mail: RentalMail) -> Bool {
  if mail.on_time.size + mail.late.size <= mail_dates.size {
    return every id: MailingId {
      citations(entries, :extra, id) == 0 and citations(entries, :late_and_extra, id) == 0
    }
  }

  on_time_pairs = pairing.pair_up(mail_dates, mail.on_time)
  late_pairs = pairing.pair_up(on_time_pairs.spare_dates, mail.late)
  every id: MailingId {
    citations(entries, :extra, id) == sightings_of(on_time_pairs.spare_sightings, id)
      and citations(entries, :late_and_extra, id) == sightings_of(late_pairs.spare_sightings, id)
  }
}

// The agreed dates go first to the uses that were in time, and then to the late ones. A doubtful
// mailing is never counted as a use, but it keeps one date from being reported as missing.
pub fn settle(mail_dates: [Date], mail: RentalMail, today: Date) -> List<Entry> {
  spec uses = mail.on_time.size + mail.late.size
  spec unused = max(0, mail_dates.size - uses)

  // Each mailing is one use, and the extra ones are just those past the agreed number.
  claim tally(result, :allowed) + tally(result, :extra) == mail.on_time.size
  claim tally(result, :late) + tally(result, :late_and_extra) == mail.late.size
  claim tally(result, :extra) + tally(result, :late_and_extra) == max(0, uses - mail_dates.size)
  claim tally(result, :allowed) == min(mail.on_time.size, mail_dates.size)

  // Every agreed mailing that's left is listed, and it's awaited just until it's overdue.
  claim tally(result, :missing) + tally(result, :unconfirmed) + tally(result, :awaited) == unused
  claim every entry in result { entry.suits(today) }

  // Each agreed date has one line, and each line cites a mailing of the kind that its label says.
  claim every date: Date { lines_for(result, date) == mail_dates.count_of(date) }

  claim every id: MailingId {
    citations(result, :allowed, id) + citations(result, :extra, id)
      == sightings_of(mail.on_time, id)
  }

  claim every id: MailingId {
    citations(result, :late, id) + citations(result, :late_and_extra, id)
      == sightings_of(mail.late, id)
  }

  claim every id: MailingId {
    citations(result, :unconfirmed, id) <= sightings_of(mail.doubtful, id)
  }

  // Nothing is said never to have arrived while there's a doubtful mailing left that could be it.
  claim tally(result, :missing) == 0 or tally(result, :unconfirmed) == mail.doubtful.size
  claim tally(result, :unconfirmed) <= mail.doubtful.size

  claim has_the_extras_of(result, mail_dates, mail)

  // The day can only decide which dates go unfilled, and if there's an extra use, none does.
  on_time_pairs = if mail.on_time.size + mail.late.size > mail_dates.size {
    pairing.pair_up(mail_dates, mail.on_time)
  } else {
    all_overdue = mail_dates.filter(date => is_overdue(date, today))
    pairing.pair_up(mail_dates, mail.on_time, overdue: all_overdue)
  }

  late_pairs = pairing.pair_up(on_time_pairs.spare_dates, mail.late)
  overdue = late_pairs.spare_dates.filter(date => is_overdue(date, today))
  awaited = late_pairs.spare_dates.filter(date => not is_overdue(date, today))
  doubtful_pairs = pairing.pair_up(overdue, mail.doubtful)
  proof permutation_partition(
    late_pairs.spare_dates,
    date => is_overdue(date, today),
    date => not is_overdue(date, today),
  )

  var entries = List<Entry>()
  add(edit entries, :allowed, on_time_pairs.dates, on_time_pairs.sightings)
  add(edit entries, :extra, [], on_time_pairs.spare_sightings)
  add(edit entries, :late, late_pairs.dates, late_pairs.sightings)
  add(edit entries, :late_and_extra, [], late_pairs.spare_sightings)
  add(edit entries, :unconfirmed, doubtful_pairs.dates, doubtful_pairs.sightings)
  add(edit entries, :missing, doubtful_pairs.spare_dates, [])
  add(edit entries, :awaited, awaited, [])
  entries
}

// Adds an entry for each of the dates or the sightings, which go together where there are both.
fn add(edit entries: List<Entry>, standing: Standing, dates: [Date], sightings: [Sighting]) {
  spec added = max(dates.size, sightings.size)
  claim every each: Standing {
    tally(entries, each) == tally(old entries, each) + (if each == standing { added } else { 0 })
  }

  claim every entry in entries {
    (old entries).has(entry)
      or (entry.standing == standing
        and (sightings.size > dates.size or entry.is_for_one_of(dates)))
  }

  claim every date: Date {
    lines_for(entries, date) == lines_for(old entries, date) + dates.count_of(date)
  }

  claim every each: Standing {
    every id: MailingId {
      citations(entries, each, id)
        == citations(old entries, each, id)
          + (if each == standing { sightings_of(sightings, id) } else { 0 })
    }
  }

  for i in 0..max(dates.size, sightings.size) {
    invariant every date: Date {
      lines_for(entries, date)
        == lines_for(old entries, date) + dates[..min(i, dates.size)].count_of(date)
    }

    invariant every each: Standing {
      every id: MailingId {
        citations(entries, each, id)
          == citations(old entries, each, id)
            + (if each == standing {
              sightings_of(sightings[..min(i, sightings.size)], id)
            } else {
              0
            })
      }
    }

    entries.push(Entry { standing, agreed: dates.get(i), sighting: sightings.get(i) })
  }
}

spec fn Entry.is_for_one_of(self, dates: [Date]) -> Bool {
  @agreed is some(date) and dates.has(date)
}

pub spec fn Entry.suits(self, today: Date) -> Bool {
  @standing.is_use or (@agreed is some(date) and (@standing == :awaited) != is_overdue(date, today))
}

// The day that the entry is listed under.
pub fn Entry.date(self) -> Date {
  if @standing.is_use and @sighting is some(seen) { return seen.sent_by }
  @agreed else panic("an entry that isn't a use has an agreed date")
}
