// Decides which of the mailings that came stands for which agreed mail date.
import time { Date }
import ./records { Mailing, MailingId, days_in_the_mail }

// A mailing may go out this many days ahead of its agreed date without looking odd.
const days_of_leeway = 7

// `sent_by` is the mailing's postmark, or else the day that it came.
pub data Sighting { mailing: MailingId, sent_by: Date, is_postmarked: Bool = false }

pub fn sighting_of(id: MailingId, mailing: Mailing) -> Sighting {
  sent_by = mailing.sent_by()
  is_postmarked = mailing.pieces.any(piece => piece.postmark == sent_by)
  Sighting { mailing: id, sent_by, is_postmarked }
}

fn Sighting.may_have_gone_out_on(self, date: Date) -> Bool {
  0 <= time.days_between(date, @sent_by) <= if @is_postmarked { 0 } else { days_in_the_mail }
}

// The mailing is on schedule for these two days, by their numbers, and for those between.
fn Sighting.schedule(self) -> (Int, Int) {
  day = @sent_by.day_number()
  (day - days_in_the_mail, if @is_postmarked { day + days_of_leeway } else { day })
}

// Returns how many of the dates can each have a mailing of its own that's on schedule.
fn most_on_schedule(dates: [Date], sightings: [Sighting]) -> Int {
  var free = dates.map(date => date.day_number()).sorted()

  // The mailing whose days end first chooses first, and takes the date that's least use to the
  // rest.
  for (first, last) in sightings.map(it => it.schedule()).sorted_by(days => days.1) {
    at = free.partition_point(day => day < first)
    if at < free.size and free[at] <= last { _ = free.remove(at) }
  }

  dates.size - free.size
}

// Each of `dates` goes with the sighting at the same position.
pub data Pairing {
  dates: List<Date>,
  sightings: List<Sighting>,
  spare_dates: List<Date>,
  spare_sightings: List<Sighting>,
} where dates.size == sightings.size

pub spec fn sightings_of(sightings: [Sighting], id: MailingId) -> Int {
  sightings.count(seen => seen.mailing == id)
}

// Makes as many pairs as there can be, since a rental is for a number of uses whenever they're
// made. The dates only decide what's left over, which is chosen so that the most can be on
// schedule. Where that leaves a choice, the closest go together, and dates that are `overdue` keep
// the mail that may be theirs, since the others' may be on its way.
pub fn pair_up(dates: [Date], sightings: [Sighting], overdue: [Date] = []) -> Pairing {
  claim result.dates.size == min(dates.size, sightings.size)
  claim is_permutation(result.dates + result.spare_dates, dates)
  claim is_permutation(result.sightings + result.spare_sightings, sightings)
  claim every id: MailingId {
    sightings_of(result.sightings, id) + sightings_of(result.spare_sightings, id)
      == sightings_of(sightings, id)
  }

  // The pairs don't cross: an earlier mailing never stands for a later date.
  claim every i in 1..result.dates.size {
    result.dates[i - 1] <= result.dates[i]
      and result.sightings[i - 1].sent_by <= result.sightings[i].sent_by
  }

  dues = dues_of(overdue, sightings)
  most = most_on_schedule(dates, sightings)
  var open_dates: List<Date> = dates, open_sightings: List<Sighting> = sightings
  var paired_dates = List<Date>(), paired_sightings = List<Sighting>()
  var spare_dates = List<Date>(), spare_sightings = List<Sighting>()
  while not open_dates.is_empty() and not open_sightings.is_empty() {
    invariant is_permutation(paired_dates + (spare_dates + open_dates), dates)
    invariant is_permutation(paired_sightings + (spare_sightings + open_sightings), sightings)
    invariant every id: MailingId {
      sightings_of(paired_sightings, id)
          + sightings_of(spare_sightings, id)
          + sightings_of(open_sightings, id)
        == sightings_of(sightings, id)
    }

    invariant paired_dates.size + min(open_dates.size, open_sightings.size)
      == min(dates.size, sightings.size)

    (date_at, sighting_at) = closest_pair(open_dates, open_sightings, dues)

    // Each later pair can put one more on schedule, so this many have to be by now. Only the side
    // that has some to spare has a choice, and one that falls short now always would.
    needed = most - (min(open_dates.size, open_sightings.size) - 1)
    if open_dates.size > open_sightings.size
        and most_on_schedule(copy paired_dates + [open_dates[date_at]], sightings) < needed {
      spare_dates.push(open_dates.remove(date_at))
    } else if open_sightings.size > open_dates.size
        and most_on_schedule(dates, copy paired_sightings + [open_sightings[sighting_at]])
          < needed {
      spare_sightings.push(open_sightings.remove(sighting_at))
    } else {
      paired_dates.push(open_dates.remove(date_at))
      paired_sightings.push(open_sightings.remove(sighting_at))
    }
  }

  spare_dates.append(open_dates)
  spare_sightings.append(open_sightings)

  // Taking the closest first can cross two pairs over, which this puts right.
  paired_dates.sort()
  paired_sightings.sort_by(sighting => sighting.sent_by)
  Pairing { dates: paired_dates, sightings: paired_sightings, spare_dates, spare_sightings }
}

// The dates that are overdue, and the mailings that it takes to account for as many as can be.
data Dues { dates: Set<Date>, mailings: Set<MailingId> }

fn dues_of(overdue: [Date], sightings: [Sighting]) -> Dues {
  var mailings = Set<MailingId>()
  for date in overdue.sorted() {
    free = sightings.filter(it => it.may_have_gone_out_on(date) and not mailings.has(it.mailing))

    // The earliest is the one that a later date has least use for.
    if free.min_by(it => it.sent_by) is some(earliest) { _ = mailings.add(earliest.mailing) }
  }

  Dues { dates: Set.of(overdue), mailings }
}

fn closest_pair(dates: [Date], sightings: [Sighting], dues: Dues) -> (Size, Size) {
  require not dates.is_empty() and not sightings.is_empty()
  claim result.0 < dates.size and result.1 < sightings.size

  var best: (Size, Size) = (0, 0), least = misfit(dates[0], sightings[0], dues)
  for i, date in dates {
    for j, sighting in sightings {
      fit = misfit(date, sighting, dues)
      if fit < least { (best, least) = ((i, j), fit) }
    }
  }

  best
}

// Mailings often slip and are seldom brought forward, so any delay fits better than being well
// early. One that had already come by the date may have gone out weeks ahead of it.
fn misfit(date: Date, sighting: Sighting, dues: Dues) -> (Bool, Bool, Int) {
  delay = time.days_between(date, sighting.sent_by)
  is_needed_elsewhere = dues.mailings.has(sighting.mailing) and not dues.dates.has(date)
  distance = if delay < 0 and not sighting.is_postmarked {
    days_in_the_mail - delay
  } else {
    delay.abs()
  }

  (is_needed_elsewhere, delay < -days_of_leeway, distance)
}
