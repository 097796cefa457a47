// Decides which of the mailings that came stands for which agreed mail date.
//
// A rental is for a number of uses, whenever they're made, so there are as many pairs as there can
// be. All that there is to choose is which dates or mailings are left over. Three measures choose
// them, in this order, and each only has a say where those before it leave a choice:
//
// 1. Schedule: as many dates as possible can each have a mailing that's on schedule.
// 2. Dues: a date that's overdue keeps the mail that may be its own.
// 3. Misfit: the closest go together.
//
// A postmark gives the very day that a mailing went out, while an arrival only shows that it went
// out at some time in the three weeks before. The measures ask different questions about that day,
// so each says below what it makes of a postmark.
import time { Date }
import ./records { Mailing, MailingId, days_in_the_mail }

// A mailing may go out this many days ahead of its agreed date without looking odd.
const days_of_leeway = 7

// `sent_by` is the mailing's postmark, or else the day that it came.
pub data Sighting { mailing: MailingId, sent_by: Date, is_postmarked: Bool = false }

pub fn sighting_of(id: MailingId, mailing: Mailing) -> Sighting {
  sent_by = mailing.sent_by()
  is_postmarked = mailing.pieces.any(piece => piece.postmark == sent_by)
  Sighting { mailing: id, sent_by, is_postmarked }
}

// Each of `dates` goes with the sighting at the same position.
pub data Pairing {
  dates: List<Date>,
  sightings: List<Sighting>,
  spare_dates: List<Date>,
  spare_sightings: List<Sighting>,
} where dates.size == sightings.size

pub spec fn sightings_of(sightings: [Sighting], id: MailingId) -> Int {
  sightings.count(seen => seen.mailing == id)
}

// Takes the date and the mailing that fit best, again and again. They're kept if the schedule
// allows that, or if nothing can be spared. Otherwise the one from the longer list is left over.
pub fn pair_up(dates: [Date], sightings: [Sighting], overdue: [Date] = []) -> Pairing {
  claim result.dates.size == min(dates.size, sightings.size)
  claim is_permutation(result.dates + result.spare_dates, dates)
  claim is_permutation(result.sightings + result.spare_sightings, sightings)
  claim every id: MailingId {
    sightings_of(result.sightings, id) + sightings_of(result.spare_sightings, id)
      == sightings_of(sightings, id)
  }

  // The pairs don't cross: an earlier mailing never stands for a later date.
  claim every i in 1..result.dates.size {
    result.dates[i - 1] <= result.dates[i]
      and result.sightings[i - 1].sent_by <= result.sightings[i].sent_by
  }

  schedule = Schedule { dates, sightings, misses: fewest_misses(dates, sightings) }
  dues = dues_of(overdue, sightings)
  var open_dates: List<Date> = dates, open_sightings: List<Sighting> = sightings
  var paired_dates = List<Date>(), paired_sightings = List<Sighting>()
  var spare_dates = List<Date>(), spare_sightings = List<Sighting>()
  while not open_dates.is_empty() and not open_sightings.is_empty() {
    invariant is_permutation(paired_dates + (spare_dates + open_dates), dates)
    invariant is_permutation(paired_sightings + (spare_sightings + open_sightings), sightings)
    invariant every id: MailingId {
      sightings_of(paired_sightings, id)
          + sightings_of(spare_sightings, id)
          + sightings_of(open_sightings, id)
        == sightings_of(sightings, id)
    }

    invariant paired_dates.size + min(open_dates.size, open_sightings.size)
      == min(dates.size, sightings.size)

    (date_at, sighting_at) = closest_pair(open_dates, open_sightings, dues)
    surplus_dates = open_dates.size - open_sightings.size
    is_kept = surplus_dates == 0
      or schedule.allows(
        copy paired_dates + [open_dates[date_at]],
        copy paired_sightings + [open_sightings[sighting_at]],
      )

    if is_kept {
      paired_dates.push(open_dates.remove(date_at))
      paired_sightings.push(open_sightings.remove(sighting_at))
    } else if surplus_dates > 0 {
      spare_dates.push(open_dates.remove(date_at))
    } else {
      spare_sightings.push(open_sightings.remove(sighting_at))
    }
  }

  spare_dates.append(open_dates)
  spare_sightings.append(open_sightings)

  // Taking the closest first can cross two pairs over, which this puts right.
  paired_dates.sort()
  paired_sightings.sort_by(sighting => sighting.sent_by)
  Pairing { dates: paired_dates, sightings: paired_sightings, spare_dates, spare_sightings }
}

// The first measure. A miss is a pair that isn't on schedule, and `misses` is how many can't be
// helped, whatever is left over.
data Schedule { dates: [Date], sightings: [Sighting], misses: Int }

// Whether these can all be kept without adding a miss. The whole of the shorter list is kept in the
// end, so only what's kept of the longer one makes a difference. Keeping more never takes a miss
// away, so what's refused now would be later too.
fn Schedule.allows(self, kept_dates: [Date], kept_sightings: [Sighting]) -> Bool {
  if @dates.size > @sightings.size {
    fewest_misses(kept_dates, @sightings) <= @misses
  } else {
    fewest_misses(@dates, kept_sightings) <= @misses
  }
}

// Returns how many pairs have to be off schedule, once there are as many as there can be.
fn fewest_misses(dates: [Date], sightings: [Sighting]) -> Int {
  var free = dates.map(date => date.day_number()).sorted()

  // The mailing whose days end first chooses first, and takes the date that's least use to the
  // rest.
  for (first, last) in sightings.map(it => it.days_on_schedule()).sorted_by(days => days.1) {
    at = free.partition_point(day => day < first)
    if at < free.size and free[at] <= last { _ = free.remove(at) }
  }

  on_schedule = dates.size - free.size
  min(dates.size, sightings.size) - on_schedule
}

// Returns the first and last dates, by their numbers, for which the mailing is on schedule. This
// asks whether its timing is ordinary, so any mailing may be three weeks behind. Only a postmark
// can show that one was just a little early, so only a postmark gets the leeway.
fn Sighting.days_on_schedule(self) -> (Int, Int) {
  day = @sent_by.day_number()
  (day - days_in_the_mail, if @is_postmarked { day + days_of_leeway } else { day })
}

// The second measure: the dates that are overdue, and the mailings that it takes to account for as
// many as can be. Those aren't given to another date, whose own mail may still be on its way.
data Dues { dates: Set<Date>, mailings: Set<MailingId> }

fn dues_of(overdue: [Date], sightings: [Sighting]) -> Dues {
  var mailings = Set<MailingId>()
  for date in overdue.sorted() {
    free = sightings.filter(it => it.may_have_gone_out_on(date) and not mailings.has(it.mailing))

    // The earliest is the one that a later date has least use for.
    if free.min_by(it => it.sent_by) is some(earliest) { _ = mailings.add(earliest.mailing) }
  }

  Dues { dates: Set.of(overdue), mailings }
}

// This overrules a closer fit, so it asks whether the mailing can have gone out on that very day.
// A postmark for any other day shows that it didn't.
fn Sighting.may_have_gone_out_on(self, date: Date) -> Bool {
  0 <= time.days_between(date, @sent_by) <= if @is_postmarked { 0 } else { days_in_the_mail }
}

// How badly a mailing fits a date. The fields are compared in order, so the first, which comes from
// the Dues, outranks the two that make the third measure.
data Misfit { is_due_elsewhere: Bool, is_well_early: Bool, days_off: Int }

Misfit is Ordered

// Mailings often slip and are seldom brought forward, so any delay fits better than being well
// early. A postmark says how early one was. Without it, one that had already come by the date may
// have gone out three weeks sooner still, and is taken to have.
fn Misfit.new(date: Date, sighting: Sighting, dues: Dues) -> Misfit {
  delay = time.days_between(date, sighting.sent_by)
  unseen_days = if delay < 0 and not sighting.is_postmarked { days_in_the_mail } else { 0 }
  Misfit {
    is_due_elsewhere: dues.mailings.has(sighting.mailing) and not dues.dates.has(date),
    is_well_early: delay < -days_of_leeway,
    days_off: delay.abs() + unseen_days,
  }
}

// Returns the positions of the date and the sighting that have the least Misfit.
fn closest_pair(dates: [Date], sightings: [Sighting], dues: Dues) -> (Size, Size) {
  require not dates.is_empty() and not sightings.is_empty()
  claim result.0 < dates.size and result.1 < sightings.size

  var best: (Size, Size) = (0, 0), least = Misfit(dates[0], sightings[0], dues)
  for i, date in dates {
    for j, sighting in sightings {
      misfit = Misfit(date, sighting, dues)
      if misfit < least { (best, least) = ((i, j), misfit) }
    }
  }

  best
}
