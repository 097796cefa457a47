// Decides which of the mailings that came stands for which agreed mail date.
import time { Date }
import ./records { MailingId }

// A mailing may go out this many days ahead of its agreed date without looking odd.
const days_of_leeway = 7

pub data Sighting { mailing: MailingId, sent_by: Date }

// Each of `dates` goes with the sighting at the same position.
pub data Pairing {
  dates: List<Date>,
  sightings: List<Sighting>,
  spare_dates: List<Date>,
  spare_sightings: List<Sighting>,
} where dates.size == sightings.size

pub spec fn sightings_of(sightings: [Sighting], id: MailingId) -> Int {
  sightings.count(seen => seen.mailing == id)
}

// Makes as many pairs as there can be, since a rental is for a number of uses whenever they're
// made. The dates only decide what's left over.
pub fn pair_up(dates: [Date], sightings: [Sighting]) -> Pairing {
  claim result.dates.size == min(dates.size, sightings.size)
  claim is_permutation(result.dates + result.spare_dates, dates)
  claim is_permutation(result.sightings + result.spare_sightings, sightings)
  claim every id: MailingId {
    sightings_of(result.sightings, id) + sightings_of(result.spare_sightings, id)
      == sightings_of(sightings, id)
  }

  // The pairs don't cross: an earlier mailing never stands for a later date.
  claim every i in 1..result.dates.size {
    result.dates[i - 1] <= result.dates[i]
      and result.sightings[i - 1].sent_by <= result.sightings[i].sent_by
  }

  var spare_dates: List<Date> = dates, spare_sightings: List<Sighting> = sightings
  var paired_dates = List<Date>(), paired_sightings = List<Sighting>()
  while not spare_dates.is_empty() and not spare_sightings.is_empty() {
    invariant is_permutation(paired_dates + spare_dates, dates)
    invariant is_permutation(paired_sightings + spare_sightings, sightings)

    (date_at, sighting_at) = closest_pair(spare_dates, spare_sightings)
    paired_dates.push(spare_dates.remove(date_at))
    paired_sightings.push(spare_sightings.remove(sighting_at))
  }

  // Taking the closest first can cross two pairs over, which this puts right.
  paired_dates.sort()
  paired_sightings.sort_by(sighting => sighting.sent_by)
  Pairing { dates: paired_dates, sightings: paired_sightings, spare_dates, spare_sightings }
}

fn closest_pair(dates: [Date], sightings: [Sighting]) -> (Size, Size) {
  require not dates.is_empty() and not sightings.is_empty()
  claim result.0 < dates.size and result.1 < sightings.size

  var best: (Size, Size) = (0, 0)
  for i, date in dates {
    for j, sighting in sightings {
      if misfit(date, sighting) < misfit(dates[best.0], sightings[best.1]) { best = (i, j) }
    }
  }

  best
}

// Mailings often slip and are seldom brought forward, so any delay fits better than being well
// early.
fn misfit(date: Date, sighting: Sighting) -> (Bool, Int) {
  delay = time.days_between(date, sighting.sent_by)
  (delay < -days_of_leeway, delay.abs())
}
