// Puts everything that needs attention into words.
import time { Date }
import ./books
import ./parts/stamps { Mark, Tone }
import ./rules/review { Case, Finding }
import ./wording

pub table Topic | label: Str      | hint: Str                   | tone: Tone {
  breach        | "Extra or late" | "Uses that weren't allowed" | :bad
  missing       | "Never arrived" | "Agreed, but no decoy came" | :warning
  untraced      | "Not traced"    | "Mail with nobody named"    | :doubt
  to_check      | "To check"      | "Unconfirmed or odd"        | :doubt
}

pub data Item {
  topic: Topic,
  mark: Mark,
  date: Date,
  headline: Text,
  list: Text,
  detail: Text,
  address: Href,
}

// The newest is first.
pub live items = (
  books.review.findings([:extra, :late, :late_and_extra]).map(it => about_rental(:breach, it))
    + books.review.findings([:missing]).map(it => about_rental(:missing, it))
    + books.review.untraced().map(case => about_mailing(case))
    + books.review.findings([:unconfirmed]).map(it => about_rental(:to_check, it))
    + books.review.findings([:allowed]).filter_map(it => about_sender(it))
).sorted_by(item => -item.date.day_number())

fn about_rental(topic: Topic, finding: Finding) -> Item {
  Finding { rental, entry } = finding
  why = wording.explain(rental, entry)
  Item {
    topic,
    mark: stamps.of_standing(entry.standing),
    date: entry.date(),
    headline: wording.name_and_code(rental),
    list: wording.list_of(rental),
    detail: if topic == :breach and wording.mailing_title(entry) is some(title) {
      "Mailed “{title}”. {why}"
    } else {
      why
    },
    address: if topic == :breach {
      wording.entry_address(rental, entry)
    } else {
      wording.rental_address(rental)
    },
  }
}

fn about_mailing(case: Case) -> Item {
  Item {
    topic: :untraced,
    mark: stamps.of_case(books.review, case),
    date: case.mailing.sent_by(),
    headline: "“{case.mailing.title}”",
    list: books.register.lists[books.register.list_of(case.mailing)].name,
    detail: "{wording.source(case.verdict)} could explain it.",
    address: wording.mailing_address(case.id),
  }
}

// A use that's within the agreement may still be someone else's, if the list was passed on.
fn about_sender(finding: Finding) -> Item? {
  mailing = try books.register.mailings.get(try finding.entry.sighting?.mailing)
  if books.register.is_in_renters_name(mailing, finding.rental) { return none }
  Item {
    ..about_rental(:to_check, finding),
    mark: Mark { label: "Other sender", tone: :doubt },
    detail: "“{mailing.title}” is within the agreement, but its sender is {mailing.sender}.",
    address: wording.entry_address(finding.rental, finding.entry),
  }
}
