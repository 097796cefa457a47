// Puts everything that needs attention into words.
import ./books
import ./calendar
import ./parts/stamps { Mark, Tone }
import ./rules/docket { Finding }
import ./rules/follow_ups { Status }
import ./rules/records { RentalId }
import ./rules/subject { Subject, Use }
import ./wording

pub table Topic | label: Str      | hint: Str                   | tone: Tone {
  breach        | "Extra or late" | "Uses that weren't allowed" | :bad
  missing       | "Never arrived" | "Agreed, but no decoy came" | :warning
  untraced      | "Not traced"    | "Mail with nobody named"    | :doubt
  to_check      | "To check"      | "Unconfirmed or odd"        | :doubt
}

table topic_of(subject: Subject) -> Topic {
  :late(_) or :extra(_) or :late_and_extra(_) => :breach
  :missing(_)                                 => :missing
  :untraced(_, _)                             => :untraced
  :unconfirmed(_) or :other_sender(_, _) or :bill(_, _) => :to_check
}

// A finding as its card and its row of the download give it.
pub data WordedFinding {
  finding: Finding,
  status: Status,
  topic: Topic,
  mark: Mark,
  headline: Text,
  list: Text,
  detail: Text,
  address: Href,
}

// The newest is first.
pub live findings = books.docket.map(finding => in_words(finding))

fn in_words(finding: Finding) -> WordedFinding {
  subject = finding.subject
  (headline, list) = if subject.party() is some((rental, renter)) {
    (wording.name_and_code(books.register, rental, renter: renter), wording.list_name(rental))
  } else {
    mailing = books.register.mailings[subject.mailing() else panic("untraced mail has a mailing")]
    ("“{finding.title}”", books.register.lists[books.register.list_id_of(mailing)].name)
  }

  WordedFinding {
    finding,
    status: finding.status(calendar.today),
    topic: topic_of(subject),
    mark: stamps.of_subject(subject),
    headline,
    list,
    detail: detail_of(finding),
    address: address_of(subject),
  }
}

fn detail_of(finding: Finding) -> Text {
  match finding.subject {
    :late(use) | :extra(use) | :late_and_extra(use) =>
      "Mailed “{finding.title}”. {explain(use.rental, finding)}{other_sender(use)}"
    :missing(gap) | :unconfirmed(gap) => explain(gap.rental, finding)
    :other_sender(_, sender) =>
      "“{finding.title}” is within the agreement, but its sender is {sender}."
    :untraced(_, candidates) => "{wording.any_of(candidates)} could explain it."
    :bill(_, id) => {
      amount = books.register.follow_ups[id]?.amount() else panic("a bill that's checked is there")
      "Billed {wording.money(amount)} for “{finding.title}”, which is no longer an extra or late use of theirs."
    }
  }
}

fn explain(rental: RentalId, finding: Finding) -> Text {
  wording.explain(rental, finding.entry else panic("it's about a line of the account"))
}

// A stranger's name is the sign that a list was passed on, so a breach mustn't hide it.
fn other_sender(use: Use) -> Text {
  mailing = books.register.mailings[use.mailing]
  if books.register.is_in_renters_name(mailing, use.rental) { return "" }
  " Its sender is {mailing.sender}."
}

fn address_of(subject: Subject) -> Href {
  match subject {
    :late(use) | :extra(use) | :late_and_extra(use) | :other_sender(use, _) =>
      wording.mailing_address(use.mailing)
    :missing(gap) | :unconfirmed(gap) => wording.rental_address(gap.rental)
    :untraced(id, _) => wording.mailing_address(id)
    :bill(use, _) => wording.rental_address(use.rental)
  }
}
