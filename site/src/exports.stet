// The files and the letter that the page writes for other people.
import browser
import csv
import locale
import ./books
import ./calendar
import ./parts/stamps
import ./report
import ./rules/docket { Finding }
import ./rules/follow_ups { last_written, total_billed }
import ./rules/records { RentalId }
import ./rules/redaction { Redactor }
import ./wording

// Nothing in the rows says that they're decoys, since they go into the renter's copy as they are.
pub fn decoys_file(id: RentalId) -> File {
  var sheet = csv.Writer.for_people(',')
  sheet.write_row(["Name", "Street", "Town"])
  for each in books.register.rentals[id].decoys {
    decoy = books.register.decoys[each]
    mailbox = books.register.mailboxes[decoy.mailbox]
    sheet.write_row([decoy.name, mailbox.street, mailbox.town])
  }

  File([sheet.take_text()], "decoys-{wording.rental_code(id)}.csv")
}

pub fn findings_file() -> File {
  var sheet = csv.Writer.for_people(',')
  sheet.write_row(["Date", "Finding", "List", "About", "Detail", "Status", "Billed"])
  for worded in report.findings {
    sheet.write_row([
      "{worded.finding.date}",
      worded.mark.label,
      worded.list,
      worded.headline,
      worded.detail,
      worded.status.label,
      total_billed(worded.finding.history)?.text() else "",
    ])
  }

  // Excel needs this mark to read the file as UTF-8.
  File(["\u{feff}{sheet.take_text()}"], "findings-{calendar.today}.csv")
}

// The letter has no decoy's name, or the renter could strike that from their copy.
pub fn letter(id: RentalId, breaches: [Finding]) -> Text {
  agreement = books.register.rentals[id].agreement
  renter = books.register.renters[agreement.renter]
  addressee = if renter.contact.is_empty() { renter.name } else { renter.contact }
  uses = agreement.mail_dates.size.with_noun("use", "uses")
  (starts, ends) = (locale.date(agreement.starts, :long), locale.date(agreement.ends, :long))
  redactor = Redactor(books.register.decoys.map(decoy => decoy.name))
  cited = breaches.map(breach => "- {cite(breach, redactor)}").join("\n")

  """
    Dear {addressee},

    On {starts} we supplied the list {wording.list_name(id)} to {renter.name}, as rental {wording.rental_code(id)}. The agreement is for {uses}, by {ends}.

    The following mail falls outside that agreement, and no other rental in our records accounts for it:

    {cited}

    Please tell us how this came about, and make no use of the list beyond what was agreed.
    """
}

fn cite(breach: Finding, redactor: Redactor) -> Text {
  mailing = books.register.mailings[breach.subject.mailing() else panic("a use has a mailing")]
  (title, sender) = (redactor.redact(mailing.title), redactor.redact(mailing.sender))
  reminder = if last_written(breach.history) is some(date) {
    " We last wrote to you about this on {locale.date(date, :long)}."
  } else {
    ""
  }

  "{stamps.of_subject(breach.subject).label}: “{title}” from {sender}, first received on {locale.date(mailing.first_arrival(), :long)}.{reminder}"
}
