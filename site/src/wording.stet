// What the page calls things.
import locale
import time
import ./books
import ./rules/audit { Entry }
import ./rules/follow_ups { Step, Usd }
import ./rules/records { Agreement, MailingId, RentalId, RenterId }
import ./rules/register { Register }
import ./rules/review { use_count }
import ./rules/tracing { Verdict }

pub fn rental_code(id: RentalId) -> Text { "R-{(id + 1).zero_pad(3)}" }

pub fn renter_name(id: RentalId) -> Text {
  books.register.renters[books.register.rentals[id].agreement.renter].name
}

pub fn list_name(id: RentalId) -> Text {
  books.register.lists[books.register.rentals[id].list].name
}

pub fn rental_address(id: RentalId) -> Href { "/rentals/{id + 1}" }

pub fn mailing_address(id: MailingId) -> Href { "/mail/{id}" }

// Returns "Acme (R-001)". An amendment can change a rental's renter, so pass `renter` to give the
// one that it had or would have.
pub fn name_and_code(register: Register, id: RentalId, renter: RenterId? = none) -> Text {
  named = renter else register.rentals[id].agreement.renter
  "{register.renters[named].name} ({rental_code(id)})"
}

// Says why an entry of a rental's account stands as it does.
pub fn explain(id: RentalId, entry: Entry) -> Text {
  agreement = books.register.rentals[id].agreement
  agreed = if entry.agreed is some(date) { locale.date(date) } else { "" }
  match entry.standing {
    :allowed => "It counts as the mailing agreed for {agreed}."
    :late => lateness(agreement, entry)
    :extra => excess(id)
    :late_and_extra => "{lateness(agreement, entry)} {excess(id)}"
    :missing => "No decoy arrived for the mailing agreed for {agreed}."
    :unconfirmed =>
      "The mailing agreed for {agreed} may have come, but can't be traced to this rental."
    :awaited => "The mailing agreed for {agreed} isn't overdue yet."
  }
}

fn lateness(agreement: Agreement, entry: Entry) -> Text {
  days = time.days_between(agreement.ends, entry.date())
  "It's dated {days.with_noun("day", "days")} after the rental ended on {locale.date(agreement.ends)}."
}

fn excess(id: RentalId) -> Text {
  agreed = books.register.rentals[id].agreement.mail_dates.size.with_noun("use", "uses")
  "The agreement is for {agreed}, and the mail shows {use_count(books.review.accounts[id])}."
}

// Says who a mailing is put down to, in a few words.
pub fn source(verdict: Verdict) -> Text { any_of(verdict.candidates()) }

pub fn any_of(candidates: [RentalId]) -> Text {
  if candidates.is_empty() { return "No recorded rental" }
  locale.list(candidates.map(id => name_and_code(books.register, id)), list_type: :disjunction)
}

// An entry leads to its mailing, if one came, and otherwise to its rental.
pub fn entry_address(id: RentalId, entry: Entry) -> Href {
  if entry.sighting is some(seen) { mailing_address(seen.mailing) } else { rental_address(id) }
}

pub fn mailing_title(entry: Entry) -> Text? {
  books.register.mailings.get(try entry.sighting?.mailing)?.title
}

pub fn money(amount: Usd) -> Text { locale.money(amount, "USD") }

pub fn step(taken: Step) -> Text {
  match taken {
    :written_to => "Written to"
    :billed(amount) => "Billed {money(amount)}"
    :closed => "Closed"
  }
}
