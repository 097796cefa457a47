// Sums up a rental's account in a word.
import ./audit { Entry }

pub table State | label: Str {
  in_breach     | "In breach"
  missing_mail  | "Mail missing"
  unconfirmed   | "Unconfirmed"
  awaiting_mail | "Awaiting mail"
  fulfilled     | "Fulfilled"
  canceled      | "Canceled"
}

// The worst thing in the account decides.
pub fn state_of(account: [Entry]) -> State {
  // A breach stays on the record, even once it's settled.
  claim (result == :in_breach)
    == any entry in account { entry.standing is :late | :extra | :late_and_extra }
  claim (result == :fulfilled)
    == (account.size > 0 and every entry in account { entry.standing == :allowed })
  claim (result == :canceled) == (account.size == 0)
  claim if any entry in account { entry.standing == :missing } {
    result is :in_breach | :missing_mail
  }

  if account.any(entry => entry.standing.is_breach()) { return :in_breach }
  if account.any(entry => entry.standing == :missing) { return :missing_mail }
  if account.any(entry => entry.standing == :unconfirmed) { return :unconfirmed }
  if account.any(entry => entry.standing == :awaited) { return :awaiting_mail }
  if account.is_empty() { :canceled } else { :fulfilled }
}

expect state_of([]) == :canceled
expect state_of([Entry { standing: :missing }, Entry { standing: :late }]) == :in_breach
