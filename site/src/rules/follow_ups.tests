import ./helpers { day }
import ./subject { Gap, Use }

const today = day("2027-03-01")
const use = Use { rental: 0, renter: 0, mailing: 2 }
const gap = Gap { rental: 0, renter: 0, agreed: day("2026-10-15") }

fn follow_up(step: Step, date: Str = "2027-03-01", note: Str = "Done") -> FollowUp {
  FollowUp { subject: :extra(use), title: "Letter", date: day(date), step, note }
}

// The steps are in the order that they were entered.
fn status_after(steps: [(Step, Str)]) -> Status {
  history = List.filled_by(steps.size, id => {
    Filed { id, follow_up: follow_up(steps[id].0, date: steps[id].1) }
  })

  status_of(history, today)
}

test status_after {
  []                             => :open
  [(:written_to, "2027-03-01")]  => :waiting
  [(:written_to, "2027-01-30")]  => :waiting
  [(:written_to, "2027-01-29")]  => :open
  [(:written_to, "9999-12-31")]  => :waiting
  [(:billed(250), "2020-01-01")] => :settled
  [(:closed, "2020-01-01")]      => :settled
  [(:written_to, "2027-01-29"), (:closed, "2027-01-20")] => :open
  [(:written_to, "2027-01-29"), (:closed, "2027-01-29")] => :settled
  [(:closed, "2027-02-10"), (:written_to, "2027-02-10")] => :waiting
  [(:closed, "2027-02-11"), (:written_to, "2027-02-10")] => :settled
}

fn fault_of(step: Step, note: Str) -> Refusal? { follow_up(step, note: note).fault() }

test fault_of {
  :billed(0.01), ""         => none
  :billed(1_000_000), ""    => none
  :billed(0), ""            => :bad_amount
  :billed(-5), ""           => :bad_amount
  :billed(1_000_000.01), "" => :bad_amount
  :written_to, ""           => none
  :closed, "Refunded"       => none
  :closed, " \u{a0}\n"      => :no_note
}

// Returns whether the finding takes Written to, Billed and Closed.
fn steps_for(subject: Subject) -> (Bool, Bool, Bool) {
  (Step.written_to.suits(subject), Step.billed(1).suits(subject), Step.closed.suits(subject))
}

test steps_for {
  :late(use)                => (true, true, true)
  :extra(use)               => (true, true, true)
  :late_and_extra(use)      => (true, true, true)
  :other_sender(use, "Zed") => (true, false, true)
  :missing(gap)             => (true, false, true)
  :unconfirmed(gap)         => (true, false, true)
  :bill(use, 0)             => (true, false, true)
  :untraced(2, [0, 1])      => (false, false, true)
  :untraced(2, [])          => (false, false, true)
}

test read_amount {
  "250"                  => 250
  " $1,250.5 "           => 1250.50
  "1,000,000.00"         => 1_000_000
  ".50"                  => 0.50
  "12.345"               => none
  "12,50"                => none
  "0,500"                => none
  ",500"                 => none
  "1250,000"             => none
  "1.5,0"                => none
  "99999999999999999999" => none
  "ten"                  => none
  ""                     => none
}
