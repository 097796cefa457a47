// What has been done about a finding, and where that leaves it.
import json { Json }
import time { Date }
import ./records { FollowUpId }
import ./refusal { Refusal }
import ./subject { Subject, Use }

const days_to_reply = 30

pub type Usd = Decimal(2)

// Reads an amount such as 250, 12.50 or $1,250.00. A comma is only taken between thousands, since
// 12,50 doesn't mean $1,250.
pub fn read_amount(text: Str) -> Usd? {
  number = text.trim().strip_prefix("$") else text.trim()
  (dollars, cents) = number.cut('.')
  if dollars.has(',') and dollars.replace(",", "").to_int()?.with_commas() != dollars {
    return none
  }

  if cents is some(digits) and digits.has(',') { return none }
  Usd.read(number.replace(",", ""))
}

pub type Step = written_to | billed(Usd) | closed

pub Step is Json

// `title` is how the finding described its mailing at the time, and is empty if it had none.
pub data FollowUp is Json { subject: Subject, title: Text, date: Date, step: Step, note: Text }

// A follow-up that's in the register.
pub data Filed { key id: FollowUpId, follow_up: FollowUp }

pub fn Step.suits(self, subject: Subject) -> Bool {
  claim result == match self {
    :written_to => subject is not :untraced(_, _)
    :billed(_) => subject is :late(_) | :extra(_) | :late_and_extra(_)
    :closed => true
  }

  match self {
    :written_to => subject.party() is not none
    :billed(_) => subject.breach() is not none
    :closed => true
  }
}

// Returns what's wrong with it, whatever the day and the register.
pub fn FollowUp.fault(self) -> Refusal? {
  claim (result is none)
    == (@step.suits(@subject)
      and (if @step is :billed(amount) { 1 <= amount.units <= 100_000_000 })
      and (if @step == :closed { not @note.is_blank() }))

  if not @step.suits(@subject) { return :wrong_step }
  match @step {
    :billed(amount) if not (0.01 <= amount <= 1_000_000) => :bad_amount
    :closed if @note.is_blank() => :no_note
    else => none
  }
}

pub fn FollowUp.amount(self) -> Usd? {
  if @step is :billed(amount) { amount } else { none }
}

pub fn FollowUp.billed_use(self) -> Use? {
  claim every use: Use {
    (result == some(use))
      == (@step is :billed(_)
        and (@subject == :late(use) or @subject == :extra(use) or @subject == :late_and_extra(use)))
  }

  if @step is :billed(_) { @subject.breach() } else { none }
}

// Returns none if there's no bill among them.
pub fn total_billed(filed: [Filed]) -> Usd? {
  claim (result is none) == every it in filed { it.follow_up.step is not :billed(_) }

  amounts = filed.filter_map(it => it.follow_up.amount())
  if amounts.is_empty() { none } else { amounts.sum() }
}

pub fn last_written(history: [Filed]) -> Date? {
  claim every it in history {
    if it.follow_up.step == :written_to { result is some(date) and it.follow_up.date <= date }
  }

  claim if result is some(date) {
    any it in history {
      it.follow_up.step == :written_to and it.follow_up.date == date
    }
  }

  history.filter(it => it.follow_up.step == :written_to).map(it => it.follow_up.date).max()
}

pub fn latest(history: [Filed]) -> Filed? {
  claim (result is none) == history.is_empty()
  claim if result is some(last) { history.has(last) and is_latest(last, history) }

  history.max_by(it => (it.follow_up.date, it.id))
}

pub spec fn is_latest(last: Filed, history: [Filed]) -> Bool {
  every other in history {
    other.follow_up.date < last.follow_up.date
      or (other.follow_up.date == last.follow_up.date and other.id <= last.id)
  }
}

pub table Status | label: Str {
  open           | "Open"
  waiting        | "Waiting"
  settled        | "Settled"
}

pub fn status_of(history: [Filed], today: Date) -> Status {
  claim result == match latest(history)?.follow_up {
    none => Status.open
    some(last) if last.step != :written_to => Status.settled
    some(last) if today.day_number() <= last.date.day_number() + 30 => Status.waiting
    some(_) => Status.open
  }

  last = latest(history)?.follow_up else return :open
  if last.step != :written_to { return :settled }
  if time.days_between(last.date, today) <= days_to_reply { :waiting } else { :open }
}
