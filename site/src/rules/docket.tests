import json
import random
import ./follow_ups { Usd }
import ./helpers { agreement, day, piece }
import ./records { Agreement, Piece, Renter }
import ./refusal { Refusal }
import ./registers { autumn, follow_up, log, findings_of, rented, today, usual_start }
import ./review { review_register }

fn subjects(register: Register) -> List<Subject> { findings_of(register).map(it => it.subject) }

test "each kind of finding has its subject, and the newest is first" {
  var register = rented([autumn, autumn, autumn])
  log(edit register, "Zed", "Card", piece(2, "2026-10-19"))
  log(edit register, "Acme", "Letter", piece(2, "2026-12-01"))
  log(edit register, "Acme", "Flyer", piece(2, "2027-02-01"))
  log(edit register, "Bolt", "Coupon", piece(0, "2026-10-20"))
  expect subjects(register) == [
    :late_and_extra(Use { rental: 0, renter: 0, mailing: 3 }),
    :extra(Use { rental: 0, renter: 0, mailing: 2 }),
    :untraced(4, [0, 1]),
    :other_sender(Use { rental: 0, renter: 0, mailing: 1 }, "Zed"),
    :missing(Gap { rental: 2, renter: 2, agreed: day("2026-10-15") }),
    :unconfirmed(Gap { rental: 1, renter: 1, agreed: day("2026-10-15") }),
  ]
}

test "twins are counted for each rental, date and label" {
  twice = agreement("2026-10-01", "2026-12-31", ["2026-10-15", "2026-10-15", "2026-10-15"])
  var register = rented([twice, autumn, autumn])
  log(edit register, "Acme", "Card", piece(0, "2026-10-19"))
  gap = Gap { rental: 0, renter: 0, agreed: day("2026-10-15") }
  expect subjects(register)[1..] == [
    :missing(gap),
    :missing(Gap { ..gap, twin: 1 }),
    :missing(Gap { ..gap, rental: 2, renter: 2 }),
    :unconfirmed(gap),
    :unconfirmed(Gap { ..gap, rental: 1, renter: 1 }),
  ]
}

fn statuses(register: Register) -> List<Status> {
  findings_of(register).map(it => it.status(today))
}

test "another piece, a new description or a corrected name leaves a finding as it was" {
  var register = usual_start()
  follow_up(edit register, 0, :billed(250))
  log(edit register, "Acme", "Letter", piece(2, "2026-11-28"))
  register.reword(2, "Acme", "Winter letter")
  register.save_renter(Renter { name: "ACME" }, id: 0)
  expect statuses(register) == [:settled]
}

test "a finding with a new label or renter starts open, and is settled again if it changes back" {
  var register = usual_start()
  follow_up(edit register, 0, :closed)
  changed = each(Agreement { ..autumn, ends: day("2026-11-01") }, Agreement { ..autumn, renter: 1 })
  register.amend(0, changed, today)
  expect statuses(register)[0] == :open
  register.amend(0, autumn, today)
  expect statuses(register) == [:settled]
}

fn status_with_sender(sender: Str) -> List<Status> {
  var register = rented([autumn])
  log(edit register, "Zed Co", "Card", piece(0, "2026-10-19"))
  follow_up(edit register, 0, :closed)
  register.reword(1, sender, "Card")
  statuses(register)
}

expect status_with_sender("ZED  co") == [:settled]
expect status_with_sender("Yew Co") == [:open]

test "untraced mail is a new finding when its candidates change" {
  var register = rented([autumn, autumn])
  log(edit register, "Acme", "Card", piece(0, "2026-10-19"))
  follow_up(edit register, 0, :closed)
  log(edit register, "Acme", "Card", piece(0, "2026-10-20"))
  expect statuses(register)[0] == :settled
  for decoy in [2, 4] {
    log(edit register, "Acme", "Card", piece(decoy, "2026-10-20"))
  }

  expect subjects(register)[0] == :untraced(1, []) and statuses(register)[0] == :open
}

test "a mailing that takes in another doesn't take its follow-ups" {
  var register = usual_start()
  follow_up(edit register, 0, :closed)
  log(edit register, "Acme", "Coupon", piece(2, "2026-12-20"))
  register.merge(2, 3)
  expect statuses(register) == [:open] and register.filed().size == 1
}

test "if one of several findings has changed, none is followed up" {
  var register = usual_start()
  log(edit register, "Acme", "Coupon", piece(2, "2026-12-20"))
  seen = findings_of(register)
  match each(0..3) {
    0 => follow_up(edit register, 1, :written_to)
    1 => register.reword(2, "Acme", "Winter letter")
    else => register.merge(2, 1)
  }

  was = copy register
  expect register.follow_up(seen, today, :written_to, "", today) fails Refusal.finding_changed
  expect register == was
}

test "a follow-up is only removed once, and doesn't take a later one with it" {
  var register = usual_start()
  follow_up(edit register, 0, :closed)
  first = copy register.filed()[0]
  register.remove_follow_up(first)
  expect statuses(register) == [:open]
  follow_up(edit register, 0, :closed)
  expect register.remove_follow_up(first) fails Refusal.not_found
  expect statuses(register) == [:settled]
}

const letter = Use { rental: 0, renter: 0, mailing: 2 }

fn bills_to_check(register: Register) -> List<Finding> {
  findings_of(register).filter(it => it.subject is :bill(_, _))
}

test "each bill is to be checked, however its mailing ceases to be that renter's breach" {
  var register = usual_start()
  follow_up(edit register, 0, :billed(250), date: "2027-01-05")
  follow_up(edit register, 0, :billed(40), date: "2027-02-05")
  register.reword(2, "Acme", "Winter letter")
  expect bills_to_check(register) == []
  match each(0..6) {
    0 => register.merge(2, 1)
    1 => register.merge(1, 2)
    2 => for decoy in 0..2 { register.remove_piece(2, piece(decoy, "2026-12-01")) }
    3 => register.amend(0, Agreement { ..autumn, renter: 1 }, today)
    4 => register.amend(0, Agreement { ..autumn, mail_dates: [autumn.starts, autumn.ends] }, today)
    else => {
      later = agreement("2026-12-05", "2026-12-31")
      register.amend(0, later, today, agreed: register.shifts(0, later))
    }
  }

  expect bills_to_check(register) == [
    Finding { subject: :bill(letter, 1), title: "Letter", date: day("2027-02-05") },
    Finding { subject: :bill(letter, 0), title: "Letter", date: day("2027-01-05") },
  ]
}

test "a bill stands while its mailing is a breach under another label" {
  var register = usual_start()
  follow_up(edit register, 0, :billed(250))
  register.amend(0, Agreement { ..autumn, ends: day("2026-11-01") }, today)
  expect subjects(register) == [:late_and_extra(letter)] and statuses(register) == [:open]
}

test "closing one bill's check doesn't close that of a bill which takes its place" {
  var register = usual_start()
  bolts = Agreement { ..autumn, renter: 1 }
  follow_up(edit register, 0, :billed(250))
  register.amend(0, bolts, today)
  follow_up(edit register, 0, :closed)
  expect bills_to_check(register).map(it => it.status(today)) == [:settled]
  register.remove_follow_up(copy register.filed()[0])
  register.amend(0, autumn, today)
  follow_up(edit register, 0, :billed(250))
  register.amend(0, bolts, today)
  expect bills_to_check(register).map(it => it.status(today)) == [:open]
}

// A plain model, in which a finding is known by a sentence, and a day is so many before today.
data Given { finding: Text, days_ago: Int, step: Step, is_removed: Bool = false }

fn plain_findings(register: Register, given: [Given]) -> List<Text> {
  now = review_register(register, today)
  var found = List<Text>(), breaches = List<Text>()
  for rental, account in now.accounts {
    renter = register.rentals[rental].agreement.renter
    for entry in account {
      label = entry.standing.label
      if entry.standing is :missing | :unconfirmed {
        var name = "{label}: {rental} {renter} {entry.date()}"
        while found.has(name) { name.add(" again") }
        found.push(name)
      } else if entry.sighting is some(seen) {
        use = "{rental} {renter} {seen.mailing}"
        sender = register.mailings[seen.mailing].sender.lower_ascii()
        if entry.standing != :allowed {
          found.push("{label}: {use}")
          breaches.push(use)
        } else if sender != register.renters[renter].name.lower_ascii() {
          found.push("Other sender: {use} {sender}")
        }
      }
    }
  }

  for case in now.cases {
    if case.verdict is not :traced(_) {
      found.push("Untraced: {case.id} {json.encode(case.verdict.candidates())}")
    }
  }

  for n, it in given {
    if it.step is not :billed(_) or it.is_removed { continue }
    if not breaches.any(use => it.finding.ends_with(": {use}")) { found.push("Check: {n}") }
  }

  found
}

fn plain_status(finding: Str, given: [Given]) -> Status {
  var status = Status.open, fewest_days = 1000
  for it in given {
    if it.is_removed or it.finding != finding or it.days_ago > fewest_days { continue }
    fewest_days = it.days_ago
    status = match it.step {
      :written_to if it.days_ago > 30 => :open
      :written_to => :waiting
      else => :settled
    }
  }

  status
}

fn sentence(subject: Subject) -> Text {
  again = match subject {
    :missing(gap) | :unconfirmed(gap) => " again".repeat(gap.twin)
    else => ""
  }

  match subject {
    :late(use) => "Late use: {use.rental} {use.renter} {use.mailing}"
    :extra(use) => "Extra use: {use.rental} {use.renter} {use.mailing}"
    :late_and_extra(use) => "Late and extra: {use.rental} {use.renter} {use.mailing}"
    :other_sender(use, sender) =>
      "Other sender: {use.rental} {use.renter} {use.mailing} {sender.lower_ascii()}"
    :missing(gap) => "Never arrived: {gap.rental} {gap.renter} {gap.agreed}{again}"
    :unconfirmed(gap) => "Unconfirmed: {gap.rental} {gap.renter} {gap.agreed}{again}"
    :untraced(id, candidates) => "Untraced: {id} {json.encode(candidates)}"
    :bill(_, id) => "Check: {id}"
  }
}

fn days_ago(days: Int) -> Date { today.plus_days(-days) else panic("that's this century") }

// Logs, corrects or amends something.
fn change_at_random(edit register: Register, edit rng: random.Rng) {
  senders: List<Text> = ["Acme", "Bolt", "Zed", "ZED"]
  sender = senders[rng.below(4)]
  ids = register.mailings.keys()
  kind = if ids.size < 2 { 0 } else { rng.below(8) }
  if kind < 2 {
    came = Piece { decoy: rng.below(6), arrived: days_ago(rng.below(150)) }
    return log(edit register, sender, "Card", came)
  }

  id = ids[rng.below(ids.size)]
  first = register.mailings[id].pieces[0]
  match kind {
    2 => register.merge(id, ids.first_where(other => other != id) else panic("there are two"))
    3 => _ = register.split_off(id, first)
    4 => register.remove_piece(id, first)
    5 => register.reword(id, sender, "Letter")
    else => {
      terms = Agreement {
        renter: rng.below(2),
        starts: autumn.starts,
        ends: days_ago(60 + 60 * rng.below(2)),
        mail_dates: List.filled(rng.below(3), day("2026-10-15")),
      }

      register.amend(rng.below(3), terms, today)
    }
  }
}

test "whatever is changed, the findings and their statuses are those of a plain model" (seed: u32) {
  set_time_limit(120s)
  var rng = random.new(seed), register = rented([autumn, autumn, autumn]), given = List<Given>()
  for _ in 0..40 {
    (was, found, filed) =
      (review_register(register, today), findings_of(register), register.filed())
    kind = rng.below(8)
    if kind < 3 and not found.is_empty() {
      finding = found[rng.below(found.size)]
      steps: List<Step> = [:written_to, :billed(Usd.units(1 + rng.below(999))), :closed]
      offered = steps.filter(it => it.suits(finding.subject))
      (step, days) = (offered[rng.below(offered.size)], 29 + rng.below(4))
      register.follow_up([finding], days_ago(days), step, "Note", today)
      given.push(Given { finding: sentence(finding.subject), days_ago: days, step })
      expect review_register(register, today) == was
    } else if kind == 3 and not filed.is_empty() {
      removed = filed[rng.below(filed.size)]
      register.remove_follow_up(removed)
      given[removed.id].is_removed = true
    } else {
      change_at_random(edit register, edit rng)
    }

    expect findings_of(register).map(it => (sentence(it.subject), it.status(today).name)).sorted()
      == plain_findings(register, given).map(it => (it, plain_status(it, given).name)).sorted()
  }

  expect register.flaw() is none and json.try_decode<Register>(json.encode(register)) == register
}
