// The register itself. Only the functions here can change it, and each has to keep its claims.
// They're tested again whenever a register is read from the browser's storage or from a backup.
import json { Json }
import time { Date }
import unicode
import ./docket { Finding, docket_of }
import ./follow_ups { Filed, FollowUp, Step }
import ./records {
  Agreement, Decoy, DecoyId, ListId, Mailbox, MailboxId, Mailing, MailingId, MailingList, Piece,
  Rental, RentalId, Renter, RenterId,
}
import ./refusal { Refusal }
import ./review { review_register }
import ./seeding
import ./subject { Subject }
import ./tracing { Verdict }

part register_archive
part register_flaws
part register_follow_ups
part register_mail

pub type Register {
  pub readonly lists: List<MailingList>,
  pub readonly renters: List<Renter>,
  pub readonly mailboxes: List<Mailbox>,
  pub readonly decoys: List<Decoy>,
  pub readonly rentals: List<Rental>,
  pub readonly mailings: Map<MailingId, Mailing>,
  next_mailing: MailingId,
  pub readonly follow_ups: List<FollowUp?> = [],
}
  // No two rentals share more than one decoy, and no two decoys have the same name.
  // allow(slow-guard): The browser's storage only has room for a few thousand rentals.
  claim every later in 0..@rentals.size {
    every earlier in 0..later {
      not seeding.overlaps(@rentals[earlier], @rentals[later].decoys)
    }
  }
  claim seeding.have_own_names(@decoys)
  // Every id stands for a record that's there.
  claim every decoy in @decoys { decoy.list < @lists.size and decoy.mailbox < @mailboxes.size }
  claim every rental in @rentals {
    rental.list < @lists.size
      and rental.agreement.renter < @renters.size
      and (every id in rental.decoys { id < @decoys.size and @decoys[id].list == rental.list })
  }
  claim every id, mailing in @mailings {
    id < @next_mailing and (every piece in mailing.pieces { piece.decoy < @decoys.size })
  }
  // A follow-up's mailing or bill may have gone, but can't be one that's still to come.
  claim every id, place in @follow_ups {
    if place is some(it) {
      it.subject.has_ids_below(@rentals.size, @renters.size, @next_mailing, id)
    }
  }
  // A copy of a list stays in the world, so no change forgets a rental or alters its decoys.
  claim every method {
    @decoys.starts_with(old @decoys)
      and @rentals.size >= old @rentals.size
      and (every id, was in old @rentals {
        @rentals[id].list == was.list and @rentals[id].decoys == was.decoys
      })
  }
  // Only an amendment alters an agreement, so no other change can move a handover unasked.
  claim every method except [amend] {
    every id, was in old @rentals { @rentals[id].agreement == was.agreement }
  }
  // No other change archives a rental, or brings one back.
  claim every method except [archive, bring_back] {
    every id, rental in @rentals {
      rental.is_archived == (id < old @rentals.size and (old @rentals)[id].is_archived)
    }
  }
  // A restored decoy may be in a copy that the register has forgotten, so no new rental gets one.
  claim every method {
    every id, rental in @rentals {
      id < old @rentals.size or (every decoy in rental.decoys { not @decoys[decoy].is_restored })
    }
  }
  // A mailing's number is never used again, so an old link or an open form can't reach another.
  claim every method {
    @next_mailing >= old @next_mailing
      and (every id, _ in @mailings { (old @mailings).has(id) or id >= old @next_mailing })
  }
  // No correction or amendment removes a follow-up, or moves it to another finding.
  claim every method except [follow_up, remove_follow_up] { @follow_ups == old @follow_ups }
  // No form makes a register whose backup would be refused.
  claim every pub method {
    if (old self).is_sound() { @is_sound() }
  }
  // A change that's refused leaves nothing behind.
  claim every pub method { succeeds or identical(self, old self) }

pub Register is Json

pub fn Register.new() -> Register {
  claim result.is_sound()

  Register {
    lists: [],
    renters: [],
    mailboxes: [],
    decoys: [],
    rentals: [],
    mailings: Map(),
    next_mailing: 1,
  }
}

// Returns the register that a backup of this one is restored as.
pub fn Register.restored(self) -> Register {
  claim identical(result, Register { ..self, decoys: result.decoys })
  claim result.decoys.size == @decoys.size
  claim every id, decoy in @decoys { result.decoys[id] == Decoy { ..decoy, is_restored: true } }
  claim if @is_sound() { result.is_sound() }

  Register { ..self, decoys: @decoys.map(decoy => Decoy { ..decoy, is_restored: true }) }
}

// Returns the rentals that restoring the backup would forget. A rental is known by its decoys'
// names, since a code can stand for another rental after an earlier restore.
pub fn Register.rentals_lacking_from(self, backup: Register) -> List<RentalId> {
  claim every id: RentalId {
    result.has(id)
      == (id < @rentals.size
        and (every other in backup.rentals {
          not are_same_names(@name_keys(@rentals[id]), backup.name_keys(other))
        }))
  }

  kept = backup.rentals.map(rental => backup.name_keys(rental))
  @rental_ids().filter(id => {
    names = @name_keys(@rentals[id])
    not kept.any(others => are_same_names(names, others))
  })
}

fn Register.name_keys(self, rental: Rental) -> List<Text> {
  rental.decoys.map(id => unicode.name_key(@decoys[id].name))
}

fn are_same_names(a: [Text], b: [Text]) -> Bool {
  a.all(name => b.has(name)) and b.all(name => a.has(name))
}

pub proof fn no_two_rentals_have_the_same_decoys(register: Register, a: RentalId, b: RentalId) {
  require a < register.rentals.size and b < register.rentals.size and a != b
  claim any id in register.rentals[a].decoys { not register.rentals[b].decoys.has(id) }
}

// One piece can go astray, since the other two are enough to name the rental.
pub proof fn two_decoys_are_enough(register: Register, source: RentalId, mailing: Mailing) {
  require source < register.rentals.size and tracing.explains(register.rentals[source], mailing)
  require any piece in mailing.pieces { piece.decoy != mailing.pieces[0].decoy }
  claim tracing.trace_mailing(register.rentals, mailing) == :traced(source)
}

// This and the next two add a record, or replace the one that `id` stands for.
pub fn Register.save_list(edit self, list: MailingList, id: ListId? = none) {
  claim identical(self, Register { ..old self, lists: @lists })
  claim if succeeds { @lists == with_record(old @lists, list, id) }

  if list.name.is_blank() { fail Refusal.no_name }
  if list.owner.is_blank() { fail Refusal.no_owner }
  if is_taken(list.name, @lists.map(it => it.name), id) { fail Refusal.name_taken }
  put(edit @lists, list, id)
}

pub fn Register.save_renter(edit self, renter: Renter, id: RenterId? = none) {
  claim identical(self, Register { ..old self, renters: @renters })
  claim if succeeds { @renters == with_record(old @renters, renter, id) }

  if renter.name.is_blank() { fail Refusal.no_name }
  if is_taken(renter.name, @renters.map(it => it.name), id) { fail Refusal.name_taken }
  put(edit @renters, renter, id)
}

pub fn Register.save_mailbox(edit self, mailbox: Mailbox, id: MailboxId? = none) {
  claim identical(self, Register { ..old self, mailboxes: @mailboxes })
  claim if succeeds { @mailboxes == with_record(old @mailboxes, mailbox, id) }

  if mailbox.keeper.is_blank() { fail Refusal.no_keeper }
  if mailbox.street.is_blank() or mailbox.town.is_blank() { fail Refusal.no_address }
  addresses = @mailboxes.map(it => it.address())
  if is_taken(mailbox.address(), addresses, id) { fail Refusal.address_taken }
  put(edit @mailboxes, mailbox, id)
}

spec fn with_record<T>(records: [T], record: T, id: Size?) -> [T] {
  if id is some(position) { records.with_item_at(position, record) } else { records + [record] }
}

fn is_taken(name: Str, names: [Text], except: Size?) -> Bool {
  for id, other in names {
    if id != except and unicode.name_key(other) == unicode.name_key(name) { return true }
  }

  false
}

fn put<T>(edit records: List<T>, take record: T, id: Size?) {
  position = id else return records.push(record)
  if position >= records.size { fail Refusal.not_found }
  records[position] = record
}

// Records a rental, and plants its decoys. `seed` decides what any new ones are called.
pub fn Register.add_rental(
  edit self,
  list: ListId,
  agreement: Agreement,
  today: Date,
  seed: u32,
) -> RentalId {
  claim identical(self, Register { ..old self, rentals: @rentals, decoys: @decoys })
  claim if succeeds {
    result == old @rentals.size and @rentals == old @rentals + [@rentals[result]]
  }

  claim if succeeds {
    @rentals[result].list == list and @rentals[result].agreement == agreement
  }

  // A valid rental is accepted, for as long as there are names to give it.
  spec is_valid = list < old @lists.size
    and (old self).allows(agreement, today)
    and (any mailbox in old @mailboxes { mailbox.is_open })
  claim if is_valid { succeeds or fails Refusal.no_names_left } else { fails }

  // Its decoys are at open mailboxes, spread over as many as can be, and each is in at most two
  // others that aren't archived.
  claim if succeeds {
    seeding.are_spread(@rentals[result].decoys, @decoys, @mailboxes)
      and (every id in @rentals[result].decoys {
        @mailboxes[@decoys[id].mailbox].is_open and seeding.places_taken(old @rentals, id) <= 2
      })
  }

  // Its decoys are only chosen now, so none of the mail that's been logged came from its copy. It
  // mustn't be blamed for that mail, or keep another rental from being named.
  claim if succeeds {
    every _, mailing in @mailings { not tracing.explains(@rentals[result], mailing) }
  }

  if list >= @lists.size or agreement.renter >= @renters.size { fail Refusal.not_found }
  check_dates(agreement, today)
  mailed = @decoys_mailed_since(agreement.starts)
  seeded = seeding.seed_rental(list, @decoys, @mailboxes, @rentals, seed, barred: mailed)
  @decoys = seeded.decoys
  @rentals.push(Rental { list, agreement, decoys: seeded.combination })
  @rentals.size - 1
}

// Returns the decoys that have had a piece which may have been mailed on that day or later.
fn Register.decoys_mailed_since(self, day: Date) -> Set<DecoyId> {
  claim every _, mailing in @mailings {
    every piece in mailing.pieces { piece.sent_by() < day or result.has(piece.decoy) }
  }

  var mailed = Set<DecoyId>()
  for _, mailing in @mailings {
    for piece in mailing.pieces {
      if piece.sent_by() >= day { _ = mailed.add(piece.decoy) }
    }
  }

  mailed
}

// What an amendment would do to one mailing's verdict, as the person is shown it.
pub data Shift {
  mailing: MailingId,
  sender: Text,
  title: Text,
  first_arrival: Date,
  before: Verdict,
  after: Verdict,
}

// Returns the mailings that the rental would begin or cease to explain, if it had that agreement.
pub fn Register.shifts(self, id: RentalId, agreement: Agreement) -> List<Shift> {
  require id < @rentals.size
  spec after = @rentals.with_item_at(id, Rental { ..@rentals[id], agreement })
  claim every number, mailing in @mailings {
    if tracing.explains(@rentals[id], mailing) != tracing.explains(after[id], mailing) {
      any shift in result { shift.mailing == number }
    }
  }

  claim every shift in result {
    @mailings.get(shift.mailing) is some(mailing)
      and tracing.explains(@rentals[id], mailing) != tracing.explains(after[id], mailing)
      and shift.before == tracing.trace_mailing(@rentals, mailing)
      and shift.after == tracing.trace_mailing(after, mailing)
  }

  var amended = copy @rentals
  amended[id].agreement = agreement
  var shifts = List<Shift>()
  for number, mailing in @mailings {
    if tracing.explains(@rentals[id], mailing) == tracing.explains(amended[id], mailing) {
      continue
    }

    shifts.push(Shift {
      mailing: number,
      sender: mailing.sender,
      title: mailing.title,
      first_arrival: mailing.first_arrival(),
      before: tracing.trace_mailing(@rentals, mailing),
      after: tracing.trace_mailing(amended, mailing),
    })
  }

  shifts
}

// A rental keeps its decoys whatever else is changed, since they're already in the renter's copy.
pub fn Register.amend(
  edit self,
  id: RentalId,
  agreement: Agreement,
  today: Date,
  agreed: [Shift] = [],
) {
  claim succeeds
    == (id < old @rentals.size
      and (old self).allows(agreement, today)
      and (every shift in (old self).shifts(id, agreement) { agreed.has(shift) }))

  claim identical(self, Register { ..old self, rentals: @rentals })

  // No other rental's mail is put down to this agreement's renter.
  claim if succeeds {
    @rentals == (old @rentals).with_item_at(id, Rental { ..(old @rentals)[id], agreement })
  }

  // No mailing gains or loses a candidate, unless the person has agreed to that very change.
  claim every number, mailing in @mailings {
    (every other, was in old @rentals {
      tracing.explains(@rentals[other], mailing) == tracing.explains(was, mailing)
    })
      or (any shift in agreed {
        shift.mailing == number
          and shift.before == tracing.trace_mailing(old @rentals, mailing)
          and shift.after == tracing.trace_mailing(@rentals, mailing)
      })
  }

  if id >= @rentals.size or agreement.renter >= @renters.size { fail Refusal.not_found }
  check_dates(agreement, today)
  if not @shifts(id, agreement).all(shift => agreed.has(shift)) { fail Refusal.not_agreed }
  @rentals[id].agreement = agreement
}

spec fn Register.allows(self, agreement: Agreement, today: Date) -> Bool {
  agreement.renter < @renters.size and agreement.starts <= today and agreement.is_in_order()
}

// A rental isn't a candidate for mail from before it starts. Its decoys can be copied as soon as
// it's recorded, so a start in the future would leave a gap in which its mail was put down to
// another.
fn check_dates(agreement: Agreement, today: Date) {
  if agreement.starts > today { fail Refusal.starts_in_future }
  if agreement.ends < agreement.starts { fail Refusal.ends_before_start }
  if not agreement.mail_dates.all(date => agreement.starts <= date <= agreement.ends) {
    fail Refusal.mail_date_outside_term
  }
}

// Returns the rentals whose copy of the list has this decoy.
pub fn Register.holders_of(self, decoy: DecoyId) -> List<RentalId> {
  claim every id: RentalId {
    result.has(id) == (id < @rentals.size and @rentals[id].decoys.has(decoy))
  }

  @rental_ids().filter(id => @rentals[id].decoys.has(decoy))
}

pub fn Register.rental_ids(self) -> List<RentalId> { List.filled_by(@rentals.size, id => Size(id)) }

pub fn Register.decoy_named(self, name: Str) -> DecoyId? {
  wanted = unicode.name_key(name)
  @decoys.find_where(decoy => unicode.name_key(decoy.name) == wanted)
}
