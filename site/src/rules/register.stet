// The register itself, with its claims and the ways to look things up in it.
//
// Only the functions in its parts can change it, and each has to keep those claims. They're tested
// again whenever a register is read from the browser's storage or from a backup.
import json { Json }
import time { Date }
import unicode
import ./docket { Finding, docket_of }
import ./follow_ups { Filed, FollowUp, Step }
import ./records {
  Agreement, Decoy, DecoyId, ListId, Mailbox, MailboxId, Mailing, MailingId, MailingList, Piece,
  Rental, RentalId, Renter, RenterId, wording_key,
}
import ./refusal { Refusal }
import ./review { review_register }
import ./seeding
import ./subject { Subject }
import ./tracing { Verdict }

part register_archive
part register_backups
part register_follow_ups
part register_mail
part register_records
part register_rentals

pub type Register {
  pub readonly lists: List<MailingList>,
  pub readonly renters: List<Renter>,
  pub readonly mailboxes: List<Mailbox>,
  pub readonly decoys: List<Decoy>,
  pub readonly rentals: List<Rental>,
  pub readonly mailings: Map<MailingId, Mailing>,
  next_mailing: MailingId,
  pub readonly follow_ups: List<FollowUp?> = [],
}
  // No two rentals share more than one decoy, and no two decoys have the same name.
  // allow(slow-guard): The browser's storage only has room for a few thousand rentals.
  claim every later in 0..@rentals.size {
    every earlier in 0..later {
      not seeding.overlaps(@rentals[earlier], @rentals[later].decoys)
    }
  }
  claim seeding.have_own_names(@decoys)
  // Every id stands for a record that's there.
  claim every decoy in @decoys { decoy.list < @lists.size and decoy.mailbox < @mailboxes.size }
  claim every rental in @rentals {
    rental.list < @lists.size
      and rental.agreement.renter < @renters.size
      and (every id in rental.decoys { id < @decoys.size and @decoys[id].list == rental.list })
  }
  claim every id, mailing in @mailings {
    id < @next_mailing and (every piece in mailing.pieces { piece.decoy < @decoys.size })
  }
  // A follow-up's mailing or bill may have gone, but can't be one that's still to come.
  claim every id, place in @follow_ups {
    if place is some(it) {
      it.subject.has_ids_below(@rentals.size, @renters.size, @next_mailing, id)
    }
  }
  // A copy of a list stays in the world, so no change forgets a rental or alters its decoys.
  claim every method {
    @decoys.starts_with(old @decoys)
      and @rentals.size >= old @rentals.size
      and (every id, was in old @rentals {
        @rentals[id].list == was.list and @rentals[id].decoys == was.decoys
      })
  }
  // Only an amendment alters an agreement, so no other change can move a handover unasked.
  claim every method except [amend] {
    every id, was in old @rentals { @rentals[id].agreement == was.agreement }
  }
  // No other change archives a rental, or brings one back.
  claim every method except [archive, bring_back] {
    every id, rental in @rentals {
      rental.is_archived == (id < old @rentals.size and (old @rentals)[id].is_archived)
    }
  }
  // A restored decoy may be in a copy that the register has forgotten, so no new rental gets one.
  claim every method {
    every id, rental in @rentals {
      id < old @rentals.size or (every decoy in rental.decoys { not @decoys[decoy].is_restored })
    }
  }
  // A mailing's number is never used again, so an old link or an open form can't reach another.
  claim every method {
    @next_mailing >= old @next_mailing
      and (every id, _ in @mailings { (old @mailings).has(id) or id >= old @next_mailing })
  }
  // No correction or amendment removes a follow-up, or moves it to another finding.
  claim every method except [follow_up, remove_follow_up] { @follow_ups == old @follow_ups }
  // No form makes a register whose backup would be refused.
  claim every pub method {
    if (old self).is_sound() { @is_sound() }
  }
  // A change that's refused leaves nothing behind.
  claim every pub method { succeeds or identical(self, old self) }

pub Register is Json

pub fn Register.new() -> Register {
  claim result.is_sound()

  Register {
    lists: [],
    renters: [],
    mailboxes: [],
    decoys: [],
    rentals: [],
    mailings: Map(),
    next_mailing: 1,
  }
}

// Returns the rentals whose copy of the list has this decoy.
pub fn Register.holders_of(self, decoy: DecoyId) -> List<RentalId> {
  claim every id: RentalId {
    result.has(id) == (id < @rentals.size and @rentals[id].decoys.has(decoy))
  }

  @rental_ids().filter(id => @rentals[id].decoys.has(decoy))
}

pub fn Register.rental_ids(self) -> List<RentalId> { List.filled_by(@rentals.size, id => Size(id)) }

pub fn Register.decoy_named(self, name: Str) -> DecoyId? {
  wanted = unicode.name_key(name)
  @decoys.find_where(decoy => unicode.name_key(decoy.name) == wanted)
}

pub fn Register.list_id_of(self, mailing: Mailing) -> ListId {
  @decoys[mailing.pieces[0].decoy].list
}

pub fn Register.is_in_renters_name(self, mailing: Mailing, rental: RentalId) -> Bool {
  renter = @renters[@rentals[rental].agreement.renter]
  wording_key(mailing.sender) == wording_key(renter.name)
}

pub spec fn Register.is_traced(self, id: MailingId, rental: RentalId) -> Bool {
  @mailings.get(id) is some(mailing) and tracing.trace_mailing(@rentals, mailing) == :traced(rental)
}

pub proof fn no_two_rentals_have_the_same_decoys(register: Register, a: RentalId, b: RentalId) {
  require a < register.rentals.size and b < register.rentals.size and a != b
  claim any id in register.rentals[a].decoys { not register.rentals[b].decoys.has(id) }
}

// One piece can go astray, since the other two are enough to name the rental.
pub proof fn two_decoys_are_enough(register: Register, source: RentalId, mailing: Mailing) {
  require source < register.rentals.size and tracing.explains(register.rentals[source], mailing)
  require any piece in mailing.pieces { piece.decoy != mailing.pieces[0].decoy }
  claim tracing.trace_mailing(register.rentals, mailing) == :traced(source)
}
