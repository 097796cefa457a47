part of register

// Logs the mail, and keeps the pieces of one mailing together so that they count as one use.

// The pieces of one mailing are expected within this many days of the first, unless a postmark
// shows that they belong.
const mailing_spread_days = 21

// Two pieces for one decoy that are within this many days of each other are duplicates.
const duplicate_days = 3

// What's written down about a piece as it's logged.
pub data Intake { sender: Text, title: Text, piece: Piece }

// Whether a piece joins the mailing that it looks like. The dates decide, unless someone who has
// seen the pieces says otherwise.
pub type Grouping = by_date | part_of(MailingId) | apart_from(MailingId)

// A mailing that goes to several rented lists is a use of each, so it's logged once for each.
fn Register.looks_like(self, mailing: Mailing, intake: Intake) -> Bool {
  @list_id_of(mailing) == @decoys[intake.piece.decoy].list
    and wording_key(mailing.sender) == wording_key(intake.sender)
    and wording_key(mailing.title) == wording_key(intake.title)
}

fn days_apart(mailing: Mailing, piece: Piece) -> Int {
  claim result == (piece.arrived.day_number() - mailing.first_arrival().day_number()).abs()

  time.days_between(mailing.first_arrival(), piece.arrived).abs()
}

// Postmarks are the better guide to when two pieces were mailed, but only if both have one.
fn are_close(a: Piece, b: Piece) -> Bool {
  claim if a.postmark is some(day) and b.postmark is some(other) {
    result == (-3 <= day.day_number() - other.day_number() <= 3)
  } else {
    result == (-3 <= a.arrived.day_number() - b.arrived.day_number() <= 3)
  }

  (from, to) = match (a.postmark, b.postmark) {
    (some(day), some(other)) => (day, other)
    else => (a.arrived, b.arrived)
  }

  time.days_between(from, to).abs() <= duplicate_days
}

fn has_postmark_of(mailing: Mailing, piece: Piece) -> Bool {
  claim result
    == (piece.postmark is some(day) and any other in mailing.pieces { other.postmark == some(day) })

  piece.postmark is not none and mailing.pieces.any(other => other.postmark == piece.postmark)
}

fn is_within_reach(mailing: Mailing, piece: Piece) -> Bool {
  days_apart(mailing, piece) <= mailing_spread_days or has_postmark_of(mailing, piece)
}

// A mailing reaches each decoy once, apart from duplicates, so a repeat was sent separately.
fn repeats(mailing: Mailing, piece: Piece) -> Bool {
  mailing.reached(piece.decoy)
    and not mailing.pieces.any(other => other.decoy == piece.decoy and are_close(other, piece))
}

// The claims on logging share this with the code, so its own claim spells the rule out.
fn Register.may_join(self, mailing: Mailing, intake: Intake) -> Bool {
  spec piece = intake.piece
  spec is_first_for_decoy = every other in mailing.pieces { other.decoy != piece.decoy }
  spec is_duplicate = any other in mailing.pieces {
    other.decoy == piece.decoy and are_close(other, piece)
  }

  claim result
    == ((days_apart(mailing, piece) <= 21 or has_postmark_of(mailing, piece))
      and (is_first_for_decoy or is_duplicate)
      and @looks_like(mailing, intake))

  is_within_reach(mailing, intake.piece)
    and not repeats(mailing, intake.piece)
    and @looks_like(mailing, intake)
}

// Returns the mailing with the same list, sender and title that fits the piece best. First come
// those that it may join and that have its postmark, then others that it may join, and then those
// that it's only kept out of as a repeat. Among equals it's the nearest in time, and then the one
// that first arrived earlier.
pub fn Register.lookalike(self, intake: Intake) -> MailingId? {
  claim if result is some(id) { @mailings.has(id) and @looks_like(@mailings[id], intake) }
  claim every _, mailing in @mailings {
    if @looks_like(mailing, intake) {
      result is some(id)
        and (@may_join(@mailings[id], intake)
          or is_as_near(@mailings[id], mailing, intake.piece)
          or (is_kept_out_as_repeat(@mailings[id], intake.piece)
            and not is_kept_out_as_repeat(mailing, intake.piece)))
    }
  }

  claim every _, mailing in @mailings {
    if @may_join(mailing, intake) {
      result is some(id)
        and @may_join(@mailings[id], intake)
        and fits_as_well(@mailings[id], mailing, intake.piece)
    }
  }

  alike = @mailings.keys().filter(id => @looks_like(@mailings[id], intake))
  alike.min_by(id => {
    mailing = @mailings[id]
    joins = @may_join(mailing, intake)
    (
      not joins,
      not (joins and has_postmark_of(mailing, intake.piece)),
      not is_within_reach(mailing, intake.piece),
      days_apart(mailing, intake.piece),
      mailing.first_arrival(),
    )
  })
}

spec fn fits_as_well(chosen: Mailing, other: Mailing, piece: Piece) -> Bool {
  if has_postmark_of(chosen, piece) == has_postmark_of(other, piece) {
    is_as_near(chosen, other, piece)
  } else {
    has_postmark_of(chosen, piece)
  }
}

spec fn is_as_near(chosen: Mailing, other: Mailing, piece: Piece) -> Bool {
  days_apart(chosen, piece) < days_apart(other, piece)
    or (days_apart(chosen, piece) == days_apart(other, piece)
      and chosen.first_arrival() <= other.first_arrival())
}

// Returns the mailing that a piece would join, or none if it would begin one.
pub fn Register.destination(self, intake: Intake, grouping: Grouping) -> MailingId? {
  claim every _, mailing in @mailings {
    if grouping is :by_date and @may_join(mailing, intake) {
      result is some(id) and fits_as_well(@mailings[id], mailing, intake.piece)
    }
  }

  // The person can overrule the dates, but can't join pieces that don't look alike.
  claim if grouping is :part_of(id) and @mailings.has(id) and @looks_like(@mailings[id], intake) {
    result == id
  }

  claim if grouping is :apart_from(id) { result != id }
  claim if result is some(id) { @mailings.has(id) and @looks_like(@mailings[id], intake) }

  if grouping is :part_of(chosen)
      and @mailings.get(chosen) is some(mailing)
      and @looks_like(mailing, intake) {
    return chosen
  }

  nearest = try @lookalike(intake)
  if grouping == :apart_from(nearest) { return none }
  if @may_join(@mailings[nearest], intake) { nearest } else { none }
}

// Whether the piece's dates would make it part of the mailing, and it's only kept out as a repeat.
pub fn is_kept_out_as_repeat(mailing: Mailing, piece: Piece) -> Bool {
  is_within_reach(mailing, piece) and repeats(mailing, piece)
}

pub fn Register.log(
  edit self,
  intake: Intake,
  today: Date,
  grouping: Grouping = :by_date,
) -> MailingId {
  // Unless the person says otherwise, a piece only joins a mailing that it may join, so never one
  // that it repeats, and it only begins one if there's none.
  claim if succeeds
      and grouping != :part_of(result)
      and (old @mailings).get(result) is some(joined) {
    (old self).may_join(joined, intake)
  }

  spec is_known = any _, mailing in old @mailings { (old self).may_join(mailing, intake) }
  claim if succeeds and is_known and grouping is not :apart_from(_) {
    @mailings.size == old @mailings.size
  }

  // Nor does it pass over a mailing that it may join and that has its postmark.
  claim every _, mailing in old @mailings {
    if succeeds
        and grouping != :part_of(result)
        and grouping is not :apart_from(_)
        and (old self).may_join(mailing, intake)
        and has_postmark_of(mailing, intake.piece) {
      (old @mailings).get(result) is some(joined) and has_postmark_of(joined, intake.piece)
    }
  }

  // The piece goes where the form's preview said, and no other piece moves.
  claim if succeeds {
    if (old self).destination(intake, grouping) is some(id) {
      result == id
    } else {
      not (old @mailings).has(result)
    }
  }

  claim if succeeds {
    @changes_only(old self, [result])
      and @mailings.has(result)
      and if (old @mailings).get(result) is some(joined) {
        are_worded_alike(@mailings[result], joined)
          and @mailings[result].pieces == joined.pieces + [intake.piece]
      } else {
        @mailings[result]
          == Mailing { sender: intake.sender, title: intake.title, pieces: [intake.piece] }
      }
  }

  // The harm to rule out is a use that goes uncounted. If a decoy has had nothing else at about
  // that time, then one more mailing has now reached it, whatever the piece looks like.
  spec decoy = intake.piece.decoy
  spec stands_alone = every _, mailing in old @mailings {
    every other in mailing.pieces { other.decoy != decoy or not are_close(other, intake.piece) }
  }

  claim if succeeds and stands_alone and grouping is not :part_of(_) {
    @times_reached(decoy) == (old self).times_reached(decoy) + 1
  }

  claim if succeeds {
    @mailings[result].pieces.has(intake.piece) and @piece_count() == old @piece_count() + 1
  }

  claim succeeds
    == (intake.piece.decoy < old @decoys.size
      and intake.piece.is_in_order()
      and intake.piece.arrived <= today
      and not intake.sender.is_blank()
      and not intake.title.is_blank()
      and ((old self).has_number_left() or (old self).destination(intake, grouping) is not none))

  if intake.piece.decoy >= @decoys.size { fail Refusal.not_found }
  check_piece(intake.piece, today)
  check_wording(intake.sender, intake.title)
  if @destination(intake, grouping) is some(id) {
    @mailings[id].pieces.push(intake.piece)
    return id
  }

  if not @has_number_left() { fail Refusal.no_numbers_left }
  @begin_mailing(intake)
}

// Whether the rentals and the other records are as they were, and so is every mailing but these.
spec fn Register.changes_only(self, was: Register, ids: [MailingId]) -> Bool {
  @lists == was.lists
    and @renters == was.renters
    and @mailboxes == was.mailboxes
    and @decoys == was.decoys
    and @rentals == was.rentals
    and (every id: MailingId { ids.has(id) or @mailings.get(id) == was.mailings.get(id) })
}

spec fn are_worded_alike(a: Mailing, b: Mailing) -> Bool {
  a.sender == b.sender and a.title == b.title
}

// Whether the mailing is as it was, less one copy of the piece. It goes when its last piece does.
spec fn Register.has_lost(self, id: MailingId, was: Mailing, piece: Piece) -> Bool {
  if @mailings.get(id) is some(rest) {
    are_worded_alike(rest, was) and is_permutation(rest.pieces + [piece], was.pieces)
  } else {
    was.pieces == [piece]
  }
}

spec fn Register.has_piece(self, id: MailingId, piece: Piece) -> Bool {
  @mailings.has(id) and @mailings[id].pieces.has(piece)
}

spec fn Register.piece_count(self) -> Int { @mailings.values().sum(mailing => mailing.pieces.size) }

spec fn Register.times_reached(self, decoy: DecoyId) -> Int {
  @mailings.values().count(mailing => mailing.reached(decoy))
}

// The count can come from a backup, so it may be anywhere.
fn Register.has_number_left(self) -> Bool { @next_mailing < Int.max_value() }

fn Register.begin_mailing(edit self, intake: Intake) -> MailingId {
  require intake.piece.decoy < @decoys.size
  proved require @has_number_left()
  claim never panics

  id = @next_mailing
  @mailings[id] = Mailing { sender: intake.sender, title: intake.title, pieces: [intake.piece] }
  @next_mailing += 1
  id
}

fn check_piece(piece: Piece, today: Date) {
  if piece.arrived > today { fail Refusal.arrives_in_future }
  if piece.postmark is some(day) and day > piece.arrived { fail Refusal.postmark_after_arrival }
}

fn check_wording(sender: Str, title: Str) {
  if sender.is_blank() { fail Refusal.no_sender }
  if title.is_blank() { fail Refusal.no_title }
}

pub fn Register.reword(edit self, id: MailingId, sender: Str, title: Str) {
  claim succeeds == ((old @mailings).has(id) and not sender.is_blank() and not title.is_blank())
  claim @changes_only(old self, [id])
  claim if succeeds {
    @mailings.get(id) == Mailing { sender, title, pieces: (old @mailings)[id].pieces }
  }

  check_wording(sender, title)
  edit mailing = @mailings.get(id) else fail Refusal.not_found
  mailing.sender = sender
  mailing.title = title
}

// Moves all of one mailing's pieces into another.
pub fn Register.merge(edit self, from: MailingId, into: MailingId) {
  spec was = old self
  claim succeeds
    == (from != into
      and was.mailings.get(from) is some(source)
      and was.mailings.get(into) is some(target)
      and was.list_id_of(source) == was.list_id_of(target))

  claim @changes_only(was, [from, into])
  claim if succeeds {
    not @mailings.has(from)
      and @mailings.has(into)
      and are_worded_alike(@mailings[into], was.mailings[into])
      and @mailings[into].pieces == was.mailings[into].pieces + was.mailings[from].pieces
  }

  claim @piece_count() == old @piece_count()
  claim if succeeds { @mailings.size == old @mailings.size - 1 }

  if from == into or not @mailings.has(from) or not @mailings.has(into) { fail Refusal.not_found }
  if @list_id_of(@mailings[from]) != @list_id_of(@mailings[into]) { fail Refusal.different_lists }
  merged = @mailings.swap_remove(from) else panic("it was just there")
  @mailings[into].pieces.extend(merged.pieces)
}

// A mailing goes when its last piece does.
pub fn Register.remove_piece(edit self, id: MailingId, piece: Piece) {
  claim succeeds == (old self).has_piece(id, piece)
  claim @changes_only(old self, [id])
  claim if succeeds { @has_lost(id, (old @mailings)[id], piece) }
  claim if succeeds { @piece_count() == old @piece_count() - 1 }

  position = @mailings.get(id)?.pieces.find(piece) else fail Refusal.not_found
  if @mailings[id].pieces.size == 1 {
    _ = @mailings.swap_remove(id)
  } else {
    _ = @mailings[id].pieces.remove(position)
  }
}

// Takes a piece out of its mailing, to begin one of its own.
pub fn Register.split_off(edit self, id: MailingId, piece: Piece) -> MailingId {
  claim succeeds == ((old self).has_piece(id, piece) and (old self).has_number_left())
  claim if succeeds {
    not (old @mailings).has(result)
      and @changes_only(old self, [id, result])
      and @has_lost(id, (old @mailings)[id], piece)
      and @mailings.get(result) == Mailing { ..(old @mailings)[id], pieces: [piece] }
  }

  claim @piece_count() == old @piece_count()

  mailing = @mailings.get(id) else fail Refusal.not_found
  if not @has_number_left() { fail Refusal.no_numbers_left }
  intake = Intake { sender: mailing.sender, title: mailing.title, piece }
  @remove_piece(id, piece)
  @begin_mailing(intake)
}
