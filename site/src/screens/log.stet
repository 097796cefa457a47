// The form for a piece that has come, with a picture of it and what it would show.
import locale
import router
import time { Date }
import widgets/toasts
import ../books
import ../calendar
import ../changes
import ../parts/envelope { Envelope }
import ../parts/forms { Problem, SuggestingField }
import ../rules/records { DecoyId, Mailing, MailingId, Piece, wording_key }
import ../rules/refusal { Refusal }
import ../rules/register { Grouping, Intake, is_kept_out_as_repeat }
import ../rules/tracing
import ../wording
import ./layout { Layout }

const max_recent_mailings = 4

// `like` is a mailing whose sender and title the form begins with.
pub view LogScreen(like: Int? = none) at "/log" in Layout {
  <title>"Log a piece · Decoy Register"</title>
  <header>
    <hgroup>
      <h1>"Log a piece"</h1><p>"Copy down what came to one of the decoy mailboxes."</p>
    </hgroup>
  </header>
  if books.register.decoys.is_empty() {
    <div class="sheet empty">
      <p>"There are no decoys yet. They're invented when you record a rental."</p>
      <a class="button" href="/rentals">"Go to the rentals"</a>
    </div>
  } else {
    <LogForm key={like} like={like}/>
  }
}

view LogForm(like: MailingId?) {
  var addressee = ""
  var sender = mailing_at(like)?.sender else ""
  var title = mailing_at(like)?.title else ""
  var arrived: Date? = calendar.today
  var postmark: Date? = none
  var problem: Refusal? = none
  var grouping: Grouping = if like is some(id) { :part_of(id) } else { :by_date }

  live decoy = books.register.decoy_named(@addressee)
  live intake = intake_from(@decoy, @sender, @title, @arrived, @postmark)

  // This only copies the words. The dates still decide, since the piece may be an old one sent
  // again.
  fn copy_from(mailing: Mailing) {
    (@sender, @title) = (mailing.sender, mailing.title)
    Window.focus("title")
  }

  fn save() {
    if @decoy is none { fail Refusal.unknown_decoy }
    entered = @intake else fail Refusal.no_arrival
    id = changes.log(entered, @grouping)

    // The next screen may take a moment, and a second press mustn't log the piece again.
    @addressee = ""
    toasts.show("The piece is logged.", kind: :success)
    router.replace(wording.mailing_address(id))
  }

  <div class="desk">
    <form
      class="sheet"
      on.submit={save() catch refusal { @problem = refusal }}
      on.input={@problem = none}
    >
      <SuggestingField
        id="addressee"
        label="Addressed to"
        text={edit @addressee}
        known={names_to_offer(like)}
        placeholder="Type the decoy's name, or press ↓"
      />
      if @decoy is some(id) and @title.is_blank() {
        <RecentMailings decoy={id} on.pick={copy_from(value)}/>
      }
      <SuggestingField
        id="sender"
        label="Sender, as printed"
        text={edit @sender}
        known={known_senders()}
      />
      <SuggestingField
        id="title"
        label="What it is"
        text={edit @title}
        known={titles_from(@sender)}
        placeholder="Such as “Spring catalog”"
      />
      <div class="pair">
        <label>"Arrived" <input type="date" value={edit @arrived}/></label>
        <label>"Postmark, if it has one" <input type="date" value={edit @postmark}/></label>
      </div>
      if @intake is some(entered) {
        <SameMailing intake={entered} grouping={edit @grouping}/>
      }
      <Problem refusal={@problem}/>
      <footer><button class="primary">"Log it"</button></footer>
    </form>
    <aside class="stack" aria-label="Preview">
      <Envelope sender={@sender} decoy={@decoy} arrived={@arrived} postmark={@postmark}/>
      <p class="forecast" role="status">
        if @intake is some(entered) {
          {forecast(entered, @grouping)}
        } else {
          "Enter the name to see where it points."
        }
      </p>
    </aside>
  </div>
}

view RecentMailings(decoy: DecoyId, on.pick: Mailing) {
  live cases = books.review.cases.filter(case => {
    books.register.list_id_of(case.mailing) == books.register.decoys[decoy].list
  })

  if not @cases.is_empty() {
    <div class="recent" role="group" aria-label="Recent mailings">
      <small class="muted">"Does it look like one of this list's recent mailings?"</small>
      for case in @cases[..min(@cases.size, max_recent_mailings)] {
        <button type="button" class="small" on.click={on.pick(case.mailing)}>
          {case.mailing.title}
        </button>
      }
    </div>
  }
}

// Says whether the piece will join a mailing that it looks like, and lets the person overrule that.
view SameMailing(intake: Intake, edit grouping: Grouping) {
  destination = books.register.destination(intake, @grouping)
  id = destination else books.register.lookalike(intake) else return
  mailing = books.register.mailings[id]
  joins = destination is not none

  <div class="same">
    <label>
      <input
        type="checkbox"
        checked={joins}
        on.change={@grouping = if checked { :part_of(id) } else { :apart_from(id) }}
      />
      "Part of the mailing that first came on {locale.date(mailing.first_arrival())}"
    </label>
    <small class="muted">
      if joins {
        "Its pieces all count as one use."
      } else {
        "This piece will count as a separate mailing."
      }
    </small>
    if joins and mailing.reached(intake.piece.decoy) {
      <small class="warning">
        "That mailing has already reached this decoy, so this may be a repeat."
      </small>
    } else if is_kept_out_as_repeat(mailing, intake.piece) {
      <small class="warning">
        "That mailing already reached this decoy on {arrivals(mailing, intake.piece.decoy)}, so this looks like a repeat."
      </small>
    }
  </div>
}

// The postmarks are given too, since they can make a repeat of a piece that came the next day.
fn arrivals(mailing: Mailing, decoy: DecoyId) -> Text {
  pieces = mailing.pieces.filter(piece => piece.decoy == decoy).sorted_by(piece => piece.arrived)
  dates = pieces.map(piece => match piece.postmark {
    some(day) => "{locale.date(piece.arrived)} (postmarked {locale.date(day)})"
    none => locale.date(piece.arrived)
  })

  locale.list(Set.of(dates).keys())
}

fn mailing_at(id: MailingId?) -> Mailing? { books.register.mailings.get(try id) }

fn intake_from(
  decoy: DecoyId?,
  sender: Str,
  title: Str,
  arrived: Date?,
  postmark: Date?,
) -> Intake? {
  piece = Piece { decoy: try decoy, arrived: try arrived, postmark }
  Intake { sender: sender.trim(), title: title.trim(), piece }
}

// Another piece of a known mailing can only be for a decoy of the same list.
fn names_to_offer(like: MailingId?) -> List<Text> {
  list = mailing_at(like).map(mailing => books.register.list_id_of(mailing))
  books.register.decoys
    .filter(decoy => list is none or list == decoy.list)
    .map(decoy => decoy.name)
    .sorted()
}

fn known_senders() -> List<Text> {
  books.review.cases.map(case => case.mailing.sender)
    + books.register.renters.map(renter => renter.name)
}

fn titles_from(sender: Str) -> List<Text> {
  wanted = wording_key(sender)
  books.review.cases
    .filter(case => wording_key(case.mailing.sender) == wanted)
    .map(case => case.mailing.title)
}

fn forecast(intake: Intake, grouping: Grouping) -> Text {
  earlier = mailing_at(books.register.destination(intake, grouping))?.pieces
  pieces = if earlier is some(logged) { logged + [intake.piece] } else { [intake.piece] }
  verdict = tracing.trace_mailing(books.register.rentals, Mailing {
    sender: intake.sender,
    title: intake.title,
    pieces,
  })

  evidence = if pieces.size == 1 {
    "By itself, this piece points"
  } else {
    "Together, the {pieces.size} pieces point"
  }

  if verdict is :unexplained {
    "{evidence} to no recorded rental."
  } else {
    "{evidence} to {wording.source(verdict)}."
  }
}
