// The ways to put right mail that was logged wrongly.
import icons { Icon }
import locale
import router
import widgets/dialog
import widgets/menus
import widgets/toasts
import ../books
import ../changes
import ../parts/forms { FormDialog }
import ../rules/choices { ChosenMailing }
import ../rules/records { MailingId, Piece }
import ../rules/refusal { Refusal }
import ../rules/review { Case }
import ../wording

type Correction = reword | merge

pub view CorrectMenu(case: Case) {
  var open: Correction? = none

  <menus.Menu>
    view label() { "Correct" <Icon name={icons.chevron_down}/> }
    <menus.MenuItem on.click={@open = :reword}>"Change the wording"</menus.MenuItem>
    <menus.MenuItem on.click={@open = :merge}>"Merge into another mailing"</menus.MenuItem>
  </menus.Menu>
  match @open {
    some(:reword) => <RewordForm case={case} on.close={@open = none}/>
    some(:merge) => <MergeForm case={case} on.close={@open = none}/>
    none => {}
  }
}

view RewordForm(case: Case, on.close) {
  var was = case.mailing
  var sender = case.mailing.sender
  var title = case.mailing.title
  var problem: Refusal? = none

  fn save() {
    changes.reword(case.id, @sender.trim(), @title.trim(), @was)
    on.close()
  }

  <FormDialog
    title="Change the wording"
    refusal={@problem}
    on.save={save() catch refusal { @problem = refusal }}
    on.close={on.close()}
  >
    <label>"Sender, as printed" <input value={edit @sender}/></label>
    <label>"What it is" <input value={edit @title}/></label>
  </FormDialog>
}

view MergeForm(case: Case, on.close) {
  var from = ChosenMailing { id: case.id, was: case.mailing }
  var into: ChosenMailing? = none
  var problem: Refusal? = none
  live list = books.register.list_id_of(case.mailing)
  live others = books.review.cases.filter(
    other => other.id != case.id and books.register.list_id_of(other.mailing) == @list
  )

  task drop_a_choice_that_has_gone {
    run while @into is some(it)
      and not (it.is_still_in(books.register.mailings) and @others.any(other => other.id == it.id))

    @into = none
  }

  fn choose(id: MailingId?) {
    @into =
      @others.first_where(it => it.id == id).map(it => ChosenMailing { id: it.id, was: it.mailing })
  }

  fn save() {
    chosen = @into else fail Refusal.no_other_mailing
    changes.merge(@from, chosen)
    toasts.show("The two are now one mailing.", kind: :success)
    router.replace(wording.mailing_address(chosen.id))
  }

  <FormDialog
    title="Merge into another mailing"
    accept="Merge"
    refusal={@problem}
    on.save={save() catch refusal { @problem = refusal }}
    on.close={on.close()}
  >
    <label>
      "It's the same mailing as"
      <select value={@into?.id} on.change={choose(value)}>
        <option value="">
          if @others.is_empty() { "This list has had no other mail" } else { "Choose…" }
        </option>
        for other in @others {
          <option value="{other.id}">
            "{other.mailing.title}, from {other.mailing.sender}, {locale.date(other.mailing.first_arrival())}"
          </option>
        }
      </select>
    </label>
    <small class="muted">"Their pieces will be weighed together, and will count as one use."</small>
  </FormDialog>
}

pub view PieceButtons(case: Case, piece: Piece) {
  name = books.register.decoys[piece.decoy].name

  <div class="row">
    if case.mailing.pieces.size > 1 {
      <button
        class="ghost small"
        aria-label="Split off the piece for {name}"
        on.click={await split_off(case.id, piece)}
      >
        <Icon name={icons.split}/>"Split off"
      </button>
    }
    <button
      class="ghost small"
      aria-label="Remove the piece for {name}"
      on.click={await remove(case.id, piece)}
    >
      <Icon name={icons.eraser}/>"Remove"
    </button>
  </div>
}

fn split_off(id: MailingId, piece: Piece) {
  detail = "It will become a mailing of its own, which can count as another use."
  if not await dialog.confirm("Split off this piece?", detail: detail, accept: "Split it off") {
    return
  }

  begun = changes.split_off(id, piece) catch refusal {
    return toasts.show(refusal.message, kind: :error)
  }

  router.push(wording.mailing_address(begun))
}

fn remove(id: MailingId, piece: Piece) {
  detail = "The verdict will be worked out again without it."
  if not await dialog.confirm(
    "Remove this piece?",
    detail: detail,
    accept: "Remove it",
    is_destructive: true,
  ) {
    return
  }

  changes.remove_piece(id, piece) catch refusal {
    return toasts.show(refusal.message, kind: :error)
  }

  if not books.register.mailings.has(id) { router.replace("/mail") }
}
