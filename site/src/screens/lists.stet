// The rented lists, each with the combination of decoys that's in every copy.
import icons { Icon }
import locale
import ../books
import ../changes
import ../parts/forms { EditButton, Editing, FormDialog }
import ../rules/records { DecoyId, ListId, MailingList }
import ../rules/refusal { Refusal }
import ../wording
import ./layout { Layout }

const copies_at_first = 6

pub view Lists() at "/lists" in Layout {
  var editing: Editing? = none

  <title>"Lists · Decoy Register"</title>
  <header>
    <hgroup>
      <h1>"Lists"</h1>
      <p>"No two copies of a list share more than one decoy. Press a name to see which have it."</p>
    </hgroup>
    <button class="primary" on.click={@editing = :new}>
      <Icon name={icons.plus}/>"Add a list"
    </button>
  </header>
  if books.register.lists.is_empty() { <p class="sheet empty">"No lists have been added yet."</p> }
  for id, list in books.register.lists key id {
    <ListSheet id={id} list={list} on.edit={@editing = :existing(id)}/>
  }
  if @editing is some(open) { <ListForm id={open.id()} on.close={@editing = none}/> }
}

view ListSheet(id: ListId, list: MailingList, on.edit) {
  var picked: DecoyId? = none
  var shows_all = false
  live rentals =
    books.register.current_ids().filter(it => books.register.rentals[it].list == id).reversed()
  live shown = if @shows_all { @rentals.size } else { min(@rentals.size, copies_at_first) }
  live archived = books.register.rentals.count(rental => rental.list == id and rental.is_archived)
  live decoy_count = books.register.decoys.count(decoy => decoy.list == id)

  <article class="sheet" aria-label={list.name}>
    <div class="top">
      <div class="two-lines">
        <h2>{list.name}</h2>
        <small>
          "Owned by {list.owner} · {rental_count(@rentals.size, @archived)} · {@decoy_count} decoys"
        </small>
      </div>
      <EditButton name={list.name} on.click={on.edit()}/>
    </div>
    for rental in @rentals[..@shown] {
      <div class="copy">
        <a href={wording.rental_address(rental)}>{wording.name_and_code(books.register, rental)}</a>
        for decoy in books.register.rentals[rental].decoys {
          <button
            class="plain decoy"
            aria-pressed={@picked == decoy}
            on.click={@picked = if @picked == decoy { none } else { decoy }}
          >
            {books.register.decoys[decoy].name}
          </button>
        }
      </div>
    }
    if @shown < @rentals.size {
      <button class="link" on.click={@shows_all = true}>"Show all {@rentals.size}"</button>
    }
    <p role="status">
      if @picked is some(decoy) { {whereabouts(decoy)} }
    </p>
  </article>
}

fn rental_count(current: Int, archived: Int) -> Text {
  counted = current.with_noun("rental", "rentals")
  if archived == 0 { counted } else { "{counted}, {archived} archived" }
}

fn whereabouts(id: DecoyId) -> Text {
  decoy = books.register.decoys.get(id) else return ""
  holders = locale.list(books.register.holders_of(id).map(rental => wording.rental_code(rental)))
  "{decoy.name} is in {holders}, and gets mail at {books.register.mailboxes[decoy.mailbox].address()}."
}

pub view ListForm(id: ListId?, on.close) {
  var was: MailingList? = id.map(saved => books.register.lists[saved])
  var draft = @was else MailingList { name: "", owner: "" }
  var problem: Refusal? = none

  fn save() {
    changes.save_list(
      MailingList { name: @draft.name.trim(), owner: @draft.owner.trim() },
      id,
      @was,
    )
    on.close()
  }

  <FormDialog
    title={if id is none { "New list" } else { "Edit list" }}
    refusal={@problem}
    on.save={save() catch refusal { @problem = refusal }}
    on.close={on.close()}
  >
    <label>"Name" <input value={edit @draft.name}/></label>
    <label>"Owner" <input value={edit @draft.owner}/></label>
  </FormDialog>
}
