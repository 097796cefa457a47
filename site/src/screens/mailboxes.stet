// The staff's mailboxes, each with the names that its keeper has to watch for.
import icons { Icon }
import ../books
import ../changes
import ../parts/forms { EditButton, Editing, FormDialog }
import ../rules/records { Mailbox, MailboxId, decoys_per_rental }
import ../rules/refusal { Refusal }
import ./layout { Layout }

pub view Mailboxes() at "/mailboxes" in Layout {
  var editing: Editing? = none

  <title>"Mailboxes · Decoy Register"</title>
  <header>
    <hgroup>
      <h1>"Mailboxes"</h1><p>"Where staff collect the decoys' mail, and the names to watch for."</p>
    </hgroup>
    <div class="row">
      <button class="ghost" on.click={Window.print()}><Icon name={icons.printer}/>"Print"</button>
      <button class="primary" on.click={@editing = :new}>
        <Icon name={icons.plus}/>"Add a mailbox"
      </button>
    </div>
  </header>
  if books.register.mailboxes.count(mailbox => mailbox.is_open) < decoys_per_rental {
    <p class="alert">
      "Keep at least three open if you can. Each of a rental's decoys then goes to a different one."
    </p>
  }
  <ul class="cards">
    for id, mailbox in books.register.mailboxes key id {
      <WatchCard id={id} mailbox={mailbox} on.edit={@editing = :existing(id)}/>
    }
  </ul>
  if @editing is some(open) { <MailboxForm id={open.id()} on.close={@editing = none}/> }
}

view WatchCard(id: MailboxId, mailbox: Mailbox, on.edit) {
  live names =
    books.register.decoys.filter(decoy => decoy.mailbox == id).map(decoy => decoy.name).sorted()

  <li class="sheet mailbox">
    <div class="top">
      <Icon name={icons.mailbox}/>
      <div class="two-lines">
        <h2>{mailbox.keeper}</h2><small>{mailbox.street}</small><small>{mailbox.town}</small>
      </div>
      if not mailbox.is_open { <span class="tag" data-tone="quiet">"Closed"</span> }
      <EditButton name={mailbox.street} on.click={on.edit()}/>
    </div>
    if @names.is_empty() {
      <p class="muted">"No decoys live here yet."</p>
    } else {
      <ul class="names">
        for name in @names { <li>{name}</li> }
      </ul>
    }
  </li>
}

pub view MailboxForm(id: MailboxId?, on.close) {
  var was: Mailbox? = id.map(saved => books.register.mailboxes[saved])
  var draft = @was else Mailbox { keeper: "", street: "", town: "" }
  var problem: Refusal? = none

  fn save() {
    mailbox = Mailbox {
      ..@draft,
      keeper: @draft.keeper.trim(),
      street: @draft.street.trim(),
      town: @draft.town.trim(),
    }

    changes.save_mailbox(mailbox, id, @was)
    on.close()
  }

  <FormDialog
    title={if id is none { "New mailbox" } else { "Edit mailbox" }}
    refusal={@problem}
    on.save={save() catch refusal { @problem = refusal }}
    on.close={on.close()}
  >
    <label>"Who collects the mail" <input value={edit @draft.keeper}/></label>
    <label>"Street address" <input value={edit @draft.street}/></label>
    <label>
      "Town, state and ZIP" <input placeholder="Lima, OH 45801" value={edit @draft.town}/>
    </label>
    if id is not none {
      <label>
        <input type="checkbox" role="switch" checked={edit @draft.is_open}/>"Open for new rentals"
      </label>
      <small class="muted">
        "Copies that have gone out keep the old address. So if the keeper moves, close this mailbox and add another."
      </small>
    }
  </FormDialog>
}
