// One rental: its decoys, and what it was allowed against what it has done.
import icons { Icon }
import locale
import widgets/dialog
import widgets/toasts
import ../books
import ../calendar
import ../changes
import ../exports
import ../parts/envelope { Address }
import ../parts/forms { Problem }
import ../parts/stamps { Stamp, Tag }
import ../parts/timeline { Timeline }
import ../rules/audit { Entry }
import ../rules/docket { unsettled_breaches }
import ../rules/records { RentalId }
import ../rules/refusal { Refusal }
import ../rules/review { use_count }
import ../rules/span
import ../rules/state { state_of }
import ../wording
import ./follow_up_list { FollowUpList }
import ./layout { Layout, NotFound }
import ./rental_form { RentalForm }

pub view RentalScreen(number: Size) at "/rentals/{number}" in Layout {
  if 1 <= number <= books.register.rentals.size {
    <RentalFile id={number - 1}/>
  } else {
    <NotFound what="rental"/>
  }
}

view RentalFile(id: RentalId) {
  var is_amending = false
  var is_writing = false
  agreement = books.register.rentals[id].agreement
  is_archived = books.register.rentals[id].is_archived
  account = books.review.accounts[id]

  <title>"{wording.name_and_code(books.register, id)} · Decoy Register"</title>
  <header>
    <hgroup>
      <h1>{wording.renter_name(id)}</h1>
      <p>
        "Rental {wording.rental_code(id)} of {wording.list_name(id)}"
        if is_archived { " " <Tag mark={stamps.archived}/> }
      </p>
    </hgroup>
    <div class="row">
      if is_archived {
        <button id="archiving" on.click={set_archived(id, false)}>
          <Icon name={icons.archive_restore}/>"Bring back"
        </button>
      } else if agreement.is_over(calendar.today) {
        <button id="archiving" on.click={set_archived(id, true)}>
          <Icon name={icons.archive}/>"Archive"
        </button>
      }
      <button on.click={@is_amending = true}><Icon name={icons.pencil}/>"Amend"</button>
      if not unsettled_breaches(books.docket, id, calendar.today).is_empty() {
        <button class="primary" on.click={@is_writing = true}>
          <Icon name={icons.pen_line}/>"Draft a letter"
        </button>
      }
    </div>
  </header>
  if @is_writing {
    <Letter key={id} id={id} on.close={@is_writing = false}/>
  }
  if @is_amending { <RentalForm id={id} on.close={@is_amending = false}/> }
  <div class="sheet terms">
    <dl>
      <div><dt>"Handed over"</dt><dd>{locale.date(agreement.starts)}</dd></div>
      <div><dt>"Last day to mail"</dt><dd>{locale.date(agreement.ends)}</dd></div>
      <div><dt>"Uses"</dt><dd>"{use_count(account)} of {agreement.mail_dates.size}"</dd></div>
    </dl>
    <Stamp mark={stamps.of_state(state_of(account))}/>
  </div>
  <Decoys id={id}/>
  <section>
    <h2>"Agreed and actual mailings"</h2>
    <div class="sheet">
      <Timeline rentals={[id]} shown={span.of_rental(agreement, account)}/>
      <ul class="account">
        for position, entry in account key position { <AccountLine id={id} entry={entry}/> }
        if account.is_empty() {
          <li class="muted">"No mailings are agreed, and none has come."</li>
        }
      </ul>
    </div>
  </section>
  <FollowUpList
    filed={books.register.filed().filter(it => it.follow_up.subject.rentals().has(id))}
  />
}

// Each way has its own button, so that a double click can't undo itself. The focus has to follow.
fn set_archived(id: RentalId, is_archived: Bool) {
  (if is_archived { changes.archive(id) } else { changes.bring_back(id) }) catch refusal {
    return toasts.show(refusal.message, kind: :error)
  }

  Window.focus("archiving")
}

view Decoys(id: RentalId) {
  <section>
    <header>
      <hgroup>
        <h2>"Its decoys"</h2>
        <p>"Add these three to the renter's copy of the list, and no others."</p>
      </hgroup>
      <button on.click={Files.download(exports.decoys_file(id))}>
        <Icon name={icons.download}/>"Download as CSV"
      </button>
    </header>
    <ul class="labels">
      for decoy in books.register.rentals[id].decoys {
        others = books.register.holders_of(decoy).filter(other => other != id)
        <li class="sheet">
          <Address decoy={decoy}/>
          <small class="muted">
            if others.is_empty() {
              "Only in this copy"
            } else {
              "Also in {locale.list(others.map(wording.rental_code))}"
            }
          </small>
        </li>
      }
    </ul>
  </section>
}

view AccountLine(id: RentalId, entry: Entry) {
  <li>
    <span class="date">{locale.date(entry.date())}</span>
    <div class="two-lines">
      if wording.mailing_title(entry) is some(title) {
        <a href={wording.entry_address(id, entry)}>{title}</a>
      }
      <span>{wording.explain(id, entry)}</span>
    </div>
    <Tag mark={stamps.of_standing(entry.standing)}/>
  </li>
}

view Letter(id: RentalId, on.close) {
  // More can come up while the draft is open, and isn't in it.
  var cited = unsettled_breaches(books.docket, id, calendar.today)
  var text = exports.letter(id, @cited)
  var problem: Refusal? = none

  fn record_as_sent() {
    changes.follow_up(@cited, calendar.today, :written_to, "")
    toasts.show("The letter is recorded as sent.", kind: :success)
    on.close()
  }

  <dialog.AlertDialog class="letter" aria-label="Letter to the renter" on.close={on.close()}>
    <form on.submit={await copy_letter(@text)}>
      <h2>"Letter to the renter"</h2>
      <textarea aria-label="The letter" value={edit @text}></textarea>
      <small class="muted">
        "It leaves out the decoys' names, so that they can't be struck from the list."
      </small>
      <Problem refusal={@problem}/>
      <footer>
        <button type="button" on.click={on.close()}>"Close"</button>
        <button type="button" on.click={record_as_sent() catch refusal { @problem = refusal }}>
          "Record as sent"
        </button>
        <button class="primary">"Copy the letter"</button>
      </footer>
    </form>
  </dialog.AlertDialog>
}

fn copy_letter(text: Str) {
  if await Clipboard.write(text) {
    toasts.show("The letter is copied.", kind: :success)
  } else {
    toasts.show("This browser wouldn't copy it. Select the text and copy that.", kind: :error)
  }
}
