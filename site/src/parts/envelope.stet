// Draws a piece of mail, and a decoy's address as it's printed on one.
import locale
import time { Date }
import ../books
import ../rules/records { DecoyId }

pub view Address(decoy: DecoyId) {
  person = books.register.decoys[decoy]
  mailbox = books.register.mailboxes[person.mailbox]

  <address><b>{person.name}</b><span>{mailbox.street}</span><span>{mailbox.town}</span></address>
}

// Anything that isn't known yet is left blank, as while a piece is being logged.
pub view Envelope(sender: Str, decoy: DecoyId?, arrived: Date?, postmark: Date?) {
  <div class="envelope">
    <div class="sender">{sender}</div>
    if postmark is some(day) {
      <div class="postmark"><small>"Postmarked "</small>{locale.date(day)}</div>
    } else {
      <div class="indicia" aria-hidden="true">"Prsrt Std U.S. Postage Paid"</div>
    }
    <div class="window">
      if decoy is some(id) { <Address decoy={id}/> }
    </div>
    if arrived is some(day) { <div class="received">"Received {locale.date(day)}"</div> }
  </div>
}
