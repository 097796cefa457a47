// What a form has chosen. A restore can give any id to another record, so a choice also keeps what
// the person saw.
import time { Date }
import unicode
import ./records { Agreement, Mailing, MailingId, wording_key }

// A list or a renter, which is known by its name.
pub data Chosen { id: Size, name: Text }

pub fn Chosen.is_still_in(self, names: [Text]) -> Bool {
  names.get(@id) is some(name) and unicode.name_key(name) == unicode.name_key(@name)
}

// An agreement as its form has it, with the renter as that was chosen.
pub data Terms { renter: Chosen, starts: Date, ends: Date, mail_dates: List<Date> }

pub fn Terms.agreement(self) -> Agreement {
  Agreement { renter: @renter.id, starts: @starts, ends: @ends, mail_dates: @mail_dates }
}

// A mailing gains and loses pieces, so it's known by its wording and any one of those that it had.
pub data ChosenMailing { id: MailingId, was: Mailing }

pub fn ChosenMailing.is_still_in(self, mailings: Map<MailingId, Mailing>) -> Bool {
  mailings.get(@id) is some(now)
    and wording_key(now.sender) == wording_key(@was.sender)
    and wording_key(now.title) == wording_key(@was.title)
    and now.pieces.any(piece => @was.pieces.has(piece))
}
