part of register

// Adds and corrects the lists, renters and mailboxes.

// This and the next two add a record, or replace the one that `id` stands for.
pub fn Register.save_list(edit self, list: MailingList, id: ListId? = none) {
  claim identical(self, Register { ..old self, lists: @lists })
  claim if succeeds { @lists == with_record(old @lists, list, id) }

  if list.name.is_blank() { fail Refusal.no_name }
  if list.owner.is_blank() { fail Refusal.no_owner }
  if is_taken(list.name, @lists.map(it => it.name), id) { fail Refusal.name_taken }
  put(edit @lists, list, id)
}

pub fn Register.save_renter(edit self, renter: Renter, id: RenterId? = none) {
  claim identical(self, Register { ..old self, renters: @renters })
  claim if succeeds { @renters == with_record(old @renters, renter, id) }

  if renter.name.is_blank() { fail Refusal.no_name }
  if is_taken(renter.name, @renters.map(it => it.name), id) { fail Refusal.name_taken }
  put(edit @renters, renter, id)
}

pub fn Register.save_mailbox(edit self, mailbox: Mailbox, id: MailboxId? = none) {
  claim identical(self, Register { ..old self, mailboxes: @mailboxes })
  claim if succeeds { @mailboxes == with_record(old @mailboxes, mailbox, id) }

  if mailbox.keeper.is_blank() { fail Refusal.no_keeper }
  if mailbox.street.is_blank() or mailbox.town.is_blank() { fail Refusal.no_address }
  addresses = @mailboxes.map(it => it.address())
  if is_taken(mailbox.address(), addresses, id) { fail Refusal.address_taken }
  put(edit @mailboxes, mailbox, id)
}

spec fn with_record<T>(records: [T], record: T, id: Size?) -> [T] {
  if id is some(position) { records.with_item_at(position, record) } else { records + [record] }
}

fn is_taken(name: Str, names: [Text], except: Size?) -> Bool {
  for id, other in names {
    if id != except and unicode.name_key(other) == unicode.name_key(name) { return true }
  }

  false
}

fn put<T>(edit records: List<T>, take record: T, id: Size?) {
  position = id else return records.push(record)
  if position >= records.size { fail Refusal.not_found }
  records[position] = record
}
