// Why the register wouldn't take an entry, in words for the person who made it.
pub table Refusal        | message: Str {
  no_name                | "Enter a name."
  name_taken             | "That name is already in the register."
  no_owner               | "Enter the list's owner."
  no_keeper              | "Enter who collects the mail."
  no_address             | "Enter the street address and the town."
  address_taken          | "That address is already in the register."
  no_open_mailbox        | "Open a mailbox first, so that the decoys have somewhere to live."
  no_names_left          | "Every name that this page can invent has been used."
  no_parties             | "Choose the list and the renter."
  no_term                | "Enter the day that the list was handed over, and the last day to mail."
  no_mail_date           | "Enter a date for each agreed mailing."
  starts_in_future       | "The list can't have been handed over later than today."
  ends_before_start      | "The rental can't end before the list is handed over."
  mail_date_outside_term | "Each agreed mail date has to fall within the rental."
  not_agreed             | "That would change a mailing's verdict, which you haven't agreed to."
  not_over               | "Its last day to mail hasn't passed, so it can't be archived. It may have been amended in another tab."
  unknown_decoy          | "No decoy has that name. Choose one from the list."
  no_arrival             | "Enter the day that the piece arrived."
  no_sender              | "Enter the sender, or “Unknown” if the piece doesn't show one."
  no_title               | "Describe the piece, so that others from its mailing can be matched to it."
  arrives_in_future      | "A piece can't have arrived later than today."
  postmark_after_arrival | "The postmark can't be later than the day that the piece arrived."
  no_numbers_left        | "The register has run out of mailing numbers, so it can't begin another mailing."
  no_other_mailing       | "Choose the mailing to merge this one into."
  different_lists        | "Those mailings went to different lists, so each is a use of its own list."
  no_date                | "Enter the follow-up's date."
  dated_in_future        | "A follow-up can't be dated later than today."
  wrong_step             | "This finding can't be given that step."
  bad_amount             | "Enter an amount in whole cents, from $0.01 to $1,000,000.00."
  no_note                | "Enter a note to say why it's closed."
  damaged                | "The saved register is damaged. Restore a backup or start over first."
  out_of_step            | "This tab is out of step with another, and needs reloading before it can change anything."
  rental_not_saved       | "This browser couldn't save the rental, so it wasn't recorded. Make room in its storage, and try again."
  changed_elsewhere      | "This was changed in another tab. Cancel, and open it again to see how."
  finding_changed        | "A finding or its follow-ups changed in another tab, so nothing was saved. Close this, and look again."
  not_found              | "That's no longer in the register. It may have been changed in another tab."
}
