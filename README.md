# Decoy Register

A mail house rents out mailing lists, each for an agreed number of uses, and this page shows whether the renters keep to that. A **decoy** is an invented person who gets mail at one of the staff's mailboxes. Every rental has its own combination of three decoys, which you plant in the renter's copy of the list. When mail comes for one of them, the page works out which rental it came from, and whether it was allowed.

A **piece** is one envelope or catalog, and a **mailing** is all the pieces that were sent in one go. A mailing that's traced to a rental is one **use** of it.

## Running it and tracing a mailing

The page runs in the browser, with no server. It's written in Stet, whose pages are experimental, and it has only been tried in Chromium.

    stet run --watch    # serves it at http://127.0.0.1:8080
    stet test           # runs the tests
    stet prove          # proves the claims
    stet release        # writes the site to site/dist

It opens on a made-up sample, in which you can try its main job:

1. On the Findings, press **“Showroom invitation”**. This mailing is Undecided, since its one piece came for a decoy that two rentals share.
2. Press **Log another piece**, type `Lenore Fairbrook` under “Addressed to”, and press **Log it**.
3. Only one rental has both decoys, so the verdict is now “Traced to Tri-County Gutter Guard (R-003)”. It's stamped **Extra use**, and says “The agreement is for 1 use, and the mail shows 3.”

To keep your own records, press **Start your own register**, and add the staff's mailboxes, a list and a renter. Then **Record a rental**, with a date for each agreed mailing, and put its decoys in the renter's copy. **Log a piece** whenever something comes. The **Findings** list what needs attention, and you **Follow up** each one by recording that you wrote, billed or closed it. **Archive** a rental once it's over. The register is kept in this browser alone, so download a **Backup** now and then.

## What's proved, and what's only tested

### The brief's rules

**No two rentals get the same decoys.** It's proved that no two share more than one decoy, archived or not, and that a new decoy's name is unlike any other. It's also proved that choosing a valid rental's decoys only fails if no name is found. That a name is found for as long as one is left is only tested.

**Several pieces from one mailing count as one use.** It's proved that each logged mailing that's traced to a rental is one use. Unless you overrule it, a piece goes where [the rule for joining](#which-mailing-a-piece-joins) says, and no other piece moves. So a piece whose decoy has had nothing else within 3 days means that one more mailing has reached that decoy. That this puts together the pieces that really went out together is only tested, and isn't always so.

**A renter is named only when no other recorded rental explains the evidence.** A rental *explains* a mailing if its copy has every decoy that was reached, and had been handed over by the first piece's date. It's proved that the verdict names a rental just when it's the only one that does, and otherwise gives all the candidates, as does the grid of evidence. So a rental that explains a mailing to two of its decoys is named, and mail that came from one copy after its recorded handover is never put down to another. It's also proved that a new rental explains none of the mail that was already logged. The grid's reason for ruling a rental out is only tested.

**Extra and late uses are reported.** A rental's *account* sets the mailings that were traced to it against its agreed dates. It's proved that the account lists each of them once, with as many extra uses as there are uses past the agreed number, and that every use has the same label on any two days. A mailing is late just if all of its pieces are dated after the term, or over 21 days after if none has a postmark. A *breach* is an “Extra use”, a “Late use” or a “Late and extra”, and a rental is “In breach” just if it has one. Which of the uses are [chosen as the extra ones](#which-date-a-mailing-fills) is only tested.

**Agreed mailings that never came are reported.** It's proved that the account has one line for each agreed date. A date that no use fills is awaited for 21 days, and is then “Never arrived”. It's “Unconfirmed” instead if there's an untraced mailing left that may be the rental's own and wouldn't be late, and each such mailing excuses at most one of that rental's dates. Which dates are chosen to go unfilled is only tested.

### The other proved rules

In each of these, everything is proved except what's said to be tested.

- **A new rental's decoys are spread out.** They're at open mailboxes, which differ if there are enough. A decoy has three places, and each rental that has it takes one until it's archived. A new rental only gets decoys that have a place free. One that may be given out is only passed over for reused ones with no more places taken: either three of those, or one that shares its mailbox or has been in a copy with it. It's only tested how ties are broken, how many names are saved, and that decoys are only held back for [the reasons below](#decoys).
- **A new rental is only accepted once a write to the browser's storage has succeeded,** so that a failed save can't give two rentals the same decoys. It's only tested that the write has the rental, and that a tab that's out of step can't save over it.
- **A correction changes only what it's about.** Amending, rewording, merging, splitting and removing each make their own change, and leave every other mailing and record alone. Each is accepted just when it's valid and has any consent or mailing number that it needs. No change forgets a rental, alters its decoys or uses a mailing's number again, and one that's refused changes nothing. It's only tested when a list, a renter or a mailbox is accepted.
- **An amendment only changes which rentals explain a mailing if you agreed** to that mailing's old and new verdict. A valid one that affects no mailing in this way needs no question, and nothing but an amendment alters an agreement. It's only tested that what counts as agreed is what the question showed you.
- **A finding is only Waiting or Settled through its own follow-ups.** It has just those that were filed under it, and the latest gives its status. Two “Never arrived”, or two “Unconfirmed”, never share one. Follow-ups are saved just when they're valid and their findings haven't changed, and otherwise none is. Nothing moves one to another finding, and only your removing it takes it away. It's only tested what makes two findings the same, what counts as a change to one, and how a typed amount is read.
- **A follow-up never changes a verdict or an account.** Giving or removing one changes nothing else in the register, and verdicts and accounts depend only on the rentals, the mail and today's date.
- **The findings that are chosen for a rental's letter are just its breaches that aren't Settled.** The letter's text is only tested, including that it hides the decoys' names.
- **A bill has a “Check the bill” just while it doesn't stand.** It stands while its mailing is a breach by that rental and renter, under any of the three labels. So it falls if the mailing has gone or is no longer traced to that rental, or the rental is now another renter's. The amount on the card and the totals are only tested.
- **A rental can be archived just if its last day to mail is before today,** and that changes no mailing's candidates or who is named. Bringing it back is always accepted, and leaves the register as it was before. No other change does either. It's only tested when the button is offered, and that archiving changes no account or finding.
- **No rental that's recorded after a restore gets a decoy from that backup,** and the rentals that a backup lacks are found exactly. It's only tested that the question lists those of the saved register.
- **A backup with one of [the flaws below](#what-is-checked-as-a-register-is-read) is refused,** and the forms never put one into a register. It's only tested that a good backup is accepted and reads back as it was written, and which reason is given for a bad one.

### Where the proofs stop

- That every breach, missing mailing and untraced mailing gets its card on the Findings, and that every breach reaches the letter, is only tested.
- The page itself is only tested. That covers what's drawn, the files, the saving, the question before leaving, and that each form passes on what you chose, with today's date.
- Each proof is about one register. Restoring and starting over replace it, and all that keeps two tabs and their forms in step is only tested.
- How names, senders and descriptions are compared is only tested, since the claims use the code's own comparison.
- A crash isn't ruled out, except in numbering a mailing.

## The other rules, and their limits

### Decoys

Rentals of one list share decoys, so that there are fewer names to watch for. Those with the fewest places taken are given out first. On a tie it's the one in the fewest copies, archived or not, and then the oldest. A decoy is held back if it came from a backup, is at a closed mailbox, or has had mail since the new rental's handover.

- The page can invent 8,100 names, and refuses a rental that needs more.
- A rental's new names follow from one another, so a renter who has this page and finds one decoy could work out the others.

### Tracing

A rental that has ended, been used up, been canceled or been archived is still a candidate, since its copy is still in the world. Two rentals by one renter are two candidates. A mailing with several candidates is “Undecided”, one with none is “Unexplained”, and neither counts against anybody.

The sender's name isn't evidence. If it isn't the renter's, the use still counts as the renter's, and the verdict and the Findings point it out. An allowed use gets an “Other sender”. An extra or late one is still one finding, whose card and row in the download end “Its sender is …”.

- A verdict is only as good as the record. A copy that was never recorded can reach just the decoys that an innocent rental has, which is then named. So can two copies that were pooled, or two mailings that were both logged as “Unknown”, “Catalog”.
- Mail that would be a breach under every candidate is still only Undecided, even if they're all one renter's, and it can't be billed or cited.

### Which mailing a piece joins

Pieces *look alike* if they have the same list, sender and description, ignoring case and spacing. So a mailing to two lists is a use of each. A piece *repeats* a mailing that has already reached its decoy, but never within 3 days of this piece. For that, two pieces are compared by their postmarks if both have one, and otherwise by arrival.

By default a piece only joins a mailing that it looks like and doesn't repeat. It goes first to one that has a piece with exactly its postmark, however far apart they arrived. Otherwise it goes to one that first arrived within 21 days of it, and if there's none, it begins a mailing. Among several it takes the nearest, and on a tie the one that first arrived earlier.

You can overrule this with the form's box, and merge or split later. For a repeat, the box starts unticked, and a sentence says when that decoy was reached before. A second piece within the 3 days is a duplicate, which joins, and the form points it out. **Log another piece** starts ticked for its own mailing, with a warning if that has already reached the decoy.

The rule can go wrong, so look at the envelopes before you write to a renter:

- A second drop looks like the same mailing if it only reaches decoys that the first missed, or comes within 3 days. A run of drops that are each 3 days apart is one use.
- A use too many is counted when a duplicate with no postmark comes 4 days behind its twin. Punctuation counts too, so “A&B” and “A & B” are two senders, and so are two kinds of apostrophe.
- The order of logging matters, so log pieces in order of arrival. A piece can join a mailing whose postmark is weeks from its own, which can hide a late use. Logging one keeper's mail at a time can add an extra one.
- A piece joins even if no rental then explains the mailing. So a renter who mails one card under two rentals, within 21 days or with one postmark, can turn a traced mailing into “Unexplained” until you split it.

### Which date a mailing fills

A mailing's date is that of its earliest piece, by its postmark or else its arrival. It's *on schedule* for an agreed date if it's dated on it or up to 21 days after. A postmark may also be up to 7 days before.

Uses are counted, and aren't tied to their dates. Those that aren't late fill the dates first, and a late use fills one too if any is left. The extra uses, the unfilled dates and the “Unconfirmed” ones are chosen so that as many dates as possible can each have a mailing on schedule. Where that leaves a choice, an overdue date keeps the mail that may be its own, so passing days can change which date is unfilled. After that the closest fit decides, and any delay fits better than being over 7 days early. The dates and mailings that are kept are then paired in order.

This is a guess, since a piece doesn't say which agreed mailing it is:

- When agreed dates are within four weeks of each other, the wrong use can be called extra, or the wrong date “Never arrived”.
- A mailing that's 8 days early can fill a date from months before, and untraced mail can excuse a date that's months after it came.
- The sender plays no part, so a stranger's mailing can be allowed and the renter's own be extra.

### Following up a finding

A follow-up is given from a finding's card. It has a date that's no later than today, a note and one of three steps:

- **Written to** is for any finding but untraced mail. The finding is then Waiting for 30 days, and from the 31st it's Open again, marked “No reply”.
- **Billed** is for an extra or late use, and needs an amount in whole cents, from $0.01 to $1,000,000.00. The finding is then Settled.
- **Closed** is for any finding, and needs a note. The finding is then Settled.

A finding with no follow-up is Open. The latest goes by date, and then by order of entry. The Findings start on the Open ones, and their counts and Print follow the switch between Open, Waiting and Settled. The download has every finding, with its status and the sum of its own bills. A renter's total has every bill, whether it stands or not.

A follow-up covers one finding, as it stood. A finding stays the same while it keeps its label and what's listed here. Otherwise it's a new one, which starts Open, and if it changes back its follow-ups count again.

- An extra or late use keeps its rental, renter and mailing. An “Other sender” keeps those and its sender, ignoring case and spacing.
- A “Never arrived” or an “Unconfirmed” keeps its rental, renter and agreed date.
- Untraced mail keeps its mailing and its candidates.
- A “Check the bill” keeps its bill.

A follow-up is listed on the pages of its rental and its mailing, even when its finding has gone, and you can remove it there after a question. One for untraced mail is on each candidate's page.

These rules have limits:

- A date that's agreed twice can have two findings that look the same. They're told apart by their order, so if only one is left, it has the first one's follow-ups.
- A billed use that changes its label is Open again. Its bill stands, but is in no row of the download, so look at its mailing's page before you bill it twice. A piece that's split off from a billed mailing can be billed twice too.
- A refunded bill still settles its finding if that comes back, until you remove the bill.
- A follow-up can be dated before its mail came, so a slip in the year can give “No reply” at once, and goes into the letter.
- A follow-up that a backup dates in the future outranks any that you give before that day, until you remove it.
- A follow-up to an “Unexplained” mailing that has gone has no rental, so it's only listed at that mailing's old address.

### The letter

A rental's page offers a letter to its renter while there's a breach to cite. The draft says when you last wrote about each one, and has no notes or amounts. **Record as sent** gives Written to, dated today, to the findings that the draft cited as it opened, however you've edited its text. Copying records nothing.

Where the draft quotes a description or a sender, any decoy's whole name reads “[name]”. That's in any case or spacing, even inside a longer word, and whichever rental has the decoy. Part of a name isn't caught, and nor is one that's misspelled or has its surname first, or a decoy's address. So read the draft before you send it.

### Correcting and amending

Only mail and follow-ups can be deleted, since forgetting a rental could put its mail down to someone else. To cancel a rental, amend it to have no mailings. Lists, renters and mailboxes can be corrected, and a mailbox can be closed.

Moving a handover earlier or later can change which rentals explain a mailing. The amendment's question then lists just those mailings, each with its verdict now and afterwards. Going back saves nothing, and keeps what you typed. Every other amendment saves at once, even one that changes the renter or makes a use late.

### Archiving

A rental's page offers **Archive** once that's allowed, and asks no question. The page is then marked “Archived”, and offers **Bring back**. An archived rental can still be amended, and stays archived even if its last day moves into the future.

Rentals, the rows on Lists and the Findings' calendar leave it out, and so do their “Show all” and “See all” counts. It still counts everywhere else, including its letter, Renters and Mailboxes, and backups keep it as archived. A list's heading counts such rentals apart, as “1 rental, 2 archived”. While there's any, Rentals has a switch, “Show archived”, which starts off and adds them, each marked “Archived”.

Archiving saves names. In a trial with no mail, 180 rentals of eight lists took 198 with none archived, and 123 when each was archived before the next. It has limits too:

- Its names still have to be watched for, so the Mailboxes' lists only grow more slowly.
- Bringing a rental back can leave a decoy with over three places taken.
- One piece can leave more than three candidates, since a decoy can be in any number of archived copies. A piece for a second decoy still settles it. With fewer names, it's also likelier that two pooled copies reach two decoys of a third rental.

### When a save fails

A new rental that can't be saved is refused and shows no decoys, and the form keeps what you typed. So a browser that allows no storage can't record a rental, even in the sample.

Any other change is kept in its tab and in that tab's backup, and is saved with the next change that can be. Until then the page says so, and the browser asks before you reload or close it. If another tab saves meanwhile, this one is *out of step*. It says that it needs reloading, which loses those changes. It still offers its backup, and refuses every change except restoring and starting over.

### Using two tabs

- A form that edits a record is refused if another tab has changed that record. Archiving a rental or bringing it back doesn't count against an amendment.
- A follow-up is refused if another tab has changed the finding or its follow-ups since the form opened. That includes rewording its mailing, so that a bill has the description that you saw. Another piece, other mail or a corrected renter's name doesn't count, unless it makes the finding a new one.
- If another tab adds to what an amendment's question lists, or alters any of it, going on saves nothing and asks again with the new list.
- Archiving is refused with a message if another tab has moved the last day to today or later.
- A form's choice returns to its prompt if another tab removes the mailing, list or renter that was chosen, or restores a backup with another in its place. The form is refused until you choose again. A list or a renter is known by its name, and a mailing by its wording and any piece that it had, ignoring case. So renaming or rewording one does the same. A merge is also refused if the mailing that's being merged is no longer the same.

These rules have limits:

- A browser has no lock on its storage, so if two tabs save at the same instant, one change can be lost.
- The tick in the form for a piece stays if a restored backup has another mailing with that number and wording. The box shows when that one first came.
- An open follow-up form takes a restored renter in the same place for a corrected name, so the follow-up is saved as that renter's.

### Restoring a backup

The question before restoring or starting over counts the saved register's rentals and mailings, even in a tab that's showing something else because a save failed. A restore's question also names each rental that the backup lacks, by renter and code, and warns that its mail may be put down to someone else. The backup lacks a rental if none in it has the same three names, in any order or case. The sample's own seven aren't listed, but a rental that you added to the sample is.

- A rental that the backup never knew may have any of its decoys, so archiving never frees those, and a restore uses up names. Decoys that are invented afterwards are shared as usual.
- A forgotten rental's mail can still reach a decoy that it shared, and is then put down to the restored rentals that have that decoy. The names that it alone had are forgotten too, so they could be invented again by chance, and rarely all three together.
- A backup can leave no mailing number to use. Logging or splitting that needs one is then refused, but a piece can still join a mailing.
- Registers and backups from older builds still open, with no rental archived if they're from before archiving. But when an older build saves, it drops the follow-ups and brings every rental back.

### What is checked as a register is read

These checks are made at run time. Both the saved register and a backup are refused if two rentals share more than one decoy, two decoys have exactly the same name, or a record refers to one that isn't there. A follow-up's mailing or bill may have gone, but can't be one that's still to come, and a bill can't have a fraction of a cent.

While the saved register can't be read, the sample is shown, and takes no changes. The damaged text can be downloaded from the notice until you restore a backup or start over. Meanwhile “Download a backup” gives the sample, and the question before replacing it counts the sample's rentals and mailings.

A backup is also refused, with the reason, for any of these flaws:

- Two decoys, lists, renters or addresses differ only in case, or not at all.
- A term ends before it starts, or has a mail date outside it.
- A mailing has pieces from two lists, or a postmark after the arrival.
- Something is blank that can't be, or a mailing is numbered below 1.
- A follow-up has a step that its finding doesn't take, has an amount that's out of range, or is Closed with no note.
- A follow-up is for a finding that there can't have been, such as a use by another list's mailing, candidates that share no decoy, or a check that doesn't match its bill. Findings come and go, so it needn't be there now.

The saved register isn't checked for those flaws, so one that was restored before they were refused still opens. Its backups are refused until the flaw is put right, on the page or in the file, and the page says so as each is downloaded.

A backup's dates aren't compared with today's, since a wrong clock would then lock you out of a good one. So a handover in the future is restored without a warning, and that rental's mail can be put down to someone else until it's amended. Nor is a backup checked for a decoy with over three places taken, or an archived rental that hasn't ended, since the page can make both.

### Size

A register of 1,000 rentals, 6,000 pieces and 5,000 follow-ups, in which one rental has 365 mailings, was tried in Chromium. A change took 0.3 to 0.6 seconds, or about 1 under the profiler, and a restore about 0.9. In another of that size, with 980 rentals archived, archiving or recording one took about 0.1.

## The code

site/src/rules has the rules and their claims, with no state or views. `seeding` chooses decoys, `tracing` finds the candidates, `pairing` sets mailings against dates, `audit` settles a rental's account, and `review` does that for the whole register. `docket` lists the findings, `subject` tells them apart, and `follow_ups` gives their status. `redaction` hides names in a letter, and `choices` tells whether a form's choice is still there. `register` holds the records, and has a part for each kind of change.

In site/src, the screens read books.stet and change the register through changes.stet, and saving.stet keeps it in the browser. The claim on saving a rental is in changes.stet, and those on reading a backup are in saving.stet. screens/ has the screens, and parts/ has the views that they share. Tests are beside what they test. They take their registers from rules/registers.tests, and their steps on the page from screens/fixture.tests.

The tables, tabs, dialogs, menus, toasts, tooltips, comboboxes, file button and icons are Stet's own. These parts were left:

- **extra/data_table** isn't used for a rental's account, a list's copies or the lists in the two questions, which are short runs of sentences and buttons with nothing to sort.
- **SearchableSelect** isn't used to choose a list or a renter, since a plain select is enough for a mail house's few dozen.
- **dialog.confirm** withdrew the question about replacing the register when that followed the choice of a file, so an AlertDialog asks it. One asks about an amendment too, since `confirm` can't show a list.
- **extra/undo** would free decoys that may already be in a renter's hands.
- **widgets/tabs** isn't used for the sections, since each has an address of its own.
