# Decoy Register

A mail house's register of rented mailing lists. It gives each rental its own combination of three invented names, and when mail comes for one of them, it works out which rental that came from and whether it was allowed. It runs in the browser, with no server, and opens on a made-up sample.

It's written in Stet, whose pages are experimental. It has only been tried in Chromium.

    stet run --watch    # serves it at http://127.0.0.1:8080
    stet test           # runs the tests
    stet prove          # proves the claims
    stet release        # writes the site to site/dist

## Using it

1. Press **Start your own register**, and add the staff's mailboxes, a list and a renter.
2. **Record a rental**, with a date for each agreed mailing. Put its three decoys in the renter's copy of the list.
3. **Log a piece** whenever something comes for a decoy. You get a verdict, with the evidence for it.
4. Read the **Findings**: extra uses, late uses, agreed mailings that never arrived, and mail that can't be traced. A rental with a breach that isn't settled offers a letter to its renter.
5. **Follow up** each finding, by recording that you wrote, billed or closed it. It's then Waiting or Settled, and the Findings open on those that are still Open.
6. **Archive** a rental that's over, to put it away and free its decoys.

To see it work in the sample, open “Showroom invitation”, and log another piece for one of the names that it suggests.

The register is kept in this browser alone, so download a **Backup** now and then. If a change can't be saved, the page says so, and the browser asks before you reload or close it, until a save succeeds.

## The rules that it keeps

A rental's **account** sets the mailings that were traced to it against its agreed dates.

| Rule | Proved | Only tested |
|-|-|-|
| **No two rentals get the same decoys.** | No two share more than one decoy, archived or not. So if a rental explains a mailing that reached two of its decoys, it's named. A new decoy's name is unlike any other. A new rental's decoys are at open mailboxes, which differ if there are enough, and each is in at most two other rentals that aren't archived. A valid rental is only refused if no name is found for it. | That a name is found for as long as one is left. |
| **A failed save never lets two rentals get the same decoys.** | A new rental is only accepted after a write to the browser's storage has succeeded. | That the write has the rental, and that a tab that's out of step can't save over it. |
| **A rental that's recorded after a restore has no decoy from that backup.** | Reading a backup marks all of its decoys. No later change takes a mark off, or gives a new rental a marked decoy. The rentals that a backup lacks are found exactly. | That the question lists those of the saved register, apart from the sample's. |
| **A renter is named only when no other recorded rental explains the evidence.** | The verdict names a rental just when it's the only one that explains the mailing, and otherwise gives all that do. If all of a mailing's pieces came from one rental's copy, after its recorded handover, no other rental is named. A new rental explains none of the mail that was already logged. The evidence grid has the same candidates as the verdict. | The grid's reason for ruling a rental out. |
| **An amendment only changes which rentals explain a mailing if you agreed to that.** | It's refused unless you agreed to each such mailing's old and new verdict. A valid amendment that affects no mailing in this way needs no question. Nothing else alters an agreement. | That what counts as agreed is what the question showed you. |
| **Several pieces from one mailing count as one use, and the same piece mailed again is another.** | Each logged mailing that's traced to a rental is one use. Unless you overrule it, a piece goes where “Which mailing a piece joins” says, below, and no other piece moves. So if its decoy has had nothing else within 3 days, that decoy has been reached by one more mailing. | That this puts together the pieces that really went out together. It doesn't always, and the order in which you log them can hide a late use or add an extra one. |
| **Extra and late uses are reported.** | An account lists each traced mailing once, and has as many extra uses as there are uses past the agreed number. A mailing is late just if all of its pieces are dated after the term, or over 21 days after if none has a postmark. A rental is “In breach” just if it has an extra or late use. | That the extra ones are chosen as “Which date a mailing fills” says, below. |
| **Which uses are extra depends on the records alone.** | On any two days, a register's accounts give each use the same label. | |
| **Agreed mailings that never came are reported.** | An account has one line for each agreed date. A date that no use fills is awaited for 21 days, and is then “never arrived” or “unconfirmed”. None is “never arrived” while there's an untraced mailing left that may be the rental's own and wouldn't be late. Each such mailing excuses at most one of its dates. | That the unfilled dates are chosen as “Which date a mailing fills” says. |
| **A correction changes only what it's about.** | Amending, rewording, merging, splitting and removing each make their own change, and leave every other mailing and record alone. Each is accepted just when it's valid and has any consent or mailing number that it needs. No change forgets a rental, alters its decoys or uses a mailing's number again, and one that's refused changes nothing. | When a list, a renter or a mailbox is accepted. That a form is refused if another tab has changed its record. |
| **A finding is only Waiting or Settled through a follow-up that was given to that same finding.** | A finding has just the follow-ups that were filed under it, and the latest gives its status. Follow-ups are saved just when they're valid and their findings haven't changed, and otherwise none is. Only your removing one takes it away. Two “Never arrived”, or two “Unconfirmed”, never share one. The findings that are chosen for a rental's letter are just its breaches that aren't Settled. | What makes two findings the same, and what counts as a change to one. How a typed amount is read. |
| **A drafted letter quotes no decoy's whole name from the mail.** | | All of it, on names in any case and spacing. |
| **A bill that no longer stands always has its “Check the bill”.** | A bill has one just if its mailing is no longer an extra or late use of that rental, or the rental is now another renter's. That includes a mailing that has gone, or is no longer traced to it. | The amount on the card, and the totals. |
| **A follow-up never changes a verdict, or a rental's uses and how they stand.** | Giving or removing one changes nothing else in the register, and verdicts and accounts depend only on the rentals, the mail and today's date. | |
| **A rental can only be archived after its last day to mail.** | Archiving is accepted just if that day is before today. No other change archives a rental or brings one back. | When the button is offered. |
| **Archiving a rental and then bringing it back leaves the register as it was.** | The register is then identical, and bringing back is always accepted. Archiving changes no mailing's candidates, or who is named. | That it changes no account or finding. Which screens leave the rental out. |
| **Archiving frees a rental's decoys, and those with the fewest places taken go first.** | An archived rental takes no place. A decoy that may be given out is only passed over for reused ones with no more places taken. Either three of those were chosen, or one of them shares its mailbox or has been in a copy with it. | That decoys are only held back for the reasons under “Archiving a rental”. How ties are broken, and how many names that saves. |
| **A backup with one of the flaws below is refused.** | Reading a backup never gives a register that has one, and the forms never put one into a register. | That a good backup is accepted and reads back as it was written, and which reason is given for a bad one. |

**The proofs stop at the rules.** These gaps are common to them all:

- **The Findings and the letter aren't proved to be complete.** That every breach, missing mailing and untraced mailing gets its card is only tested. “Check the bill” is the exception.
- **The page is only tested.** That covers what's drawn, the files, the letter's text, the saving and the question before leaving, and that each form passes on what you chose, with today's date.
- **Each proof is about one register.** Restoring and starting over replace it, and keeping two tabs in step is only tested. A browser has no lock on its storage, so if two tabs save at the same instant, one change can be lost.
- **How names, senders and descriptions are compared is only tested,** since the claims use the code's own comparison.
- **A crash isn't ruled out,** except in numbering a mailing.

The claims are in site/src/rules, apart from those on reading a backup and saving a rental, which are in books.stet.

A register of 1,000 rentals and 6,000 pieces, in which one rental has 365 mailings, was tried in Chromium with 5,000 follow-ups. A change took 0.3 to 0.6 seconds, and a restore about 0.9. In another of that size, with 980 rentals archived, archiving or recording one took about 0.1.

## What's checked as a register is read

These checks are made at run time.

- **Both the browser's saved register and a backup** are refused if two rentals share more than one decoy, two decoys have exactly the same name, or a record refers to one that isn't there. A follow-up's mailing or bill may have gone, but can't be one that's still to come, and a bill can't have a fraction of a cent.
- **While the saved register can't be read,** the sample is shown, and takes no changes. The damaged text can be downloaded from the notice until you restore a backup or start over. “Download a backup” gives the sample meanwhile, and the question before a restore counts the sample's rentals.
- **A backup** is also refused, with the reason, for a flaw that the forms never make:
  - two decoys, lists, renters or addresses that differ only in case, or not at all
  - a term that ends before it starts, or a mail date outside its term
  - a mailing with pieces from two lists, or a postmark after the arrival
  - a blank where one isn't allowed, or a mailing that's numbered below 1
  - a follow-up with a step that its finding doesn't take, an amount that's out of range, or Closed with no note
  - a follow-up to a finding that there can't have been, such as a use by another list's mailing, candidates that share no decoy, or a check that doesn't match its bill. Since findings come and go, it isn't asked whether the finding is there now
- **The saved register isn't checked for those flaws,** so one that was restored before they were refused still opens. But its backups are refused until the flaw is put right, on the page or in the file, and the page says so as each is downloaded.
- **A backup's dates aren't compared with today's,** since a wrong clock would then lock you out of a good one. So one with a handover in the future is restored without a warning, and that rental's mail can be put down to someone else until it's amended. Nor is it checked for a decoy that has over three places taken, or an archived rental that hasn't ended, since the page can make both.

## When a save fails

- **A new rental that can't be saved is refused,** and shows no decoys. The form keeps what you typed. So a browser that allows no storage can't record a rental, even in the sample.
- **Any other change is kept in its tab,** and is in that tab's backup. It's saved with the next change that can be.
- **Once another tab has saved, a tab with unsaved changes is out of step,** and says that it needs reloading, which loses them. It still offers its backup, and refuses every change except restoring and starting over.

## Restoring a backup

- **The question before restoring or starting over counts the saved register's rentals and mailings,** even in a tab that's showing something else because a save failed.
- **A restore's question names each of those rentals that the backup lacks,** by renter and code, and warns that its mail may be put down to someone else. The backup lacks a rental if none in it has the same three names, in any order or case. The sample's own seven aren't listed, but a rental that you added to the sample is.
- **No new rental is given a decoy that came from a backup,** since a rental that the backup never knew may have it. Restored rentals keep theirs, and decoys that are invented afterwards are shared as usual. So archiving never frees those decoys, and a restore uses up names. A register that's simply opened goes on sharing its decoys.
- **A forgotten rental's mail can still reach a decoy that it shared,** and is then put down to the restored rentals that have that decoy. The names that it alone had are forgotten too, so they could be invented again by chance, and rarely all three together.
- **A backup can leave no mailing number to use.** Logging or splitting that needs one is then refused, and a piece can still join a mailing.

## Amending a rental

- **An amendment asks first if it would change which rentals explain any logged mailing,** whether the handover moves earlier or later. It lists just those mailings, each with its verdict now and afterwards. Going back saves nothing, and keeps what you typed.
- **If another tab adds to those changes or alters one meanwhile,** going on saves nothing, and asks again with the new list.
- **Every other amendment saves at once,** even one that changes the renter or makes a use late.

## Archiving a rental

- **A rental's page offers Archive once its last day to mail is before today,** and asks no question. It's refused with a message if another tab has meanwhile moved that day to today or later.
- **An archived rental's page is marked “Archived”, and offers Bring back,** which is always allowed, and leaves the register as it was before.
- **It can still be amended, and stays archived,** even if its last day moves into the future. Archiving or bringing it back in another tab doesn't refuse an amendment that's open.
- **Rentals, the rows on Lists and the Findings' calendar leave it out,** and so do their “Show all” and “See all” counts. A list's heading counts them apart, as “1 rental, 2 archived”.
- **While any is archived, Rentals has a switch, “Show archived”.** It starts off, and adds them, each marked “Archived”.
- **Archiving frees its decoys for later rentals of that list.** A decoy has three places, and each rental that has it takes one, unless it's archived. Bringing a rental back may leave a decoy with over three taken.
- **Decoys with the fewest places taken are given out first.** On a tie, it's the one that's in the fewest copies, archived or not, and then the oldest. In a trial with no mail, 180 rentals of eight lists took 198 names with none archived, and 123 when each was archived before the next.
- **Its copy is still in the world,** so it's still a candidate for mail, and no new rental shares two of its decoys. Its findings and follow-ups, its letter, the Renters' counts and the names on Mailboxes stay as they are.
- **Backups keep which rentals are archived.** Older registers and backups open with none archived.

These rules have limits:

- **A freed decoy still isn't given out** if it came from a backup, is at a closed mailbox, or has had mail since the new rental's handover.
- **One piece can leave more than three candidates,** since a decoy can be in any number of archived copies. A piece for a second decoy still settles it. With fewer names, it's also likelier that pieces from two pooled copies reach two decoys of a third rental.
- **Its names still have to be watched for,** so archiving slows the growth of the Mailboxes' lists, and doesn't shorten them.
- **An older build of the page brings every rental back** when it saves.

## Following up a finding

A follow-up is given from a finding's card. It has a date that's no later than today, a note and one step.

| Step | It's for | It needs | The finding is then |
|-|-|-|-|
| **Written to** | a finding that names one renter, which is any but untraced mail | | Waiting for 30 days, and from the 31st Open, marked “No reply” |
| **Billed** | an extra or late use | whole cents, from $0.01 to $1,000,000.00 | Settled |
| **Closed** | any finding | a note | Settled |

- **The latest follow-up decides,** by date and then by order of entry. With none, a finding is Open.
- **A follow-up covers one finding, as it stood.** It's the same finding while it keeps its label and what's listed here. Otherwise it's a new one, which starts Open, and if it changes back its follow-ups count again.
  - An extra or late use: its rental, renter and mailing.
  - “Other sender”: those and the sender, ignoring case and spacing.
  - “Never arrived” and “Unconfirmed”: its rental, renter and agreed date.
  - Untraced mail: its mailing and candidates.
  - “Check the bill”: its bill.
- **No correction or amendment removes a follow-up or moves it** to another mailing. You can remove one, after a question, on the page of its rental or its mailing. Those list it even when its finding has gone. One for untraced mail is on each candidate's page too.
- **A bill stands** while its mailing is an extra or late use of that rental and renter, under any of the three labels. While it doesn't, it has a “Check the bill” of its own. A renter's total has every bill, whether it stands or not.
- **Saving is refused if another tab has changed the finding or its follow-ups** since the form opened. That includes rewording its mailing, so that a bill has the description that you saw. Another piece, other mail or a corrected renter's name doesn't count, unless it makes the finding a new one.
- **The counts and Print follow the switch** between Open, Waiting and Settled. The download has every finding, with its status and the sum of its own bills.
- **The letter cites the breaches that aren't Settled,** with when you last wrote about each, and has no notes or amounts. **Record as sent** gives Written to, dated today, to the findings that the draft cited as it opened, or to none if any is refused. Copying records nothing.
- **Any decoy's whole name reads “[name]” in the draft,** in a description or a sender that it quotes. That's in any case or spacing, even inside a longer word, and whichever rental has the decoy. The logged wording stays.

These rules have limits:

- **A date that's agreed twice can have two findings that look the same.** They're told apart by their order, so if only one is left, it has the first one's follow-ups.
- **A use that's billed and then changes its label is Open again,** though its bill stands, so look at its mailing's page before you bill it twice. The same goes for a piece that's split off from a billed mailing.
- **An open follow-up form takes a restored renter in the same place for a corrected name,** so it still saves, and the follow-up is then that renter's.
- **A refunded bill still settles its finding** if that comes back, until you remove the bill.
- **A follow-up can be dated before its mail came,** so a slip in the year can give “No reply” at once, and goes into the letter.
- **A follow-up to an “Unexplained” mailing that has gone** has no rental, so it's only listed at that mailing's old address.
- **Part of a name isn't caught in the letter,** and nor is one that's misspelled or has its surname first, or a decoy's address. So read the draft before you send it.
- **Editing the letter's text doesn't change what's recorded** as sent.
- **A follow-up that a backup dates in the future** outranks any that you give before that day, until you remove it.
- **An older build of the page drops the follow-ups** when it saves.

## Which mailing a piece joins

A piece **repeats** a mailing if that mailing has already reached the same decoy, and never within 3 days of this piece. Two pieces are compared by their postmarks if both have one, and otherwise by arrival.

- **By default a piece joins a mailing that has a piece with exactly its postmark,** if it looks like that mailing and doesn't repeat it, however far apart they arrived.
- **Otherwise it joins a mailing that first arrived within 21 days of it,** if it looks like that and doesn't repeat it. If there's none, it begins a mailing.
- **Among several, it takes the nearest,** and on a tie the one that first arrived earlier.
- **It joins even if no rental then explains the mailing,** since “Unexplained” accuses nobody. So a renter who mails the same card under two rentals, within 21 days or with one postmark, can turn a traced mailing into “Unexplained” until you split it.
- **If it begins one because it's a repeat,** the form's box starts unticked, and a sentence says when that decoy was reached before. Ticking the box joins them.
- **A second piece within the 3 days is a duplicate.** It joins, and the form points it out.
- **Log another piece** starts ticked for its own mailing, with a warning if that has already reached the decoy.
- **Mail that's already logged is never regrouped,** unless you merge or split it.

The rule has limits, so look at the envelopes before you write to a renter:

- **A second drop can look like the same mailing,** if it reaches only decoys which the first missed, or comes within 3 days. A run of drops that are each 3 days apart is one use.
- **It can count a use too many,** as when a duplicate with no postmark comes 4 days behind its twin. Punctuation counts, so “A&B” and “A & B” are two senders, and so are two kinds of apostrophe.
- **The order of logging matters,** so log pieces in order of arrival. A piece can join a mailing whose postmark is weeks from its own, which can hide a late use, and logging one keeper's mail at a time can add an extra one.
- **A tick in the form's box stays** if another tab restores a backup that has another mailing with that number and wording. The box shows when that one first came.

## Which date a mailing fills

A mailing is **on schedule** for an agreed date if it's dated on it or up to 21 days after, by its postmark or else its arrival. A postmark may also be up to 7 days before. Its earliest piece gives its date.

- **Uses are counted, and aren't tied to their dates.** Those that aren't late go first, and a late use fills a date too, if one is left.
- **The extra uses and the unfilled dates are chosen so that as many dates as possible can each have a mailing on schedule.** The rest are then paired in order of date. Which overdue dates are “unconfirmed” is chosen in the same way.
- **Where that leaves a choice, the closest fit decides,** and any delay fits better than being over 7 days early. An overdue date keeps the mail that may be its own, so passing days can change which date is unfilled. They never change which uses are extra.

This is still a guess, since a piece doesn't say which agreed mailing it is. When agreed dates are within four weeks of each other, the wrong use can be called extra, or the wrong date “never arrived”. A mailing that's 8 days early can fill a date from months before. The sender plays no part, so a stranger's mailing can be allowed and the renter's own be extra.

## Where the brief was silent

- **A rental explains a mailing** if its copy has every decoy that was reached, and had been handed over by the first piece's date. One that has ended, been used up or been canceled is still a candidate. Two rentals by one renter are two candidates.
- **Two of a rental's three decoys name it,** since pieces do go astray. But pieces from two other copies can reach just those two, if the copies were pooled or both mailings were logged as “Unknown”, “Catalog”, and the innocent rental is then named.
- **A new rental isn't given a decoy that's had mail since its handover date,** since that mail came before its decoys were chosen.
- **The sender's name isn't evidence.** If it isn't the renter's, the verdict and the Findings point that out, but the use still counts as the renter's. An allowed use gets an “Other sender”. An extra or late one is still one finding, whose card and row in the download end “Its sender is …”.
- **Pieces look alike** if they have the same list, sender and description, ignoring case and spacing. A mailing to two lists is a use of each. You can overrule the grouping as you log, and merge or split later.
- **A mailing is late** if it's postmarked after the term. With no postmark, it has 21 more days to arrive.
- **Mail that isn't traced counts against nobody.** But each such mailing can turn one “never arrived” into “unconfirmed” for each rental that it may be from, unless it would be late for that rental. That date can be months after the mail came. Mail that would be a breach under every candidate is still only Undecided, even if they're all one renter's, and can't be billed or cited.
- **A form's choice returns to its prompt** if another tab removes the mailing, list or renter that was chosen, or restores a backup with another in its place. The form is refused until you choose again. A list or a renter is known by its name, and a mailing by its wording and any piece that it had, so renaming or rewording one does the same. A merge is also refused if the mailing that's being merged is no longer the same.
- **Only mail and follow-ups can be deleted.** A rental's copy stays in the world, so forgetting it could put its mail down to someone else. To cancel a rental, amend it to have no mailings. Lists, renters and mailboxes can be corrected, and a mailbox can be closed.

A verdict is only as good as the record. A copy that was never recorded, or two copies that were pooled, can reach just the decoys that one innocent rental has. The page can invent 8,100 names, and refuses a rental that needs more. A rental's new names follow from one another, so a renter who has this page and finds one decoy could work out the others.

## The code

site/src/rules has the rules, with no state or views: `seeding` chooses decoys, `tracing` finds the candidates, `audit` settles a rental's account, `docket` lists the findings, `subject` tells them apart, `follow_ups` gives their status, `redaction` hides names in a letter, `choices` tells whether a form's choice is still there, and `register` holds the records and checks a backup. books.stet has the state, screens/ has the screens, and parts/ has the views that they share. Tests are beside what they test.

The tables, tabs, dialogs, menus, toasts, tooltips, comboboxes, file button and icons are Stet's own. These parts were left:

- **extra/data_table**, for a rental's account, a list's copies and the lists in the two questions, which are short runs of sentences and buttons with nothing to sort.
- **SearchableSelect**, for choosing a list or a renter, since a plain select is enough for a mail house's few dozen.
- **dialog.confirm**, for replacing the register. It withdrew the question when that followed the choice of a file, so an AlertDialog asks. One asks about an amendment too, since `confirm` can't show a list.
- **extra/undo**, since undoing a rental would free decoys that may already be in a renter's hands.
- **widgets/tabs**, for the sections, since each has an address of its own.
