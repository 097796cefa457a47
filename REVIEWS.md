# Reviews

The five bugs below have since been fixed, and so has question 6. The other questions are settled as the page answers them, and README.md gives those limits.

## January 9, 2027, at 2ae076a

I read the code and its claims, and tried the built page in Chromium, on Ohio time. These went as they should:

- archiving at the edge of its date, by double click, on a phone's screen, and through a restore and a killed browser
- freeing a decoy, the Rentals switch with search and pages, and 999 rentals with 960 archived
- a double click on a new rental, odd text, years and amounts, and backups that were cut short, empty or doubled
- a full storage in one tab, past midnight

I found three bugs, and none is in archiving. Unless it says otherwise, each case has one rental: Acme's R-001, from October 1 to December 31, 2026, with the decoys A, B and C. Its mail is from Acme, has no postmark, and is logged as the form offers it.

### Bugs, worst first

**1. The extra use moves to an agreed mailing overnight, and upsets a correct bill.**

- **Input:** October 15 and 29 are agreed. A and B get “Flyer” on October 12, “Card” on October 31 and “Catalog” on November 15. On November 16, Flyer is the Extra use, so bill it $250. Change nothing, and open the page on November 20.
- **Right answer:** Open 0 and Settled 1, as on November 19. Card and Catalog each came within 21 days after an agreed date, and Flyer came before either date. README.md says that an overdue date keeps the mail that may be its own, and no record has changed.
- **What it did:** Open 2 and Settled 0. Flyer is Allowed, and its bill has a “Check the bill”. Catalog is an Open Extra use, and the letter tells Acme that it falls outside the agreement. So you're led to refund the right bill, and to bill for an agreed mailing.

**2. After a failed save, a restore can erase another tab's rental without naming it.**

- **Input:** Open two tabs on a register with two rentals. With the browser's storage full, add a renter in the first, which says that it couldn't save. Make room, and record R-003 in the second, which saves. In the first, press “Download it now”, and restore that file.
- **Right answer:** The question names R-003, as README.md says it does for each rental that the backup lacks. Better still, the backup that the page urged has it.
- **What it did:** The file had two rentals. The question said that it would erase “2 rentals”, and named none. R-003 was then gone from both tabs.
- **Also:** Until that restore, the first tab showed none of the second's changes and saved none of its own, though there was room. Its notice only spoke of “the last change”. In a register of three rentals, each tab then recorded an R-004, for different renters and with the same three decoys, which SPEC.md rules out. Only the second tab's was saved.

**3. A mailing that came in time turns into “Never arrived”.**

- **Input:** October 15, October 29 and November 12 are agreed. A and B get “Card” on October 31 and “Catalog” on November 11, and nothing else comes. Open the page on December 3, and on December 4.
- **Right answer:** November 12 never arrived, since both mailings had come before it, each within 21 days after one of the other dates. README.md called it tested that such mail is never reported missing, though it also calls the choice between close dates a best guess.
- **What it did:** On December 3, Card filled October 15, Catalog filled October 29, and November 12 was Awaited. On December 4 it said “No decoy arrived for the mailing agreed for Oct 15”, and Catalog filled November 12.

### For the owner to decide

Each follows the rules as they're written, and each gave a result that could hurt.

1. **Should a piece join a mailing whose postmark is weeks from its own?** It does, so the order of logging can hide a late use. With two mailings agreed, “Card” goes to A and B twice, postmarked December 22 and January 5. Log A's first (arrived December 26), B's second (January 8), B's first (December 27) and A's second (January 8). Each mailing gets one piece of each drop, and the rental is Fulfilled, with no finding. In order of arrival, it has a Late use. Likewise a second drop that only reaches a decoy which the first missed isn't counted, even if it's postmarked 17 days after the first arrived.
2. **Should logging one keeper's mail at a time be able to accuse an honest renter?** October 15 and 29 are agreed. Log “Card” for A on October 18 and November 1, and then for B on October 27 and November 10. That gives “3 of 2” and an Extra use. In order of arrival, it's “2 of 2”.
3. **Should “A&B” and “A & B” be one sender?** Two pieces that differ only in that are two uses, and so are “Macy's” and “Macy’s”. With one agreed, the second is an Extra use.
4. **Should the renter's own mailing be the extra one, ahead of a stranger's?** With October 15 agreed, a stranger's piece came on October 17 and Acme's on October 22. Acme's is the Extra use, and the stranger's “is within the agreement”.
5. **Should a mailing that's 8 days early fill a date from 53 days before?** With October 15 and December 15 agreed, one that's postmarked December 7 fills October 15, and December 15 “never arrived”.
6. **Should the letter warn if a description has a decoy's name?** Describe a piece as “Postcard for” its decoy, and the letter has that name, above a note that it leaves the names out.
7. **Should a restore end the saving in names for good?** After one, a rental got three new names, though the only other rental was archived.

I also saw these limits, which earlier tickets accept:

- Two renters' pieces, both logged as “Unknown”, “Catalog”, gave an innocent, archived rental a Late use.
- One card to two copies is Unexplained.
- Mail from a rental that the register lacks, or whose handover a backup puts in the future, goes to another rental that has its decoy.
- A billed use that changes its label can be billed again, and its form doesn't mention the first bill.

## January 9, 2027, at bd0e3a2

This second review looked where the first didn't, again in Chromium on Ohio time. The program hasn't changed since, so the three bugs above are still open. These went as they should:

- Print, for the Findings and the Mailboxes, both CSV downloads, and searching Rentals and Mail
- double clicks on Remove, Split off, Merge and a follow-up's Save, and where a question's “Amend it anyway” or “Erase and go on” comes up under the pointer
- a postmark that's half typed, or has a year of two or five digits
- a backup from a tab that was frozen, or that came back by the Back button, while another tab saved
- backups with a byte order mark, Windows line ends, another encoding or one mailing number twice
- a browser with no storage, and a tab of an older build that was left open, which said that it couldn't save and erased nothing
- every section, typing and logging, with 1,000 rentals and 9,000 pieces

I found two more bugs. Neither loses data. Cases start from Acme's R-001, as above, with October 15 agreed.

### Bugs, worst first

**4. The Findings don't point out a stranger's mailing if it's extra or late.**

- **Input:** A and B get “Flyer” from Zed Loans on October 25. Look at the Findings. Then log Acme's own “Card” for A and B, arrived October 19, and look again.
- **Right answer:** The Findings still say that Flyer's sender is Zed Loans. README.md says that if the sender isn't the renter's, “the verdict and the Findings point that out”. It's the sign that a list was passed on or stolen.
- **What it did:** At first there was an Open “Other sender”, which named Zed Loans. After Card it had gone, with no follow-up, and “To check” was 0. The only card was an Extra use: “Acme (R-001). Mailed “Flyer”. The agreement is for 1 use, and the mail shows 2.” Zed Loans was nowhere on the Findings or in their download. A Late use and a Late and extra hide the sender too. So from its card you can bill Acme for one more use and settle it, and never learn that someone else has the list. The mailing's own page does warn, and the letter has the sender.

**5. A form's choice turns into another record when a second tab restores a backup.**

- **Input:** The renters are Acme, Bolt and Cobb. Fill in a new rental for Cobb. In another tab, restore a backup whose renters are Acme, Bolt and Dunn. In the first, press “Plant the decoys”.
- **Right answer:** The choice goes back to “Choose…”, and the form is refused. README.md says that it returns to its prompt if another tab removes the mailing, list or renter that was chosen.
- **What it did:** The choice changed to Dunn with no message, and R-002 was recorded as Dunn's. A list's choice changed in the same way, from Gardeners to Anglers, and a rental's list can't be amended. So did the merge form's, from “Letter” to the backup's “Coupon”.

### For the owner to decide

Each follows the rules as they're written, and each gave a result that could hurt.

8. **Should one decoy's name give away the other two?** When a rental gets three new names, the second and third nearly always follow from the first by a fixed step through the page's own table of names. That held in all eight rentals that I checked. So a renter who has the page and finds one decoy can strike out all three. It also means that a forgotten rental's whole set can be invented again after a restore, where README.md only speaks of one name. The chance is about 1 in 8,100 for each pair of such rentals. I restored one backup 27 times, and recorded eight rentals each time. Two got the same three names, for the same list and at the same mailboxes, and seven more pairs shared two names.
9. **While the saved register is damaged, should “Download a backup” give the sample?** The notice says “Keep a copy of it”, and the Backup screen's card “Keep a copy” then downloads the sample, under a backup's usual name. Only the notice's own button gives your records. The question before a restore counts the sample's “7 rentals and 10 mailings”, and doesn't say that the damaged register will go.
10. **Should drops that are 3 days apart add up to one use?** A and B each got “Card” five times, postmarked October 15, 18, 21, 24 and 27. Each passed as a duplicate of the last, so the rental was “1 of 1” and Fulfilled, though the first and last were 12 days apart.
11. **Should mail that's a breach under every candidate be only Undecided?** Acme's two rentals share A, and both were used up and ended in 2025. A piece for A in December 2026 is Acme's, and late and extra, whichever it came from. It isn't counted under “Extra or late”, and Undecided mail can't be billed or cited in a letter.
12. **Should untraced mail excuse a date that's ten months later?** Two rentals that share A were handed over on January 5, 2026. Bolt's has February 1 agreed, and Acme's December 10. One piece for A on February 5 made Acme's December mailing “Unconfirmed”, which “may have come”, in place of “Never arrived”.
13. **Should a refunded bill still settle its finding?** Bill an Extra use $250, amend the rental to allow it, and close the “Check the bill” as “Refunded”. Undo the amendment, and the Extra use is Settled as “Billed $250.00”, with nothing Open and no letter.
14. **Should a follow-up be dated before its mail came?** Written to on January 8, 2026, a slip for 2027, was accepted for mail of December 1, 2026. The card at once had “No reply”, and the letter told Acme that you last wrote about it on January 8, 2026.

I also saw these limits, which README.md gives or implies:

- **Log another piece** started ticked, with no warning, for a piece to C that was postmarked a year after its mailing and nine months after the term. The rental stayed Fulfilled.
- Once a billed use changes its label, its $250 is in no row of the download, though Renters still counts it.
- With the site put back to the build at 4e54bfe, adding a renter erased a bill and brought an archived rental back, with no warning.
