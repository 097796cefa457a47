# Reviews

## January 9, 2027, at 2ae076a

I read the code and its claims, and tried the built page in Chromium, on Ohio time. These went as they should:

- archiving at the edge of its date, by double click, on a phone's screen, and through a restore and a killed browser
- freeing a decoy, the Rentals switch with search and pages, and 999 rentals with 960 archived
- a double click on a new rental, odd text, years and amounts, and backups that were cut short, empty or doubled
- a full storage in one tab, past midnight

I found three bugs, and none is in archiving. Unless it says otherwise, each case has one rental: Acme's R-001, from October 1 to December 31, 2026, with the decoys A, B and C. Its mail is from Acme, has no postmark, and is logged as the form offers it.

### Bugs, worst first

**1. The extra use moves to an agreed mailing overnight, and upsets a correct bill.**

- **Input:** October 15 and 29 are agreed. A and B get “Flyer” on October 12, “Card” on October 31 and “Catalog” on November 15. On November 16, Flyer is the Extra use, so bill it $250. Change nothing, and open the page on November 20.
- **Right answer:** Open 0 and Settled 1, as on November 19. Card and Catalog each came within 21 days after an agreed date, and Flyer came before either date. README.md says that an overdue date keeps the mail that may be its own, and no record has changed.
- **What it did:** Open 2 and Settled 0. Flyer is Allowed, and its bill has a “Check the bill”. Catalog is an Open Extra use, and the letter tells Acme that it falls outside the agreement. So you're led to refund the right bill, and to bill for an agreed mailing.

**2. After a failed save, a restore can erase another tab's rental without naming it.**

- **Input:** Open two tabs on a register with two rentals. With the browser's storage full, add a renter in the first, which says that it couldn't save. Make room, and record R-003 in the second, which saves. In the first, press “Download it now”, and restore that file.
- **Right answer:** The question names R-003, as README.md says it does for each rental that the backup lacks. Better still, the backup that the page urged has it.
- **What it did:** The file had two rentals. The question said that it would erase “2 rentals”, and named none. R-003 was then gone from both tabs.
- **Also:** Until that restore, the first tab showed none of the second's changes and saved none of its own, though there was room. Its notice only spoke of “the last change”. In a register of three rentals, each tab then recorded an R-004, for different renters and with the same three decoys, which SPEC.md rules out. Only the second tab's was saved.

**3. A mailing that came in time turns into “Never arrived”.**

- **Input:** October 15, October 29 and November 12 are agreed. A and B get “Card” on October 31 and “Catalog” on November 11, and nothing else comes. Open the page on December 3, and on December 4.
- **Right answer:** November 12 never arrived, since both mailings had come before it, each within 21 days after one of the other dates. README.md called it tested that such mail is never reported missing, though it also calls the choice between close dates a best guess.
- **What it did:** On December 3, Card filled October 15, Catalog filled October 29, and November 12 was Awaited. On December 4 it said “No decoy arrived for the mailing agreed for Oct 15”, and Catalog filled November 12.

### For the owner to decide

Each follows the rules as they're written, and each gave a result that could hurt.

1. **Should a piece join a mailing whose postmark is weeks from its own?** It does, so the order of logging can hide a late use. With two mailings agreed, “Card” goes to A and B twice, postmarked December 22 and January 5. Log A's first (arrived December 26), B's second (January 8), B's first (December 27) and A's second (January 8). Each mailing gets one piece of each drop, and the rental is Fulfilled, with no finding. In order of arrival, it has a Late use. Likewise a second drop that only reaches a decoy which the first missed isn't counted, even if it's postmarked 17 days after the first arrived.
2. **Should logging one keeper's mail at a time be able to accuse an honest renter?** October 15 and 29 are agreed. Log “Card” for A on October 18 and November 1, and then for B on October 27 and November 10. That gives “3 of 2” and an Extra use. In order of arrival, it's “2 of 2”.
3. **Should “A&B” and “A & B” be one sender?** Two pieces that differ only in that are two uses, and so are “Macy's” and “Macy’s”. With one agreed, the second is an Extra use.
4. **Should the renter's own mailing be the extra one, ahead of a stranger's?** With October 15 agreed, a stranger's piece came on October 17 and Acme's on October 22. Acme's is the Extra use, and the stranger's “is within the agreement”.
5. **Should a mailing that's 8 days early fill a date from 53 days before?** With October 15 and December 15 agreed, one that's postmarked December 7 fills October 15, and December 15 “never arrived”.
6. **Should the letter warn if a description has a decoy's name?** Describe a piece as “Postcard for” its decoy, and the letter has that name, above a note that it leaves the names out.
7. **Should a restore end the saving in names for good?** After one, a rental got three new names, though the only other rental was archived.

I also saw these limits, which earlier tickets accept:

- Two renters' pieces, both logged as “Unknown”, “Catalog”, gave an innocent, archived rental a Late use.
- One card to two copies is Unexplained.
- Mail from a rental that the register lacks, or whose handover a backup puts in the future, goes to another rental that has its decoy.
- A billed use that changes its label can be billed again, and its form doesn't mention the first bill.
