# Reviews

## 2027-01-08, at 1485292 (after "Let a table gain years")

**No bug found.** I ran the built server on Postgres 15, and tried:

- 200 random histories of 30 steps (new sets and studies, sign-offs, edits, added years, and basis changes with their previews), six at a time, against a separate model. Rates, revisions, sharing, copies and which requests are refused all agreed.
- Odd numbers, years, ids and names, nulls, repeated and misspelled fields, bad cursors, a stranger, and one `Idempotency-Key` across tables, routes and accounts.
- Two servers on one database: 200 races between a sign-off and new years, and `kill -9` during a basis change or a request for years, then retries to both. Each was made once, and whole.
- 120 writes waiting behind a 26 s basis change. Reads and previews didn't wait, and every write was made once.
- Large libraries: 5,000 sets of 100 tables, 20,000 sets of five, 5,000 studies of 100 sets, and 40,000 studies of one set. The slowest change took 43 s, and moved 250,000 links.

### For the owner to decide

README.md or NOTES.md allows each of these, but they could hurt a user. The worst is first.

1. **A new study can silently lack years that were added.** Draft B and signed-off A use the set Base, and its table gains year 41. B moves to copies of the table and of Base, under the same names. A study that's then built from Base, or from a set that no study was using, has no year 41. Sending year 41 to the table's old id again, with another rate, gets 200 and makes a second copy, so B and the new studies disagree. This belongs with the first open question in NOTES.md.
2. **A reviewer can sign for rates that they never saw, if someone changes them in SQL.** I changed a draft's rate from 0.08 to 0.9 in the database. Its revision stayed at 1, and a sign-off with revision 1 got 200.
3. **A signature shows whatever its account is now called.** I renamed a reviewer in the database, and the study that they had signed then named "Someone else". An admin also sees every token that they hand out, and so could sign as any reviewer.
4. **Replacing a leaked token can wait for a long write.** With three writes waiting behind one, it took no time, and all three got 401. With 60 waiting, it took 21 s, until the long write had ended, and five of that token's 60 writes were made first. The log shows it waiting for a database connection. A long write may last five minutes.
5. **A table with three million links can't be edited.** With 30,000 studies that each have it in 100 sets, an edit for one study gets 500. That says "it may have been done", though it wasn't. The same change as a basis change worked, in 27 s, and so did adding a year in place.
6. **A check can be used twice.** I doubled a rate with a preview's check, and put it back with an edit. The same request then doubled it again. So a late retry with no `Idempotency-Key` can undo a colleague's correction.

README.md also says that a session's settings can skip the database's rules. My two simple tries at that were refused, so I neither confirmed it nor ruled it out.
