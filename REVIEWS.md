# Reviews

## 2027-01-08, second review, at adbe11b

**One bug found.** I ran the built server on Postgres 15, and looked where the review below didn't.

### Bug: a change that moves 10,000 links can take 100 s instead of one, and a larger one can't be made

**Input.** On an empty database, through the API alone:

1. Add Lapse, Interest and Expense, with years 0 to 39.
2. Add 30 common sets, each with one other table.
3. 10,000 times, add a set that holds Lapse, Interest and Expense, and a study that uses it and the 30 common sets.
4. Sign off the first study, and wait 70 s, so that Postgres has gathered its statistics by itself.
5. Send `{"rates": [{"year": 41, "rate": 0.7}]}` to Lapse's `POST /tables/:id/years`. Then, for all of the drafts, edit a rate in Interest, and multiply Expense by 1.1 in a basis change.

**The right answer** is 200 in about a second for each. Each copies one table and relinks 9,999 sets, and none touches a common set. README.md says that an edit's time grows with the links that it moves, and gives 70 to 90 s for a hundred times as many. With 10 common sets, the same requests move the same links, and do take a second.

**What it did:**

| Studies | Common sets | Adding the year | Edit | Basis change |
|-:|-:|-:|-:|-:|
| 10,000 | 10 | 1.0 s | 1.2 s | 1.2 s |
| 10,000 | 30 | 84 s | 104 s | 92 s |
| 25,000 | 30 | 503 after 301 s | not tried | not tried |

The 503 said "it may have been done", and it wasn't. Other writes wait meanwhile: an unrelated sign-off took 81 s in the second row, and 298 s in the third. The basis change's preview took 0.3 s, so it gave no warning. I also saw 81 to 110 s for 10,000 studies of one set each, beside 10,000 others that shared 100 sets, with one study signed off and with 3,001.

### What else I tried, and found right

- Four servers starting at once on an empty database, `SQL_POOL=1`, and `pg_dump` with a restore. Tokens, a preview's check and the rule that freezes a signed-off table all survived that.
- SIGTERM, `kill -9`, a lost database connection and a client that hangs up, each during a long commit and followed by a retry. Each change was made once, and whole.
- A basis change's `Idempotency-Key` after 23 and 26 hours, by ageing its rows. 32 stalled request bodies beside a write.
- Up to 64 large previews, or 100 large reads, at once beside edits, on one core and on four. All got 200.
- A large edit after 150 small ones, 100 tables that were each copied 100 deep, NUL and surrogates in names, and odd query strings.

### For the owner to decide

The six gaps below still stand. These two need more load than README.md describes.

1. **A basis change can fail although its preview passed.** For 60,000 drafts that each use 200 tables through two sets, the preview got 200. The change, with its check and a key, ran out of memory, got 500 and changed nothing. 40,000 worked. That's 12 million ways from a study to a table, and the only such limit in README.md is about 200 million.
2. **Many large previews do slow a write,** though NOTES.md says that a preview doesn't hold writes up. Beside 16 at once for 10,000 drafts, a small edit took up to 7 s. Beside one, it took up to 0.4 s.

## 2027-01-08, at 1485292 (after "Let a table gain years")

**No bug found.** I ran the built server on Postgres 15, and tried:

- 200 random histories of 30 steps (new sets and studies, sign-offs, edits, added years, and basis changes with their previews), six at a time, against a separate model. Rates, revisions, sharing, copies and which requests are refused all agreed.
- Odd numbers, years, ids and names, nulls, repeated and misspelled fields, bad cursors, a stranger, and one `Idempotency-Key` across tables, routes and accounts.
- Two servers on one database: 200 races between a sign-off and new years, and `kill -9` during a basis change or a request for years, then retries to both. Each was made once, and whole.
- 120 writes waiting behind a 26 s basis change. Reads and previews didn't wait, and every write was made once.
- Large libraries: 5,000 sets of 100 tables, 20,000 sets of five, 5,000 studies of 100 sets, and 40,000 studies of one set. The slowest change took 43 s, and moved 250,000 links.

### For the owner to decide

README.md or NOTES.md allows each of these, but they could hurt a user. The worst is first.

1. **A new study can silently lack years that were added.** Draft B and signed-off A use the set Base, and its table gains year 41. B moves to copies of the table and of Base, under the same names. A study that's then built from Base, or from a set that no study was using, has no year 41. Sending year 41 to the table's old id again, with another rate, gets 200 and makes a second copy, so B and the new studies disagree. This belongs with the first open question in NOTES.md.
2. **A reviewer can sign for rates that they never saw, if someone changes them in SQL.** I changed a draft's rate from 0.08 to 0.9 in the database. Its revision stayed at 1, and a sign-off with revision 1 got 200.
3. **A signature shows whatever its account is now called.** I renamed a reviewer in the database, and the study that they had signed then named "Someone else". An admin also sees every token that they hand out, and so could sign as any reviewer.
4. **Replacing a leaked token can wait for a long write.** With three writes waiting behind one, it took no time, and all three got 401. With 60 waiting, it took 21 s, until the long write had ended, and five of that token's 60 writes were made first. The log shows it waiting for a database connection. A long write may last five minutes.
5. **A table with three million links can't be edited.** With 30,000 studies that each have it in 100 sets, an edit for one study gets 500. That says "it may have been done", though it wasn't. The same change as a basis change worked, in 27 s, and so did adding a year in place.
6. **A check can be used twice.** I doubled a rate with a preview's check, and put it back with an edit. The same request then doubled it again. So a late retry with no `Idempotency-Key` can undo a colleague's correction.

README.md also says that a session's settings can skip the database's rules. My two simple tries at that were refused, so I neither confirmed it nor ruled it out.
