# Shared Assumption Sets

An HTTP service, on Postgres, that edits a shared rate table for only the chosen studies, and copies as few linked records as it can.

A *study* uses *assumption sets*, and a set groups *rate tables*. An analyst changes some of a table's rates, and names the studies that should receive the change:

- If no other study uses the table, it's edited in place.
- Otherwise the chosen studies share one new copy of it. Each of their sets that holds the table is relinked to the copy, unless another study uses that set too. Then the set is copied once, and the chosen studies move to its copy.
- If the rates are already as asked, nothing happens.

A *basis change* does that to many tables in one step, and can be previewed first. A table can also gain years, for all of the drafts that use it.

## Running it

`stet build` writes the program to tmp/main. Set DATABASE_URL to a database on Postgres 14 or later, where it creates its own tables. It listens on 127.0.0.1:8080, unless you set HOST or PORT.

It opens up to 16 connections to the database, or SQL_POOL of them, and one more for replacing a token. Set that to at least 2, or signing in waits for any write that's running.

```sh
export ADMIN_TOKEN=$(openssl rand -hex 16)
tmp/main &
curl -s --retry 10 --retry-connrefused 127.0.0.1:8080/healthz

get() { curl -s "127.0.0.1:8080$2" -H "Authorization: Bearer $1" -w '\n'; }
post() { curl -s "127.0.0.1:8080$2" -H "Authorization: Bearer $1" -w '\n' --json "$3"; }

post $ADMIN_TOKEN /accounts '{"name": "Ann", "role": "analyst"}'
post $ADMIN_TOKEN /accounts '{"name": "Rex", "role": "reviewer"}'
ann=$(post $ADMIN_TOKEN /accounts/2/token '' | cut -d'"' -f4)
rex=$(post $ADMIN_TOKEN /accounts/3/token '' | cut -d'"' -f4)

post $ann /tables '{"name": "Lapse", "rates": [{"year": 1, "rate": 0.08}, {"year": 2, "rate": 0.05}]}'
post $ann /sets '{"name": "Base", "tables": [1]}'
post $ann /studies '{"name": "Year-end reserves", "sets": [1]}'
post $ann /studies '{"name": "Repricing", "sets": [1]}'

shown=$(get $rex /studies/1/rates)
echo "$shown"   # {"revision":1,"items":[…]}
revision=$(echo "$shown" | grep -o '"revision":[0-9]*')
post $rex /studies/1/sign-off "{$revision}"   # The reply has "signed_by_name":"Rex".

post $ann /tables/1/edits '{"studies": [2], "rates": [{"year": 2, "rate": 0.06}]}'
# {"outcome":"copied","table":2,"copied_sets":[{"id":2,"copied_from":1}],"relinked_sets":[]}

get $rex /studies/1/rates    # Year 2 is still 0.05.
get $rex /tables/1/studies   # Only study 1 is left.

# Raise lapses by 10% for study 2, which now has a copy of table 1.
change='"studies": [2], "changes": [{"table": 1, "with_copies": true, "multiply_by": 1.1}]'
preview=$(post $ann /basis-changes/preview "{$change}")
echo "$preview"   # Table 2 would be edited in place, from 0.08 and 0.06 to 0.088 and 0.066.
check=$(echo "$preview" | grep -o '"check":"[^"]*"')
post $ann /basis-changes "{$change, $check}"   # Does just that.
post $ann /basis-changes "{$change, $check}"   # Gets 409 stale_preview.

post $ann /tables/2/years '{"rates": [{"year": 3, "rate": 0.04}]}'   # Table 2 now has years 1 to 3.
```

## Routes

| Route | Who | What it takes or gives |
|-|-|-|
| `POST /accounts` | Admin | `name`, and a `role` of `analyst`, `reviewer` or `admin` |
| `POST /accounts/:id/token` | Admin | A new token, which ends the last one. Account 1's is ADMIN_TOKEN, so change that setting instead |
| `POST /tables` | Analyst | `name`, and 1 to 1,000 `rates` |
| `POST /sets` | Analyst | `name`, and 1 to 100 `tables` |
| `POST /studies` | Analyst | `name`, and 1 to 100 `sets` |
| `POST /tables/:id/edits` | Analyst | `studies`, and the `rates` to change. The `outcome` is `unchanged`, `edited_in_place` or `copied`, and `table` is the one that those studies now share |
| `POST /tables/:id/years` | Analyst | The `rates` for years that the table lacks, in any order. It gives the table that now has them, which may be a copy (below) |
| `POST /basis-changes` | Analyst | `studies`, 1 to 100 `changes`, and optionally a preview's `check` |
| `POST /basis-changes/preview` | Analyst | The same. It saves nothing, and gives the reply or refusal that the change would get, with a `check`, and null for each new id |
| `POST /studies/:id/sign-off` | Reviewer | The `revision` that came with the rates that you read. Each request that alters or adds to a study's rates raises it by one |
| `GET /tables`, `/sets`, `/studies`, and each with `/:id` | Any account | The records. A copy has its original's id in `copied_from`. A study has its `revision`, and a `signed_by`, `signed_by_name` and `signed_at` that are null for a draft |
| `GET /studies/:id/rates` | Any account | Each table that the study uses, with its rates. Every page has the `revision` that they belong to |
| `GET /tables/:id/studies` | Any account | The studies that still share the table |

A name has 1 to 200 characters, and a year is 0 to 9999. A rate is an exact decimal of up to nine places, under a million either side of zero. A body may have 2 MB.

A list has up to 100 `items`, or `?limit=` of them. If it has a `next`, pass that as `?after=`. The pages of a study's rates all belong to one revision: if that has changed, the `next` gets 409 `stale_revision`, and you read again from the start.

A `POST` takes no query parameter. If it has one, it gets 400, which names it. So there's no dry run, apart from a basis change's preview.

To retry a write safely, send an `Idempotency-Key` header.

A refusal has an `error`, and changes nothing. These also have a `code`: `signed_off`, `stale_revision`, `stale_preview`, `table_not_used` and `token_is_a_setting` (409), and `unknown_table`, `unknown_set`, `unknown_year`, `year_exists`, `too_many_rates`, `table_reached_twice`, `rate_out_of_range` and `too_many_tables` (422).

### Adding years

Every draft that uses the table gets the new years, and they go on sharing them. The table's original and its earlier copies are left alone. It's refused with `year_exists` if the table has one of the years already, and with `too_many_rates` if it would have over 1,000.

A signed-off study never gains years. If one uses the table, the drafts move to one copy, as in an edit for all of them. The reply is then that copy, so use its `id` from there on. If only signed-off studies use the table, you get 409 `signed_off`: build a draft from their sets first.

**A signed-off study's sets keep the old years,** and so does any new study that's built from them. To get the added years, build it from a draft's sets. Sending the years to the original's id again makes a second copy, whose rates may differ from the first's.

### Basis changes

Each change has a `table`, and either `rates` or `multiply_by`. That multiplies all of the table's rates, or just those in `years`, and rounds each exact product to nine places, with halves away from zero.

A change *reaches* its table if a chosen study uses it. With `"with_copies": true`, it also reaches each copy that a chosen study uses, at any depth. Every change has to reach a table, every chosen study has to use one that's reached, and no table may be reached twice. Up to 200 may be reached in all.

The reply's `tables` has an entry for each, with its `table`, `name`, `outcome`, chosen `studies`, the `result` that they now share, and the `rates` that really changed, each as a `year`, `from` and `to`. `copied_sets` and `relinked_sets` are as in an edit.

A basis change that has a `check` gets 409 `stale_preview`, unless its own preview would now say exactly what that one said.

## What's proved, checked and tested

Edits, added years and basis changes all work in one way. Each reads some rows, makes a *plan* of what to edit and copy, and saves that. The plans are proved. A proof can't see what a SQL statement does, so each also reads its rows back, and gets 500 unless they match its plan. For all three, it's only tested that the rows which are read are the right ones, and that a request which is refused or fails is rolled back.

**Proved** of the plan for an edit (src/planner.stet), given the table's rates and a list of who uses it:

- Each chosen study gets the changed rates, and keeps the table's other rates. Every other study, including each that's signed off, keeps the same table with the same rates.
- The table, or a set, is copied just when it must change and a study outside the edit uses it. No other choice of what to copy and relink changes just the chosen studies with fewer copies.
- When the table is copied, a set is relinked just if it has studies and all of them are chosen. So a set that no study uses is left alone.
- The chosen studies still share one table.
- It's refused just when it names a signed-off study, a study that doesn't use the table, or a year that the table lacks. The reason names a study or a year from the request, and is true of it.

**Checked on every edit.** An edit reads back the table, its copy, and the sets and studies that reach them. It's proved that no edit skips this check or writes after it, that an `unchanged` edit writes nothing, and that none succeeds if the plan should be refused (src/edits.stet). It's also proved that in any rows which pass (src/stored.stet):

- The chosen studies, and no others, share one table that has the change, and each has a new revision. None still reaches the old rates.
- Every other study that used the table reaches it through just the same sets, with the same rates and revision.
- Some rate really changed, and the edit made a copy of the table, or of a set, just where a chosen study and another both used it.
- A set that's relinked or copied keeps its other tables, and a set that no study uses still holds the original.

The check trusts the edit's own list of the copies that it made. It doesn't look at names, at other tables' rates, or at which other tables are in a set that the edit doesn't copy or relink.

**Adding years** is an edit for all of the table's drafts, with the same check (src/added_years.stet). It has its own reasons for refusing, and the rest of what's proved above holds for it too. It's also **proved** that:

- The studies that it chooses are just the drafts that use the table.
- The table that gains the years has every rate that was there, every one that was sent and no other, in order of year.
- Its plan is refused just when the table has one of the years, would have over 1,000 rates, or has studies that are all signed off. The reason is true of the request.

**Proved** of the plan for a basis change (src/basis.stet, src/adjustments.stet and src/basis_planner.stet), given the tables, which of them are copies of which, and their links:

- Just the tables that are reached get new rates. Those are the rates that were sent, or the exact products rounded as above, and the table's other rates stay.
- Apart from its `check`, it's refused just when it breaks a rule under "Basis changes", names a signed-off study or an unknown table or year, or would put a rate out of range. The reason that's given is true of the request.
- A table or a set is copied just when it must change, and both a chosen study and another use it.
- Each table has the outcome that a single edit of it would have, if that were made first. Of the sets that hold a copied table, the same ones are copied and relinked. That a whole series of edits ends the same is only tested.

**Checked on every basis change.** It reads back the tables that are named, reached or made, the sets that hold them, and those sets' studies. It's proved that none skips this, changes the library after it, or writes anything when it's refused (src/basis_changes.stet). It's also proved that in any rows which pass (src/basis_stored.stet):

- Each chosen study has swapped every copied table for its one copy, and has the new rates. No study has otherwise gained or lost a table.
- A table that another study uses is as it was.
- A study's revision has risen by one if any of its rates changed, and otherwise hasn't.
- The copies that it made are just those above.

This too trusts the change's own list of its copies, and looks at no other rows.

**If you send a preview's `check`,** you get what that preview showed, or nothing changes. One part of that is proved: the change only succeeds if your `check` is the one that's worked out from the plan that it saves. It's only tested that a preview shows its plan truly, and that a different preview has a different `check`, which is a hash of it.

**Proved** of the other routes:

- A sign-off writes only after it has found the study unsigned, and at the revision that the reviewer sent.
- If a page of a study's rates is given for another page's `next`, the two have the same study and revision. A page that has tables takes them and its revision from the same query. What that query finds is only tested.
- The test for an analyst, or for a reviewer, admits just the callers with that role. Except for a preview, they and admins are only admitted after the step that waits for their turn to write and checks their token again. The compiler checks that only nine `POST` handlers, and the step that keeps a reply for retries, write to the service's tables. The preview isn't one of them.

**Checked by the database** at every commit, even another program's: a signed-off study, its sets, its tables and the links between them can't be changed, deleted or replaced, and it gains no link. For that, a trigger lists its sets in signed_set when it's signed. That leaves out the signer's account, and an original that's only named in a `copied_from`. These rules stop mistakes, and not someone who means to get past them: anyone who may write to the database can skip them by changing a setting of their session. Nor does the database raise a draft's revision when another program changes its rates.

**Only tested:**

- The queries that find who uses a table and what its copies are, and the lists that the `GET` routes give.
- That a valid edit, basis change or request for more years passes its check, and leaves the rest of the library alone.
- That a reply says what was done, or shows the table that gained the years, and that a refusal's words give the plan's reason.
- That a basis change's body is read as it's meant, that no page or preview shows part of one, and that only a different preview makes a check stale.
- That every `GET` route gives a full page of the largest records, to 32 readers at once and beside many other studies, and that others can read and write meanwhile.
- That a page's rates are those of its revision, even during edits, that a reading misses no table, and that only a new revision interrupts it.
- That a sign-off saves its signature, on just that study, and that a study's record shows its signer's current name and nothing else of the account.
- Which role each route asks for, whose a token is, that a replaced one is refused, that replacing it doesn't wait for the library's writes, and that tokens stay out of the log, the database and others' replies.
- That a `POST` with a query parameter is refused, and that a refused number is given the right reason.
- That a basis change has enough memory if its preview did, and that sets which don't hold a table don't slow a change to it.
- That writes really take turns, that a slow edit gets through beside other writes, and that races, crashes and retries keep the rules.

src/model.tests judges generated histories of edits, added years and sign-offs by the spec's words. It also compares generated basis changes with their previews, and with their edits made one at a time in a random order.

## Speed

The longest page, 100 tables of 1,000 rates, is up to 4 MB. It takes about 40 ms on a fast machine, 15 ms of which is the server's CPU time, and may use 10 s of that. No page reads through the rest of the library. But where a table is in very many sets, and few of the next studies use it, a page of its studies looks at each of those sets, which took 0.6 s for 200,000. A read still gets 504 after 30 s, as when more readers are waiting than the machine can serve in that time.

An edit's time grows with the links that it moves, and not with the sets that don't hold its table. Moving 1,000 studies to 100 copied sets each took about 7 s, and 10,000 studies took 70 to 90 s. Relinking 10,000 sets took 2 s on a slower machine, even beside 110,000 other studies of 100 sets. Writes take turns, so others wait for such an edit, but reads don't. A write is rolled back if it passes five minutes, counting that wait, or is still running about ten seconds after the server is told to stop.

Even a small edit reads every link by which a study reaches the table, which takes about a second for each million. Two million fit in a request's memory. At three million, such as 30,000 studies that each have the table in 100 sets, an edit fails with 500 and changes nothing.

Adding years costs what an edit for all of the table's drafts would, and has the same limits. For 5,000 studies that each have the table in 100 sets, 999 years took 2 s in place, and 45 s when every set had to be copied.

These basis changes were timed on a slower machine, where that edit for 1,000 studies takes 16 s. The last three have 1,000 rates in each table, and change them all.

| Basis change | Preview | Change | Reply |
|-|-:|-:|-:|
| 200 drafts, and 92 tables of 100 rates | 0.03 s | 0.1 s | 0.5 MB |
| The same, beside 10,000 other studies and sets | 1 s | 2.5 s | 0.5 MB |
| 1,000 drafts of one set each, and 200 tables | 0.5 s | 2 s | 12 MB |
| 1,000 drafts of 100 sets each, and 200 tables | 1 s | 16 to 55 s | 13 MB |
| 10,000 such drafts | 4 s | 7 s in place, or about 3 minutes if every set is copied | 22 MB |

A basis change has an edit's five minutes, and other writes wait for it. It may have 100 changes and reach 200 tables, and its 2 MB body holds about 60,000 `rates` of nine places. Planning takes about a second for each 100 million ways from a study through a set to a table that's reached, which is what the last row has.

A preview may use 256 MiB of memory and 8 s of CPU time, and past those it fails with 507 or 500. That's enough for 60,000 drafts that each use 200 tables, and not for 80,000. The change needs two or three times as much, and may use 2 GiB and 24 s, so one whose preview passed doesn't run out of memory. Give the server room for that: it lowers a request's limit when it's short of memory itself.

The reply to a basis change that has an `Idempotency-Key` is stored in the database. After 25 hours, the next such change clears it away.
