# Shared Assumption Sets

This is an HTTP service, on Postgres, for an insurer's actuaries. It lets them change a shared rate table for some of their studies, while the others keep the rates that they had.

A *rate table* has a rate for each year, such as the chance of a policy lapsing. An *assumption set* groups some tables, and a *study* uses some sets. Analysts build and edit those, and reviewers sign studies off. A study is a *draft* until it's signed off, and its rates never change after that.

In an *edit*, an analyst changes some of a table's rates and chooses the studies that should receive them. The service copies as little as it can:

- If no other study uses the table, it's edited in place.
- Otherwise the chosen studies share one new copy of it. A set that only they use is *relinked* to hold the copy. A set that another study uses too is copied once, and the chosen studies move to its copy.
- If the rates are already as asked, nothing happens.

## Trying it

Run this from the project's top folder. It needs Stet, curl and openssl, and Postgres 14 or later has to be installed. Leave DATABASE_URL unset, so that it starts an empty database of its own.

```sh
stet build
export ADMIN_TOKEN=$(openssl rand -hex 16)
DATA=$(mktemp -d) kit/bin/with-database tmp/main &
curl -s --retry 10 --retry-connrefused 127.0.0.1:8080/healthz

get() { curl -s "127.0.0.1:8080$2" -H "Authorization: Bearer $1" -w '\n'; }
post() { curl -s "127.0.0.1:8080$2" -H "Authorization: Bearer $1" -w '\n' --json "$3"; }

# The admin adds an analyst and a reviewer, and gets a token for each.
post $ADMIN_TOKEN /accounts '{"name": "Ann", "role": "analyst"}'
post $ADMIN_TOKEN /accounts '{"name": "Rex", "role": "reviewer"}'
ann=$(post $ADMIN_TOKEN /accounts/2/token '' | cut -d'"' -f4)
rex=$(post $ADMIN_TOKEN /accounts/3/token '' | cut -d'"' -f4)

# Ann builds two studies that share a table.
post $ann /tables '{"name": "Lapse", "rates": [{"year": 1, "rate": 0.08}, {"year": 2, "rate": 0.05}]}'
post $ann /sets '{"name": "Base", "tables": [1]}'
post $ann /studies '{"name": "Year-end reserves", "sets": [1]}'
post $ann /studies '{"name": "Repricing", "sets": [1]}'

# Rex reads the first study's rates, and signs for the revision that came with them.
get $rex /studies/1/rates
post $rex /studies/1/sign-off '{"revision": 1}'

# Ann changes a rate for the second study alone.
post $ann /tables/1/edits '{"studies": [2], "rates": [{"year": 2, "rate": 0.06}]}'
# {"outcome":"copied","table":2,"copied_sets":[{"id":2,"copied_from":1}],"relinked_sets":[]}

get $rex /studies/1/rates    # Year 2 is still 0.05.
get $rex /studies/2/rates    # Year 2 is now 0.06.
get $rex /tables/1/studies   # Only study 1 still uses the original.

kill $!
```

## Settings

To keep your data, run tmp/main with these in its environment.

| Setting | What it's for |
|-|-|
| DATABASE_URL | It names the Postgres database, where the service creates its own tables. |
| ADMIN_TOKEN | It's the token of account 1, the first admin, and needs at least 16 bytes. |
| HOST, PORT | The service listens there, or else on 127.0.0.1:8080. |
| SQL_POOL | The service opens up to that many connections, or else 16, and one more to replace a token. Allow at least 2, or signing in waits for any write that's running. |

A busy server may log "A database has been opened more than once". That's expected, and comes from the extra connection for tokens.

## Routes

Send your token in an `Authorization: Bearer` header, and any body as JSON.

| Route | Who may call it | What it does |
|-|-|-|
| `POST /accounts` | An admin | It adds an account with a `name`, and a `role` of `analyst`, `reviewer` or `admin`. |
| `POST /accounts/:id/token` | An admin | It gives a new token, and ends the account's last one. |
| `POST /tables` | An analyst | It adds a table with a `name` and its `rates`. |
| `POST /sets` | An analyst | It adds a set with a `name` and its `tables`. |
| `POST /studies` | An analyst | It adds a study with a `name` and its `sets`. |
| `POST /tables/:id/edits` | An analyst | It changes some `rates` for the chosen `studies`. The reply's `outcome` is `unchanged`, `edited_in_place` or `copied`, and its `table` is the one that they now share. |
| `POST /tables/:id/years` | An analyst | It adds `rates` for years that the table lacks, in any order. |
| `POST /basis-changes` | An analyst | It makes several `changes` at once for the chosen `studies`. |
| `POST /basis-changes/preview` | An analyst | It shows what that would do, and saves nothing. |
| `POST /studies/:id/sign-off` | A reviewer | It signs the study off, if that still has the `revision` that you send. |
| `GET /tables`, `/sets`, `/studies`, and each with `/:id` | Any account | They show the records. A copy names its original in `copied_from`, and a signed-off study has `signed_by`, `signed_by_name` and `signed_at`. |
| `GET /studies/:id/rates` | Any account | It lists the study's tables and their rates, along with its `revision`. |
| `GET /tables/:id/studies` | Any account | It lists the studies that still share the table. |

A study's revision rises by one with each request that alters or adds to its rates.

A list gives up to 100 `items`, or `?limit=` of them. If it has a `next`, pass that as `?after=` to get the next page.

To retry a write safely, send the same `Idempotency-Key` header each time.

### Adding years

Every draft that uses the table gets the new years, and they go on sharing it. Its original and its earlier copies are left alone. If a signed-off study uses it too, the drafts move to one copy. The reply is the table that has the years, so use its `id` from then on.

**A signed-off study's sets keep the old years,** and so does a new study that's built from them. To get the added years, build it from a draft's sets. Sending the years to the original table again makes a second copy, whose rates may differ from the first's.

### Basis changes

A *basis change* edits many tables in one step. This one raises lapses by 10% for study 2:

```json
{"studies": [2], "changes": [{"table": 1, "with_copies": true, "multiply_by": 1.1}]}
```

Each change has a `table`, and either `rates` or `multiply_by`. That multiplies all of the table's rates, or just those in `years`, and rounds each product to nine places, with halves away from zero. A change *reaches* its table if a chosen study uses it. With `with_copies`, it also reaches any copy that a chosen study uses, including a copy of a copy.

The reply's `tables` gives each table's `outcome`, its chosen `studies`, the `result` that they now share, and the `rates` that changed. As in an edit's reply, `copied_sets` and `relinked_sets` say what happened to the sets. A preview gives the same reply, with null for each new id, and adds a `check`. Send that `check` with the basis change, and you get just what the preview showed, or nothing changes.

## Refusals

A request that's refused changes nothing, and its reply has an `error` that says why. You get 400 for a malformed request, or a `POST` that has any query parameter. You get 401 without a valid token, 403 for the wrong role, 404 for an unknown path or id, 405 for the wrong method and 413 for too large a body. These refusals also have a `code`:

| Code | Status | When you get it |
|-|-|-|
| `signed_off` | 409 | You chose or signed a study that's signed off, or added years to a table that only such studies use. For those years, first build a draft from their sets. |
| `stale_revision` | 409 | You signed, or asked for the next page of rates, for a revision that the study doesn't have now. Read its rates again from the start. |
| `stale_preview` | 409 | A preview would no longer say what the one with your `check` said. |
| `table_not_used` | 409 | A chosen study uses none of the tables to be changed, or a change reaches no table. |
| `token_is_a_setting` | 409 | You asked for a token for account 1. Change ADMIN_TOKEN instead. |
| `key_reused` | 409 | You've already used that `Idempotency-Key` for a different request. |
| `unknown_table`, `unknown_set` | 422 | Your body names one that doesn't exist. |
| `unknown_year` | 422 | You changed a year that the table lacks. |
| `year_exists` | 422 | You added a year that the table already has. |
| `too_many_rates` | 422 | The table would have over 1,000 rates. |
| `table_reached_twice` | 422 | Two changes reach the same table. |
| `too_many_tables` | 422 | The changes reach over 200 tables. |
| `rate_out_of_range` | 422 | A product is too large to be a rate. |

## Limits, and what to expect

- A body may have 2 MB, and a name has 1 to 200 characters.
- A year is 0 to 9999. A rate is an exact decimal of up to nine places, under a million either side of zero.
- A table has 1 to 1,000 rates, a set has 1 to 100 tables, a study has 1 to 100 sets, and a basis change has 1 to 100 changes.
- A read takes well under a second as a rule, even in a large library. It gets 504 after 30 seconds, which can happen on an overloaded server.
- Writes take turns, so they wait for a long one, but reads don't. A write is rolled back if it passes five minutes, counting that wait, or is still running about ten seconds after the server is told to stop.
- Most writes take under a second. One that moves 1,000 studies to 100 copied sets each takes some seconds, and for 10,000 studies it can take minutes.
- An edit, or adding years, can handle a table that 20,000 studies each have in 100 sets. At about 30,000, it can run out of memory, and then gets 500 and changes nothing.
- A preview can handle 60,000 drafts that each use 200 tables, but not 80,000. Past 256 MiB of memory it gets 507, and past 8 seconds of CPU time it gets 500. The change itself may use 2 GiB and 24 seconds, so give the server room for that. It allows less when it's short of memory itself.

## What's proved, and what's only tested

Stet proves a rule for every possible input, but it can't see what a SQL statement does. So an edit, a basis change or a request to add years reads some records, works out a plan, and saves that.

**These are proved of the plan,** given the records that were read:

- The chosen studies get the rates that were asked for, and keep the rest. When years are added, the chosen studies are just the table's drafts.
- Every other study, including each that's signed off, keeps its tables and their rates.
- Chosen studies that shared a table still share one.
- A table or a set is copied just when it must change, and both a chosen study and another use it.
- The plan is refused just when its studies, tables, years or rates have a fault that's listed under "Refusals", and the reason that's picked is true.
- A basis change reaches just the tables described above, and rounds as described. Each table has the outcome that a single edit of it would have, if that came first.

**The saving is checked on every request.** The service reads back the records involved, and fails with 500 unless they match the plan. It's proved that none of those requests succeeds in saving anything without this, and that any records which pass have the right rates, sharing, copies and revisions. The check trusts the request's own list of its copies, and leaves out the rest of the library and some names.

**These are proved too:**

- A sign-off is only written after the study was found unsigned, and at the revision that the reviewer sent.
- The pages of one reading of a study's rates all name the same study and revision.
- A basis change that has a `check` only succeeds if that matches the plan that it saves.
- The checks for an analyst and for a reviewer admit nobody with another role. Which one a route uses is only tested.
- A writer is only admitted after the step that waits for their turn and looks up their token again. That this step works is only tested.

**The database itself refuses** any change to a signed-off study, its sets or its tables, even from another program. That stops mistakes, but not someone who can write to the database and means to get around it.

**Everything else is only tested.** That includes these:

- The right records are read, a valid request passes its check, and one that fails is rolled back.
- Replies, refusals, previews and lists say what's true, and a page's rates are those of its revision.
- Different previews have different checks, and a basis change has enough memory if its preview did.
- A basis change ends as its edits would, if they were made one at a time in any order.
- A sign-off saves its signature on just that study, and shows the right name.
- A token is replaced without waiting for other people's edits, and the old one stops working. Tokens stay out of the log and the database.
- Writes take turns, and races, crashes and retries keep the rules.
- A malformed request is refused, and so is a `POST` that has a query parameter.
- Every full page can be read, even by many readers at once.

To check it all yourself, run `stet prove --thorough` and then `stet test --thorough --scripts`. NOTES.md lists the rules and their finer points, and AGENTS.md is a guide to the code.
