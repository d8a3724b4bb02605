# Shared Assumption Sets

An HTTP service, on Postgres, that edits a shared rate table for only the chosen studies, and copies as few linked records as it can.

A *study* uses *assumption sets*, and a set groups *rate tables*. An analyst changes some of a table's rates, and names the studies that should receive the change:

- If no other study uses the table, it's edited in place.
- Otherwise the chosen studies share one new copy of it. Each of their sets that holds the table is relinked to the copy, unless another study uses that set too. Then the set is copied once, and the chosen studies move to its copy.
- If the rates are already as asked, nothing happens.

## Running it

`stet build` writes the program to tmp/main. Set DATABASE_URL to a database on Postgres 14 or later, where it creates its own tables. It listens on 127.0.0.1:8080, unless you set HOST or PORT.

```sh
export ADMIN_TOKEN=$(openssl rand -hex 16)
tmp/main &
curl -s --retry 10 --retry-connrefused 127.0.0.1:8080/healthz

get() { curl -s "127.0.0.1:8080$2" -H "Authorization: Bearer $1" -w '\n'; }
post() { curl -s "127.0.0.1:8080$2" -H "Authorization: Bearer $1" -w '\n' --json "$3"; }

post $ADMIN_TOKEN /accounts '{"name": "Ann", "role": "analyst"}'
post $ADMIN_TOKEN /accounts '{"name": "Rex", "role": "reviewer"}'
ann=$(post $ADMIN_TOKEN /accounts/2/token '' | cut -d'"' -f4)
rex=$(post $ADMIN_TOKEN /accounts/3/token '' | cut -d'"' -f4)

post $ann /tables '{"name": "Lapse", "rates": [{"year": 1, "rate": 0.08}, {"year": 2, "rate": 0.05}]}'
post $ann /sets '{"name": "Base", "tables": [1]}'
post $ann /studies '{"name": "Year-end reserves", "sets": [1]}'
post $ann /studies '{"name": "Repricing", "sets": [1]}'
post $rex /studies/1/sign-off '{"revision": 1}'

post $ann /tables/1/edits '{"studies": [2], "rates": [{"year": 2, "rate": 0.06}]}'
# {"outcome":"copied","table":2,"copied_sets":[{"id":2,"copied_from":1}],"relinked_sets":[]}

get $rex /studies/1/rates    # Year 2 is still 0.05.
get $rex /tables/1/studies   # Only study 1 is left.
```

## Routes

| Route | Who | What it takes or gives |
|-|-|-|
| `POST /accounts` | Admin | `name`, and a `role` of `analyst`, `reviewer` or `admin` |
| `POST /accounts/:id/token` | Admin | A new token, which ends the last one |
| `POST /tables` | Analyst | `name`, and 1 to 1,000 `rates` |
| `POST /sets` | Analyst | `name`, and 1 to 100 `tables` |
| `POST /studies` | Analyst | `name`, and 1 to 100 `sets` |
| `POST /tables/:id/edits` | Analyst | `studies`, and the `rates` to change. The `outcome` is `unchanged`, `edited_in_place` or `copied`, and `table` is the one that those studies now share |
| `POST /studies/:id/sign-off` | Reviewer | The study's `revision`, which each edit to its rates raises. Read that before you read the rates |
| `GET /tables`, `/sets`, `/studies`, and each with `/:id` | Any account | The records. A copy has its original's id in `copied_from` |
| `GET /studies/:id/rates` | Any account | Each table that the study uses, with its rates |
| `GET /tables/:id/studies` | Any account | The studies that still share the table |

A name has 1 to 200 characters, and a year is 0 to 9999. A rate is an exact decimal of up to nine places, under a million either side of zero. A body may have 2 MB.

A list has up to 100 `items`, or `?limit=` of them. If it has a `next`, pass that as `?after=`. To retry a write safely, send an `Idempotency-Key` header.

A refusal has an `error`, and changes nothing. These also have a `code`: `signed_off`, `stale_revision` and `table_not_used` (409), and `unknown_table`, `unknown_set` and `unknown_year` (422).

## What's proved, checked and tested

**Proved** of the plan for an edit (src/planner.stet), given the table's rates and a list of who uses it:

- Each chosen study gets the changed rates, and keeps the table's other rates. Every other study, including each that's signed off, keeps the same table with the same rates.
- The table, or a set, is copied just when it must change and a study outside the edit uses it. No other choice of what to copy and relink changes just the chosen studies with fewer copies.
- The chosen studies still share one table.
- It's refused just when it names a signed-off study, a study that doesn't use the table, or a year that the table lacks.

**Checked by the database** at every commit: no row that a signed-off study reaches is added, changed or deleted.

**Only tested:** the SQL that finds who uses a table and carries the plan out, and so that other tables are left alone; the revision check at sign-off; the roles; and that races, crashes and retries keep the rules. src/model.tests judges generated histories of edits by the spec's words.

An edit's time grows with the links that it moves. Moving 1,000 studies to 100 copied sets each took 5 s, and 10,000 studies took 55 s. One that passes five minutes is rolled back.
