// The routes that change many tables at once for chosen studies, and preview that.
import error
import format
import json { Json }
import sql
import server/db { Db, Tx }
import server/http
import server/row
import server/verbs { Verbs }
import ./access { Analyst, Previewer, TableId, User }
import ./adjustments { Adjustment, Years }
import ./basis { Change, Refusal, Request }
import ./basis_planner { Plan }
import ./basis_reports { Copies, Report, report }
import ./basis_stored { Asked, Saved }
import ./excerpts { Excerpt, Reading }
import ./inputs { Chosen }
import ./large_replies
import ./limits
import ./rates { Rate, Rates }
import ./saving

pub fn add_routes(edit router: http.Router<User>) {
  router.with(limits.for_previews, group => group.read("POST /basis-changes/preview", preview))
  router.with(limits.for_basis_changes, group => {
    large_replies.change(edit group, "POST /basis-changes", change_basis)
  })
}

// ## The request

// A null is refused, since a `years` or `check` that was taken as left out would change too much.
data NewChange {
  table: TableId,
  with_copies: Bool = false,
  rates: Rates?,
  multiply_by: Rate?,
  years: Years?,
}
  where (rates is none) != (multiply_by is none) and (rates is none or years is none),
    "must have either rates, or multiply_by with any years"

NewChange is Json { null_is_none = false }

type NewChanges = List<NewChange> where 1 <= it.size <= 100
data NewBasis { studies: Chosen, changes: NewChanges, check: Text? }
NewBasis is Json { null_is_none = false }

fn NewChange.adjustment(self) -> Adjustment {
  if @rates is some(changes) { return :set(changes) }
  :multiply(@multiply_by else panic("a change has rates or a factor"), @years)
}

fn NewBasis.query(self) -> sql.Statement<json.AsText<Reading>> {
  excerpts.query(
    @studies,
    named: @changes.map(change => change.table),
    roots: @changes.filter(change => change.with_copies).map(change => change.table),
    max_copies: basis.max_tables + 1,
  )
}

fn NewBasis.request(self, found: Reading) -> Request {
  changes = @changes.map(change => {
    family = if change.with_copies { found.families.get(change.table) } else { none }
    Change { named: change.table, copies: family else Set(), adjustment: change.adjustment() }
  })

  Request { chosen: @studies, changes }
}

spec fn resolved(found: Reading, new: NewBasis) -> Map<TableId, Rates> {
  basis.resolve(found.excerpt, new.request(found)) catch _ { Map() }
}

spec fn is_right(plan: Plan, found: Reading, new: NewBasis) -> Bool {
  basis.is_allowed(found.excerpt, new.request(found))
    and basis.is_as_asked(found.excerpt, new.request(found), resolved(found, new))
    and identical(plan.chosen, new.studies)
    and plan.fits(found.excerpt, resolved(found, new))
}

// Both routes go through this, so a preview is refused just when its basis change would be.
fn decide(found: Reading, new: NewBasis) -> Plan {
  claim if succeeds { is_right(result, found, new) }
  claim if succeeds and new.check is some(sent) { sent == report(found.excerpt, result).digest() }

  new_rates = basis.resolve(found.excerpt, new.request(found)) catch refusal {
    // Only a preview that wasn't refused has a check.
    fail if new.check is none { explain(refusal) } else { stale_preview() }
  }

  plan = basis_planner.plan_basis(found.excerpt, new.studies, new_rates)
  if new.check is some(sent) and sent != report(found.excerpt, plan).digest() {
    fail stale_preview()
  }

  plan
}

// This leaves out the current check, so that nobody sends it with its preview unread.
fn stale_preview() -> error.Error {
  error.conflict("the preview would now be different, so look at a new one", code: "stale_preview")
}

fn explain(refusal: Refusal) -> error.Error {
  match refusal {
    :signed_off(study) => error.conflict("study {study.value} is signed off", code: "signed_off")
    :reaches_nothing(id) => error.conflict(
      "the change to table {id.value} reaches no table that a chosen study uses",
      code: "table_not_used",
    )
    :left_out(study) =>
      error.conflict("study {study.value} uses no table that's reached", code: "table_not_used")
    :unknown_table(id) => error.new(422, "there's no table {id.value}", code: "unknown_table")
    :too_many_tables =>
      error.new(422, "the changes reach over {basis.max_tables} tables", code: "too_many_tables")
    :reached_twice(id) =>
      error.new(422, "two changes reach table {id.value}", code: "table_reached_twice")
    :misfit(id, :unknown_year(year)) =>
      error.new(422, "table {id.value} has no year {year}", code: "unknown_year")
    :misfit(id, :out_of_range(year)) => error.new(
      422,
      "table {id.value} would have a rate that's out of range in year {year}",
      code: "rate_out_of_range",
    )
  }
}

// ## The preview

data Preview is Json { report: format.Flat<Report>, check: Text }

fn preview(_: Previewer, new: NewBasis) -> Preview {
  found = row.required(db.one(new.query())).value
  shown = report(found.excerpt, decide(found, new))
  Preview { check: shown.digest(), report: format.Flat(shown) }
}

// ## The change

fn change_basis(analyst: Analyst, edit tx: Tx, new: NewBasis) -> Report {
  // It only succeeds if the rows that it read back keep the rules, for what was asked. Its reply
  // and any check that was sent are both those of the plan that the rows were compared with.
  claim if succeeds {
    any decide(found, _) returned plan {
      last read_back returned saved
        and (any load returned loaded { identical(loaded, found) })
        and is_right(plan, found, new)
        and basis_stored.keeps_rules(
          Asked { before: found.excerpt, chosen: new.studies, new_rates: resolved(found, new) },
          saved,
        )
        and result == report(found.excerpt, plan, saved.copies)
        and if new.check is some(sent) { sent == report(found.excerpt, plan).digest() }
    }
  }

  // Nothing is written before it's decided, or after it's read back.
  claim before Db.write { decide returned _ and not read_back called }

  found = load(edit tx, new)
  plan = decide(found, new)
  copies = save(analyst, edit tx, found.excerpt, plan)
  saved = read_back(edit tx, new.studies, found.excerpt, copies)
  if not basis_stored.is_as_planned(found.excerpt, plan, saved) {
    fail error.other("the rows that a basis change saved aren't the ones that it planned")
  }

  spec asked = Asked { before: found.excerpt, chosen: new.studies, new_rates: resolved(found, new) }
  proof basis_stored.planned_rows_keep_rules(asked, plan, saved)
  report(found.excerpt, plan, saved.copies)
}

fn load(edit tx: Tx, new: NewBasis) -> Reading { row.required(tx.one(new.query())).value }

fn read_back(edit tx: Tx, chosen: Chosen, before: Excerpt, copies: Copies) -> Saved {
  tables = before.tables.keys() + copies.tables.values()
  Saved { copies, after: row.required(tx.one(excerpts.query(chosen, tables))).value.excerpt }
}

fn save(analyst: Analyst, edit tx: Tx, before: Excerpt, plan: Plan) -> Copies {
  var tables = Map<TableId, TableId>()
  for id, planned in plan.tables {
    match planned.outcome {
      :unchanged => {}
      :edited_in_place => saving.overwrite_table(analyst, edit tx, id, planned.rates)
      :copied => tables[id] = saving.copy_table(analyst, edit tx, id, planned.rates)
    }
  }

  sets = saving.link_to_copies(
    analyst,
    edit tx,
    chosen: plan.chosen,
    table_copies: tables,
    copied_sets: Set.of(plan.sets_to_be(:copied, before)),
    relinked_sets: plan.sets_to_be(:relinked, before),
  )
  saving.raise_revisions(analyst, edit tx, plan.revised)
  Copies { tables, sets: Map.of(sets, set => (set.copied_from, set.id)) }
}
