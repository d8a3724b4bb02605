// Decides which tables a basis change reaches and what their rates become, or why it's refused.
// This uses no database. basis_planner.stet goes on to decide what's copied.
import ./access { StudyId, TableId }
import ./adjustments { Adjustment, Misfit }
import ./excerpts { Excerpt }
import ./rates { Rates }

pub const max_tables = 200

// `copies` has the table's copies at any depth, if the change asks for them. It may leave out those
// that no chosen study uses.
pub data Change { named: TableId, copies: Set<TableId>, adjustment: Adjustment }

pub data Request { chosen: Set<StudyId>, changes: List<Change> }

pub type Refusal =
  | signed_off(StudyId)
  | unknown_table(TableId)
  | too_many_tables
  | reaches_nothing(named: TableId)
  | left_out(StudyId)
  | reached_twice(TableId)
  | misfit(TableId, Misfit)

// ## What a request means

pub spec fn reaches(found: Excerpt, wanted: Request, change: Change, id: TableId) -> Bool {
  found.tables.has(id)
    and (id == change.named or change.copies.has(id))
    and any study in wanted.chosen { found.is_user(study, id) }
}

pub spec fn is_reached(found: Excerpt, wanted: Request, id: TableId) -> Bool {
  any change in wanted.changes { reaches(found, wanted, change, id) }
}

spec fn is_true_of(reason: Refusal, found: Excerpt, wanted: Request) -> Bool {
  changes = wanted.changes
  match reason {
    :signed_off(id) =>
      wanted.chosen.has(id) and found.studies.get(id) is some(study) and study.is_signed
    :unknown_table(id) => not found.tables.has(id) and any change in changes { change.named == id }
    :too_many_tables => found.tables.keys().count(id => is_reached(found, wanted, id)) > 200
    :reaches_nothing(named) => any change in changes {
      change.named == named and every id: TableId { not reaches(found, wanted, change, id) }
    }
    :left_out(study) => wanted.chosen.has(study) and every id: TableId {
      not (is_reached(found, wanted, id) and found.is_user(study, id))
    }
    :reached_twice(id) => changes.count(change => reaches(found, wanted, change, id)) > 1
    :misfit(id, misfit) => found.tables.get(id) is some(current) and any change in changes {
      reaches(found, wanted, change, id)
        and adjustments.is_true_of(misfit, current.rates, change.adjustment)
    }
  }
}

pub spec fn is_allowed(found: Excerpt, wanted: Request) -> Bool {
  every reason: Refusal { not is_true_of(reason, found, wanted) }
}

// `new_rates` has just the tables that are reached, each adjusted as its change asks.
pub spec fn is_as_asked(found: Excerpt, wanted: Request, new_rates: Map<TableId, Rates>) -> Bool {
  (every id: TableId { new_rates.has(id) == is_reached(found, wanted, id) })
    and every id, after in new_rates { is_adjusted(found, wanted, id, after) }
}

spec fn is_adjusted(found: Excerpt, wanted: Request, id: TableId, after: Rates) -> Bool {
  found.tables.get(id) is some(current) and every change in wanted.changes {
    if reaches(found, wanted, change, id) {
      adjustments.is_adjusted(current.rates, change.adjustment, after)
    }
  }
}

// ## Working it out

fn Change.covers(self, id: TableId) -> Bool { id == @named or @copies.has(id) }

fn reached_tables(found: Excerpt, wanted: Request) -> List<TableId> {
  claim result == found.tables.keys().filter(id => is_reached(found, wanted, id))

  used = found.tables_of_any(wanted.chosen)
  prove every id in found.tables.keys() {
    (used.has(id) and wanted.changes.any(change => change.covers(id)))
      == is_reached(found, wanted, id)
  }

  found.tables.keys().filter(id => used.has(id) and wanted.changes.any(change => change.covers(id)))
}

// Looks for the refusals that aren't about one reached table. The steps rule each out in turn,
// which spares the prover a long search.
fn refusal(found: Excerpt, wanted: Request, reached: [TableId]) -> Refusal? {
  proved require reached == found.tables.keys().filter(id => is_reached(found, wanted, id))
  claim if result is some(reason) { is_true_of(reason, found, wanted) }
  claim if result is none {
    every reason: Refusal {
      reason is :reached_twice(_) | :misfit(_, _) or not is_true_of(reason, found, wanted)
    }
  }

  prove every id: TableId { reached.has(id) == is_reached(found, wanted, id) }
  for id in wanted.chosen {
    if found.studies.get(id) is some(study) and study.is_signed { return :signed_off(id) }
  }

  for change in wanted.changes {
    if not found.tables.has(change.named) { return :unknown_table(change.named) }
  }

  // This has to come before the rest, since an excerpt stops once it has too many tables.
  if reached.size > max_tables { return :too_many_tables }
  prove not is_true_of(:too_many_tables, found, wanted)

  for change in wanted.changes {
    if not reached.any(id => change.covers(id)) { return :reaches_nothing(change.named) }
  }

  prove every named: TableId { not is_true_of(:reaches_nothing(named), found, wanted) }

  users = found.users_of_any(Set.of(reached))
  for study in wanted.chosen {
    if not users.has(study) { return :left_out(study) }
  }

  // Each chosen study uses a table that's reached. Saying so saves the prover a long search.
  prove every study: StudyId { not is_true_of(:left_out(study), found, wanted) }
  none
}

spec fn can_be_adjusted(found: Excerpt, wanted: Request, id: TableId) -> Bool {
  not is_true_of(:reached_twice(id), found, wanted)
    and every misfit: Misfit { not is_true_of(:misfit(id, misfit), found, wanted) }
}

fn adjust_table(found: Excerpt, wanted: Request, id: TableId) -> Rates {
  proved require is_reached(found, wanted, id)
  claim if fails reason { is_true_of(reason, found, wanted) }
  claim if succeeds { is_adjusted(found, wanted, id, result) }
  claim if succeeds { can_be_adjusted(found, wanted, id) }

  [change] = wanted.changes.filter(each => each.covers(id)) else fail Refusal.reached_twice(id)
  current = found.tables.get(id) else panic("a table that's reached was found")
  adjustments.adjust(current.rates, change.adjustment) catch misfit {
    fail Refusal.misfit(id, misfit)
  }
}

// Returns the new rates of each table that's reached, in the excerpt's order.
pub fn resolve(found: Excerpt, wanted: Request) -> Map<TableId, Rates> {
  claim if fails reason { is_true_of(reason, found, wanted) }
  claim if succeeds { is_allowed(found, wanted) }
  claim if succeeds { is_as_asked(found, wanted, result) }

  reached = reached_tables(found, wanted)
  prove every id: TableId { reached.has(id) == is_reached(found, wanted, id) }
  if refusal(found, wanted, reached) is some(reason) { fail reason }

  var new_rates = Map<TableId, Rates>()
  for at, id in reached {
    invariant every other: TableId { new_rates.has(other) == reached[..at].has(other) }
    invariant every done, after in new_rates { is_adjusted(found, wanted, done, after) }
    invariant every done in reached[..at] { can_be_adjusted(found, wanted, done) }

    new_rates[id] = adjust_table(found, wanted, id)
  }

  new_rates
}
