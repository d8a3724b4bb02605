// Decides what a basis change edits in place and what it copies, as planner.stet does for one
// table. It's proved at the end that the two agree.
import ./access { SetId, StudyId, TableId }
import ./excerpts { Excerpt }
import ./planner { Edit, Outcome, SharedTable }
import ./rates { Rates }
import ./set_links { Links }

pub data Plan {
  chosen: Set<StudyId>,
  tables: Map<TableId, TablePlan>,  // Each table that's reached.
  revised: Set<StudyId>,            // These get a new revision.
}

// `studies` are the chosen ones that use the table, and `rates` is what they get.
pub data TablePlan { outcome: Outcome, rates: Rates, studies: List<StudyId> }

// A set that's relinked swaps each copied table for its copy. One that's copied stays as it is, and
// its chosen studies move to one copy of it, which has those swaps.
pub type Fate = kept | relinked | copied

pub fn Plan.fate(self, set: Links) -> Fate {
  must_change = set.studies.any(study => @chosen.has(study))
    and set.tables.any(id => @tables.get(id) is some(planned) and planned.outcome == :copied)
  if not must_change { return :kept }
  if set.studies.all(study => @chosen.has(study)) { :relinked } else { :copied }
}

pub fn Plan.sets_to_be(self, fate: Fate, found: Excerpt) -> List<SetId> {
  claim every id: SetId {
    result.has(id) == any set in found.sets { set.id == id and @fate(set) == fate }
  }

  found.sets.filter_map(set => if @fate(set) == fate { set.id } else { none })
}

// ## What a plan means

pub spec fn is_changed(found: Excerpt, new_rates: Map<TableId, Rates>, id: TableId) -> Bool {
  new_rates.get(id) is some(after) and found.tables.get(id) is some(now) and now.rates != after
}

pub spec fn has_outsider(found: Excerpt, chosen: Set<StudyId>, id: TableId) -> Bool {
  any study: StudyId { found.is_user(study, id) and not chosen.has(study) }
}

// A table is copied just when it must change and a study that isn't chosen uses it.
spec fn fits_table(planned: TablePlan, found: Excerpt, chosen: Set<StudyId>, id: TableId) -> Bool {
  found.tables.get(id) is some(now)
    and (planned.outcome == :unchanged) == (now.rates == planned.rates)
    and (planned.outcome == :copied)
      == (now.rates != planned.rates and has_outsider(found, chosen, id))
    and every study: StudyId {
      planned.studies.has(study) == (chosen.has(study) and found.is_user(study, id))
    }
}

pub spec fn Plan.fits(self, found: Excerpt, new_rates: Map<TableId, Rates>) -> Bool {
  (every id: TableId { @tables.has(id) == new_rates.has(id) })
    and (every id, planned in @tables {
      new_rates.get(id) == planned.rates and fits_table(planned, found, @chosen, id)
    })
    and every study: StudyId {
      @revised.has(study)
        == (@chosen.has(study) and any id: TableId {
          is_changed(found, new_rates, id) and found.is_user(study, id)
        })
    }
}

// ## Making one

fn plan_table(found: Excerpt, chosen: Set<StudyId>, id: TableId, after: Rates) -> TablePlan {
  claim result.rates == after and fits_table(result, found, chosen, id)

  now = found.tables.get(id) else panic("a table that's reached was found")
  users = found.users_of_any(Set.of([id]))
  outcome: Outcome = if now.rates == after {
    :unchanged
  } else if chosen.has_all(users) {
    :edited_in_place
  } else {
    :copied
  }

  studies = users.keys().filter(study => chosen.has(study)).sorted_by(study => study.value)
  TablePlan { outcome, rates: after, studies }
}

pub fn plan_basis(found: Excerpt, chosen: Set<StudyId>, new_rates: Map<TableId, Rates>) -> Plan {
  claim identical(result.chosen, chosen) and result.fits(found, new_rates)

  var tables = Map<TableId, TablePlan>(), changed = Set<TableId>()
  for id, after in new_rates {
    invariant every other: TableId {
      tables.has(other) == (new_rates.has(other) and not _rest.has(other))
    }

    invariant every other: TableId {
      changed.has(other) == (tables.has(other) and is_changed(found, new_rates, other))
    }

    invariant every other, done in tables {
      new_rates.get(other) == done.rates and fits_table(done, found, chosen, other)
    }

    planned = plan_table(found, chosen, id, after)
    if planned.outcome != :unchanged { changed.add(id) }
    tables[id] = planned
  }

  Plan { chosen, tables, revised: found.users_of_any(changed).intersection(chosen) }
}

// One of the set's tables must change, and both a chosen study and another use the set.
pub spec fn is_contested(
  set: Links,
  found: Excerpt,
  chosen: Set<StudyId>,
  new_rates: Map<TableId, Rates>,
) -> Bool {
  (any id in set.tables { is_changed(found, new_rates, id) })
    and (any study in set.studies { chosen.has(study) })
    and any study in set.studies { not chosen.has(study) }
}

pub proof fn copies_least(plan: Plan, found: Excerpt, new_rates: Map<TableId, Rates>, set: Links) {
  require plan.fits(found, new_rates) and found.sets.has(set)
  claim (plan.fate(set) == :copied) == is_contested(set, found, plan.chosen, new_rates)
}

// `target` is what a single edit of this table would find.
spec fn is_same_table(target: SharedTable, found: Excerpt, id: TableId) -> Bool {
  found.tables.get(id) is some(now)
    and target.rates == now.rates
    and (every use in target.usage { found.is_user(use.study, id) })
    and every set in found.sets {
      every study: StudyId {
        (set.tables.has(id) and set.studies.has(study))
          == any use in target.usage { use.set == set.id and use.study == study }
      }
    }
}

// Each table has the outcome that a single edit of it would have, and any set that such an edit
// would copy or relink is copied or relinked here too.
pub proof fn agrees_with_an_edit(
  plan: Plan,
  found: Excerpt,
  new_rates: Map<TableId, Rates>,
  id: TableId,
  target: SharedTable,
  wanted: Edit,
  single: planner.Plan,
  planned: TablePlan,
) {
  require plan.fits(found, new_rates) and plan.tables.get(id) == planned
  require is_same_table(target, found, id) and planner.is_allowed(target, wanted)
  require every study: StudyId { wanted.chosen.has(study) == planned.studies.has(study) }
  require (planned.rates != target.rates) == planner.must_change(target, wanted)
  require identical(single, planner.plan_edit(target, wanted) catch _ { planner.Plan.unchanged })
  claim (planned.outcome == :unchanged) == (single is :unchanged)
  claim (planned.outcome == :copied) == (single is :split(_))
  claim if single is :split(split) {
    every set in found.sets {
      if set.tables.has(id) {
        split.copied_sets.has(set.id) == (plan.fate(set) == :copied)
          and split.relinked_sets.has(set.id) == (plan.fate(set) == :relinked)
      }
    }
  }

  prove every set in found.sets {
    if set.tables.has(id) { has_same_users(set, plan.chosen, target, wanted) }
  } by {
    sets_have_same_users(found, id, set, plan.chosen, target, wanted)
  }
}

spec fn has_same_users(
  set: Links,
  chosen: Set<StudyId>,
  target: SharedTable,
  wanted: Edit,
) -> Bool {
  planner.is_used_inside(target, wanted, set.id) == (any study in set.studies { chosen.has(study) })
    and planner.is_used_outside(target, wanted, set.id)
      == any study in set.studies { not chosen.has(study) }
}

proof fn sets_have_same_users(
  found: Excerpt,
  id: TableId,
  set: Links,
  chosen: Set<StudyId>,
  target: SharedTable,
  wanted: Edit,
) {
  require is_same_table(target, found, id) and found.sets.has(set) and set.tables.has(id)
  require every study: StudyId {
    wanted.chosen.has(study) == (chosen.has(study) and found.is_user(study, id))
  }

  claim has_same_users(set, chosen, target, wanted)
}
