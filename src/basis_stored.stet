// A basis change reads its excerpt back, along with the copies that it made, and commits only if
// that passes `is_as_planned`. As in stored.stet, it's proved that any rows which pass keep the
// rules.
import ./access { SetId, StudyId, TableId }
import ./basis_planner { Plan, has_outsider, is_changed }
import ./basis_reports { Copies }
import ./excerpts { Excerpt, Study, Table }
import ./rates { Rates }
import ./set_links { Links }

pub data Saved { copies: Copies, after: Excerpt }

// The table that the chosen studies have in place of this one.
fn Saved.result_of(self, id: TableId) -> TableId { @copies.tables.get(id) else id }

// ## The rules, in terms of rows
// None of these looks at the plan.

pub data Asked { before: Excerpt, chosen: Set<StudyId>, new_rates: Map<TableId, Rates> }

spec fn table_for(study: StudyId, id: TableId, asked: Asked, saved: Saved) -> TableId {
  if asked.chosen.has(study) { saved.copies.tables.get(id) else id } else { id }
}

// Every chosen study swaps each copied table for its one copy, and no study gains or loses another.
spec fn loses_no_table(asked: Asked, saved: Saved) -> Bool {
  every study: StudyId {
    every id: TableId {
      if asked.before.is_user(study, id) {
        saved.after.is_user(study, table_for(study, id, asked, saved))
      }
    }
  }
}

spec fn gains_no_table(asked: Asked, saved: Saved) -> Bool {
  every set in saved.after.sets { is_accounted_for(set, asked, saved) }
}

spec fn is_accounted_for(set: Links, asked: Asked, saved: Saved) -> Bool {
  every study in set.studies {
    every now in set.tables {
      any id: TableId {
        asked.before.is_user(study, id) and now == table_for(study, id, asked, saved)
      }
    }
  }
}

// The chosen studies get the new rates. A table that isn't reached, or that another study uses, is
// as it was.
spec fn has_right_rates(asked: Asked, saved: Saved) -> Bool {
  (every id, wanted in asked.new_rates {
    saved.after.tables.get(saved.copies.tables.get(id) else id) is some(now) and now.rates == wanted
  })
    and every id, was in asked.before.tables {
      if not asked.new_rates.has(id) or has_outsider(asked.before, asked.chosen, id) {
        saved.after.tables.get(id) == was
      }
    }
}

spec fn has_right_revisions(asked: Asked, saved: Saved) -> Bool {
  every study, was in asked.before.studies {
    is_revised = asked.chosen.has(study) and any id: TableId {
      is_changed(asked.before, asked.new_rates, id) and asked.before.is_user(study, id)
    }

    saved.after.studies.get(study) is some(now)
      and now.revision == was.revision + if is_revised { 1 } else { 0 }
  }
}

// A record is copied just when it must change, and a chosen study and another both use it.
spec fn copies_fewest_tables(asked: Asked, saved: Saved) -> Bool {
  every id: TableId {
    saved.copies.tables.has(id)
      == (is_changed(asked.before, asked.new_rates, id)
        and has_outsider(asked.before, asked.chosen, id))
  }
}

spec fn copies_fewest_sets(asked: Asked, saved: Saved) -> Bool {
  every id: SetId {
    saved.copies.sets.has(id) == any set in asked.before.sets {
      set.id == id and basis_planner.is_contested(set, asked.before, asked.chosen, asked.new_rates)
    }
  }
}

pub spec fn keeps_rules(asked: Asked, saved: Saved) -> Bool {
  loses_no_table(asked, saved)
    and gains_no_table(asked, saved)
    and has_right_rates(asked, saved)
    and has_right_revisions(asked, saved)
    and copies_fewest_tables(asked, saved)
    and copies_fewest_sets(asked, saved)
}

// ## Comparing the rows with the plan

pub fn is_as_planned(before: Excerpt, plan: Plan, saved: Saved) -> Bool {
  has_planned_tables(before, plan, saved)
    and has_planned_sets(before, plan, saved)
    and saved.after.studies.size == before.studies.size
    and before.studies.all((id, was) => {
      revision = if plan.revised.has(id) { was.revision + 1 } else { was.revision }
      saved.after.studies.get(id) == Study { ..was, revision }
    })
}

fn has_planned_tables(before: Excerpt, plan: Plan, saved: Saved) -> Bool {
  found = saved.after.tables
  found.size == before.tables.size + saved.copies.tables.size
    and saved.copies.tables.all((id, _) => plan.tables.has(id))
    and before.tables.all((id, was) => {
      planned = plan.tables.get(id) else return found.get(id) == was
      saved.copies.tables.has(id) == (planned.outcome == :copied)
        and found.get(saved.result_of(id)) == Table { name: was.name, rates: planned.rates }
        and (planned.outcome == :edited_in_place or found.get(id) == was)
    })
}

fn has_planned_sets(before: Excerpt, plan: Plan, saved: Saved) -> Bool {
  saved.copies.sets.keys() == plan.sets_to_be(:copied, before)
    and saved.after.sets == sets_after(before, plan, saved)
}

// Sets are read in order of id, so the copies come last.
fn sets_after(before: Excerpt, plan: Plan, saved: Saved) -> List<Links> {
  claim every now: Links {
    result.has(now) == any set in before.sets {
      now == original_after(set, plan, saved)
        or (plan.fate(set) == :copied and now == chosen_side(set, plan, saved))
    }
  }

  copied = before.sets.filter(set => plan.fate(set) == :copied)
  before.sets.map(set => original_after(set, plan, saved))
    + copied.map(set => chosen_side(set, plan, saved))
}

fn original_after(set: Links, plan: Plan, saved: Saved) -> Links {
  match plan.fate(set) {
    :kept => set
    :relinked => chosen_side(set, plan, saved)
    :copied => Links { ..set, studies: set.studies.filter(study => not plan.chosen.has(study)) }
  }
}

// What the chosen studies have in place of a set that's relinked or copied.
fn chosen_side(set: Links, plan: Plan, saved: Saved) -> Links {
  Links {
    id: saved.copies.sets.get(set.id) else set.id,
    tables: set.tables.map(id => saved.result_of(id)).sorted_by(id => id.value),
    studies: set.studies.filter(study => plan.chosen.has(study)),
  }
}

// ## Rows that pass keep the rules

pub proof fn planned_rows_keep_rules(asked: Asked, plan: Plan, saved: Saved) {
  require identical(plan.chosen, asked.chosen) and plan.fits(asked.before, asked.new_rates)
  require is_as_planned(asked.before, plan, saved)
  claim keeps_rules(asked, saved)

  tables_keep_rules(asked, plan, saved)
  links_keep_rules(asked, plan, saved)
  set_copies_keep_rules(asked, plan, saved)
}

proof fn tables_keep_rules(asked: Asked, plan: Plan, saved: Saved) {
  require identical(plan.chosen, asked.chosen) and plan.fits(asked.before, asked.new_rates)
  require has_planned_tables(asked.before, plan, saved)
  claim has_planned_copies(plan, saved)
  claim has_right_rates(asked, saved)
  claim copies_fewest_tables(asked, saved)

  prove every id: TableId {
    if plan.tables.has(id) { asked.before.tables.has(id) }
  }
}

proof fn set_copies_keep_rules(asked: Asked, plan: Plan, saved: Saved) {
  require identical(plan.chosen, asked.chosen) and plan.fits(asked.before, asked.new_rates)
  require has_planned_sets(asked.before, plan, saved)
  claim copies_fewest_sets(asked, saved)

  prove every set in asked.before.sets {
    (plan.fate(set) == :copied)
      == basis_planner.is_contested(set, asked.before, asked.chosen, asked.new_rates)
  } by {
    basis_planner.copies_least(plan, asked.before, asked.new_rates, set)
  }

  prove every id: SetId {
    saved.copies.sets.has(id) == plan.sets_to_be(:copied, asked.before).has(id)
  }
}

proof fn links_keep_rules(asked: Asked, plan: Plan, saved: Saved) {
  require identical(plan.chosen, asked.chosen) and has_planned_copies(plan, saved)
  require has_planned_sets(asked.before, plan, saved)
  claim loses_no_table(asked, saved) and gains_no_table(asked, saved)

  prove every set in asked.before.sets { keeps_its_tables(set, asked, saved) } by {
    set_loses_no_table(set, asked, plan, saved)
  }

  prove every now in saved.after.sets { is_accounted_for(now, asked, saved) } by {
    set_gains_no_table(now, asked, plan, saved)
  }
}

spec fn keeps_its_tables(set: Links, asked: Asked, saved: Saved) -> Bool {
  every study in set.studies {
    every id in set.tables {
      saved.after.is_user(study, table_for(study, id, asked, saved))
    }
  }
}

proof fn set_loses_no_table(set: Links, asked: Asked, plan: Plan, saved: Saved) {
  require identical(plan.chosen, asked.chosen) and has_planned_copies(plan, saved)
  require has_planned_sets(asked.before, plan, saved) and asked.before.sets.has(set)
  claim keeps_its_tables(set, asked, saved)

  (original, moved) = (original_after(set, plan, saved), chosen_side(set, plan, saved))

  links_its_own(saved.after, original)
  if plan.fate(set) == :copied { links_its_own(saved.after, moved) }
}

proof fn links_its_own(found: Excerpt, set: Links) {
  require found.sets.has(set)
  claim every study in set.studies {
    every id in set.tables { found.is_user(study, id) }
  }
}

proof fn set_gains_no_table(now: Links, asked: Asked, plan: Plan, saved: Saved) {
  require identical(plan.chosen, asked.chosen) and has_planned_copies(plan, saved)
  require has_planned_sets(asked.before, plan, saved) and saved.after.sets.has(now)
  claim is_accounted_for(now, asked, saved)

  source = asked.before.sets.first_where(
    set => now == original_after(set, plan, saved) or now == chosen_side(set, plan, saved)
  )
  if source is some(set) { becomes_accounted_for(set, now, asked, plan, saved) }
}

spec fn has_planned_copies(plan: Plan, saved: Saved) -> Bool {
  every id: TableId {
    saved.copies.tables.has(id)
      == (plan.tables.get(id) is some(planned) and planned.outcome == :copied)
  }
}

proof fn becomes_accounted_for(set: Links, now: Links, asked: Asked, plan: Plan, saved: Saved) {
  require identical(plan.chosen, asked.chosen) and has_planned_copies(plan, saved)
  require asked.before.sets.has(set)
  require now == original_after(set, plan, saved) or now == chosen_side(set, plan, saved)
  claim is_accounted_for(now, asked, saved)

  links_its_own(asked.before, set)
  if now == chosen_side(set, plan, saved) {
    prove every study in now.studies { set.studies.has(study) and asked.chosen.has(study) }
    prove every held in now.tables {
      any id in set.tables { held == saved.result_of(id) }
    }
  } else {
    prove every study in now.studies {
      every id in now.tables {
        set.tables.has(id) and table_for(study, id, asked, saved) == id
      }
    }
  }
}
