// Decides what an edit changes in place and what it copies. This uses no database: edits.stet
// finds the table's uses, and carries out the plan.
import sql { Row }
import ./access { SetId, StudyId }
import ./rates { Rates, Year }

// One way in which a study reaches the table. It has one for each of its sets that holds the table.
pub data Use { study: StudyId, set: SetId, revision: Int, is_signed: Bool }
pub Use is Row

// The table that's being edited, with all of its uses.
pub data SharedTable { rates: Rates, usage: List<Use> }

pub data Edit { chosen: Set<StudyId>, changes: Rates }

pub type Refusal = unknown_year(Year) | signed_off(StudyId) | table_not_used(StudyId)

pub type Plan = unchanged | in_place(Rates) | split(Split)

// The table keeps its rates, and one copy of it gets the new ones.
pub data Split {
  rates: Rates,
  relinked_sets: Set<SetId>,    // These swap the table for its copy.
  copied_sets: Set<SetId>,      // These stay as they are, and a copy of each has the table's copy.
  moved_studies: Set<StudyId>,  // These swap each copied set that they use for its copy.
}

pub fn Plan.touched_sets(self) -> List<SetId> {
  claim every set: SetId {
    result.has(set)
      == (self is :split(split) and (split.relinked_sets.has(set) or split.copied_sets.has(set)))
  }

  :split(split) = self else return []
  split.relinked_sets.union(split.copied_sets).keys()
}

// ## What a plan means

spec fn reaches_copy(plan: Plan, use: Use) -> Bool {
  :split(split) = plan else return false
  split.relinked_sets.has(use.set)
    or (split.copied_sets.has(use.set) and split.moved_studies.has(use.study))
}

spec fn rates_after(plan: Plan, target: SharedTable, use: Use) -> Rates {
  match plan {
    :unchanged => target.rates
    :in_place(new_rates) => new_rates
    :split(split) => if reaches_copy(plan, use) { split.rates } else { target.rates }
  }
}

spec fn must_change(target: SharedTable, wanted: Edit) -> Bool {
  any change in wanted.changes { not target.rates.has(change) }
}

pub spec fn is_used_inside(target: SharedTable, wanted: Edit, set: SetId) -> Bool {
  any use in target.usage { use.set == set and wanted.chosen.has(use.study) }
}

pub spec fn is_used_outside(target: SharedTable, wanted: Edit, set: SetId) -> Bool {
  any use in target.usage { use.set == set and not wanted.chosen.has(use.study) }
}

pub spec fn is_allowed(target: SharedTable, wanted: Edit) -> Bool {
  (every change in wanted.changes { rates.has_year(target.rates, change.year) })
    and (every study in wanted.chosen {
      any use in target.usage { use.study == study }
    })
    and every use in target.usage { not (use.is_signed and wanted.chosen.has(use.study)) }
}

// The reason names a study or a year that the edit asked for, and what it says of that is so.
spec fn is_true_of(reason: Refusal, target: SharedTable, wanted: Edit) -> Bool {
  match reason {
    :unknown_year(year) =>
      rates.has_year(wanted.changes, year) and not rates.has_year(target.rates, year)
    :signed_off(study) => wanted.chosen.has(study)
      and any use in target.usage { use.study == study and use.is_signed }
    :table_not_used(study) => wanted.chosen.has(study)
      and every use in target.usage { use.study != study }
  }
}

// ## Making one

fn refusal(target: SharedTable, wanted: Edit) -> Refusal? {
  claim (result is none) == is_allowed(target, wanted)
  claim if result is some(reason) { is_true_of(reason, target, wanted) }

  users = Set.of(target.usage.map(use => use.study))
  for study in wanted.chosen {
    if not users.has(study) { return :table_not_used(study) }
  }

  for use in target.usage {
    if use.is_signed and wanted.chosen.has(use.study) { return :signed_off(use.study) }
  }

  :unknown_year(try rates.unknown_year(target.rates, wanted.changes))
}

pub fn plan_edit(target: SharedTable, wanted: Edit) -> Plan {
  claim succeeds == is_allowed(target, wanted)
  claim if fails reason { is_true_of(reason, target, wanted) }

  // A chosen study gets the change through each of its sets, and any other study through none.
  claim if succeeds {
    every use in target.usage {
      if wanted.chosen.has(use.study) {
        rates.is_changed(target.rates, wanted.changes, rates_after(result, target, use))
      } else {
        rates_after(result, target, use) == target.rates and not reaches_copy(result, use)
      }
    }
  }

  // A signed-off study keeps its rates, whichever studies are chosen.
  claim if succeeds {
    every use in target.usage {
      if use.is_signed { rates_after(result, target, use) == target.rates }
    }
  }

  // The chosen studies end up with the same table.
  claim if succeeds {
    every a in target.usage {
      every b in target.usage {
        if wanted.chosen.has(a.study) and wanted.chosen.has(b.study) {
          reaches_copy(result, a) == reaches_copy(result, b)
        }
      }
    }
  }

  // The table, or a set, is copied just when it must change and a study outside the edit uses it.
  claim if succeeds { (result is not :unchanged) == must_change(target, wanted) }
  claim if succeeds and must_change(target, wanted) {
    (result is :split(_)) == any use in target.usage { not wanted.chosen.has(use.study) }
  }

  claim if succeeds and result is :split(split) {
    every set: SetId {
      split.copied_sets.has(set)
        == (is_used_inside(target, wanted, set) and is_used_outside(target, wanted, set))
    }
  }

  // A set is relinked just when it has studies, and all of them are chosen. So one that no study
  // uses keeps the original.
  claim if succeeds and result is :split(split) {
    every set: SetId {
      split.relinked_sets.has(set)
        == (is_used_inside(target, wanted, set) and not is_used_outside(target, wanted, set))
    }
  }

  if refusal(target, wanted) is some(reason) { fail reason }
  new_rates = rates.with_changes(target.rates, wanted.changes)
  if new_rates == target.rates { return :unchanged }

  changing = sets_of(target.usage.filter(use => wanted.chosen.has(use.study)))
  kept = sets_of(target.usage.filter(use => not wanted.chosen.has(use.study)))
  if kept.is_empty() { return :in_place(new_rates) }

  :split(Split {
    rates: new_rates,
    relinked_sets: changing.difference(kept),
    copied_sets: changing.intersection(kept),
    moved_studies: wanted.chosen,
  })
}

fn sets_of(usage: [Use]) -> Set<SetId> {
  claim every set: SetId {
    result.has(set) == any use in usage { use.set == set }
  }

  Set.of(usage.map(use => use.set))
}

// Any plan that changes the rates of just the chosen studies has to copy every record that ours
// does. This judges the copies by their effect, and not by the rule that chose them.
pub proof fn no_plan_copies_less(target: SharedTable, wanted: Edit, other: Plan) {
  require not wanted.chosen.is_empty()
  require every use in target.usage {
    (rates_after(other, target, use) != target.rates) == wanted.chosen.has(use.study)
  }

  claim if (plan_edit(target, wanted) catch _ { Plan.unchanged }) is :split(ours) {
    other is :split(theirs) and theirs.copied_sets.has_all(ours.copied_sets)
  }

  // Some rates change and some don't, which only a split can do.
  if (plan_edit(target, wanted) catch _ { Plan.unchanged }) is :split(_) {
    prove wanted.chosen.has(wanted.chosen.keys()[0])
    prove any use in target.usage { wanted.chosen.has(use.study) }
    prove any use in target.usage { not wanted.chosen.has(use.study) }
    prove other is :split(_)
  }
}
