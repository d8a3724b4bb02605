// Decides what an edit changes in place and what it copies. This uses no database: edits.stet
// finds the table's uses, and carries out the plan.
import ./access { SetId, StudyId }
import ./rates { Rates, Year }

// One way in which a study reaches the table. It has one for each of its sets that holds the table.
pub data Use { study: StudyId, set: SetId, revision: Int, is_signed: Bool }

// The table that's being edited, with all of its uses.
pub data SharedTable { rates: Rates, usage: List<Use> }

// Who an edit is for: the studies that its request names, or each draft that uses the table.
pub type Audience = named(Set<StudyId>) | drafts

pub fn Audience.studies(self, target: SharedTable) -> Set<StudyId> {
  claim if self is :named(studies) { identical(result, studies) }
  claim if self is :drafts {
    every study: StudyId {
      result.has(study) == any use in target.usage { use.study == study and not use.is_signed }
    }
  }

  match self {
    :named(studies) => studies
    :drafts => Set.of(target.usage.filter(use => not use.is_signed).map(use => use.study))
  }
}

pub type Change = set_rates(Rates) | add_years(Rates)

pub data Edit { chosen: Set<StudyId>, change: Change }

pub type Refusal =
  | unknown_year(Year)
  | year_exists(Year)
  | too_many_rates
  | signed_off(StudyId)
  | table_not_used(StudyId)
  | no_drafts

// What happens to one table, in an edit or a basis change.
pub type Outcome = unchanged | edited_in_place | copied

pub type Plan = unchanged | in_place(Rates) | split(Split)

// The table keeps its rates, and one copy of it gets the new ones.
pub data Split {
  rates: Rates,
  relinked_sets: Set<SetId>,    // These swap the table for its copy.
  copied_sets: Set<SetId>,      // These stay as they are, and a copy of each has the table's copy.
  moved_studies: Set<StudyId>,  // These swap each copied set that they use for its copy.
}

pub fn Plan.touched_sets(self) -> List<SetId> {
  claim every set: SetId {
    result.has(set)
      == (self is :split(split) and (split.relinked_sets.has(set) or split.copied_sets.has(set)))
  }

  :split(split) = self else return []
  split.relinked_sets.union(split.copied_sets).keys()
}

// ## What a plan means

spec fn reaches_copy(plan: Plan, use: Use) -> Bool {
  :split(split) = plan else return false
  split.relinked_sets.has(use.set)
    or (split.copied_sets.has(use.set) and split.moved_studies.has(use.study))
}

spec fn rates_after(plan: Plan, target: SharedTable, use: Use) -> Rates {
  match plan {
    :unchanged => target.rates
    :in_place(new_rates) => new_rates
    :split(split) => if reaches_copy(plan, use) { split.rates } else { target.rates }
  }
}

pub spec fn is_applied(before: Rates, change: Change, after: Rates) -> Bool {
  match change {
    :set_rates(changes) => rates.is_changed(before, changes, after)
    :add_years(added) => rates.is_extended(before, added, after)
  }
}

pub spec fn must_change(target: SharedTable, wanted: Edit) -> Bool {
  match wanted.change {
    :set_rates(changes) => any change in changes { not target.rates.has(change) }
    :add_years(_) => true
  }
}

pub spec fn is_used_inside(target: SharedTable, wanted: Edit, set: SetId) -> Bool {
  any use in target.usage { use.set == set and wanted.chosen.has(use.study) }
}

pub spec fn is_used_outside(target: SharedTable, wanted: Edit, set: SetId) -> Bool {
  any use in target.usage { use.set == set and not wanted.chosen.has(use.study) }
}

spec fn has_only_signed_users(target: SharedTable) -> Bool {
  not target.usage.is_empty() and every use in target.usage { use.is_signed }
}

spec fn fits(target: SharedTable, change: Change) -> Bool {
  match change {
    :set_rates(changes) => every entry in changes { rates.has_year(target.rates, entry.year) }
    :add_years(added) => (every entry in added { not rates.has_year(target.rates, entry.year) })
      and target.rates.size + added.size <= 1000
      and not has_only_signed_users(target)
  }
}

pub spec fn is_allowed(target: SharedTable, wanted: Edit) -> Bool {
  fits(target, wanted.change)
    and (every study in wanted.chosen {
      any use in target.usage { use.study == study }
    })
    and every use in target.usage { not (use.is_signed and wanted.chosen.has(use.study)) }
}

// What the reason says is so, and any study or year that it names is one that the edit asked for.
spec fn is_true_of(reason: Refusal, target: SharedTable, wanted: Edit) -> Bool {
  match reason {
    :unknown_year(year) => wanted.change is :set_rates(changes)
      and rates.has_year(changes, year)
      and not rates.has_year(target.rates, year)
    :year_exists(year) => wanted.change is :add_years(added)
      and rates.has_year(added, year)
      and rates.has_year(target.rates, year)
    :too_many_rates => wanted.change is :add_years(added) and target.rates.size + added.size > 1000
    :no_drafts => wanted.change is :add_years(_) and has_only_signed_users(target)
    :signed_off(study) => wanted.chosen.has(study)
      and any use in target.usage { use.study == study and use.is_signed }
    :table_not_used(study) => wanted.chosen.has(study)
      and every use in target.usage { use.study != study }
  }
}

// ## Making one

fn misfit(target: SharedTable, change: Change) -> Refusal? {
  match change {
    :set_rates(changes) => :unknown_year(try rates.unknown_year(target.rates, changes))
    :add_years(added) => {
      if rates.existing_year(target.rates, added) is some(year) { return :year_exists(year) }
      if target.rates.size + added.size > rates.max_rates { return :too_many_rates }

      // The years could only go in a copy that no study would use.
      if not target.usage.is_empty() and target.usage.all(use => use.is_signed) {
        return :no_drafts
      }

      none
    }
  }
}

fn refusal(target: SharedTable, wanted: Edit) -> Refusal? {
  claim (result is none) == is_allowed(target, wanted)
  claim if result is some(reason) { is_true_of(reason, target, wanted) }

  users = Set.of(target.usage.map(use => use.study))
  for study in wanted.chosen {
    if not users.has(study) { return :table_not_used(study) }
  }

  for use in target.usage {
    if use.is_signed and wanted.chosen.has(use.study) { return :signed_off(use.study) }
  }

  misfit(target, wanted.change)
}

pub fn plan_edit(target: SharedTable, wanted: Edit) -> Plan {
  claim succeeds == is_allowed(target, wanted)
  claim if fails reason { is_true_of(reason, target, wanted) }

  // A chosen study gets the change through each of its sets, and any other study through none.
  claim if succeeds {
    every use in target.usage {
      if wanted.chosen.has(use.study) {
        is_applied(target.rates, wanted.change, rates_after(result, target, use))
      } else {
        rates_after(result, target, use) == target.rates and not reaches_copy(result, use)
      }
    }
  }

  // A signed-off study keeps its rates, whichever studies are chosen.
  claim if succeeds {
    every use in target.usage {
      if use.is_signed { rates_after(result, target, use) == target.rates }
    }
  }

  // Adding years takes no rate away from any study.
  claim if succeeds and wanted.change is :add_years(_) {
    every use in target.usage {
      every entry in target.rates { rates_after(result, target, use).has(entry) }
    }
  }

  // The chosen studies end up with the same table.
  claim if succeeds {
    every a in target.usage {
      every b in target.usage {
        if wanted.chosen.has(a.study) and wanted.chosen.has(b.study) {
          reaches_copy(result, a) == reaches_copy(result, b)
        }
      }
    }
  }

  // The table, or a set, is copied just when it must change and a study outside the edit uses it.
  claim if succeeds { (result is not :unchanged) == must_change(target, wanted) }
  claim if succeeds and must_change(target, wanted) {
    (result is :split(_)) == any use in target.usage { not wanted.chosen.has(use.study) }
  }

  claim if succeeds and result is :split(split) {
    every set: SetId {
      split.copied_sets.has(set)
        == (is_used_inside(target, wanted, set) and is_used_outside(target, wanted, set))
    }
  }

  // A set is relinked just when it has studies, and all of them are chosen. So one that no study
  // uses keeps the original.
  claim if succeeds and result is :split(split) {
    every set: SetId {
      split.relinked_sets.has(set)
        == (is_used_inside(target, wanted, set) and not is_used_outside(target, wanted, set))
    }
  }

  if refusal(target, wanted) is some(reason) { fail reason }
  new_rates = match wanted.change {
    :set_rates(changes) => rates.with_changes(target.rates, changes)
    :add_years(added) => rates.with_years(target.rates, added)
  }

  if new_rates == target.rates { return :unchanged }

  changing = sets_of(target.usage.filter(use => wanted.chosen.has(use.study)))
  kept = sets_of(target.usage.filter(use => not wanted.chosen.has(use.study)))
  if kept.is_empty() { return :in_place(new_rates) }

  :split(Split {
    rates: new_rates,
    relinked_sets: changing.difference(kept),
    copied_sets: changing.intersection(kept),
    moved_studies: wanted.chosen,
  })
}

fn sets_of(usage: [Use]) -> Set<SetId> {
  claim every set: SetId {
    result.has(set) == any use in usage { use.set == set }
  }

  Set.of(usage.map(use => use.set))
}

// Any plan that changes the rates of just the chosen studies has to copy every record that ours
// does. This judges the copies by their effect, and not by the rule that chose them.
pub proof fn no_plan_copies_less(target: SharedTable, wanted: Edit, other: Plan) {
  require not wanted.chosen.is_empty()
  require every use in target.usage {
    (rates_after(other, target, use) != target.rates) == wanted.chosen.has(use.study)
  }

  claim if (plan_edit(target, wanted) catch _ { Plan.unchanged }) is :split(ours) {
    other is :split(theirs) and theirs.copied_sets.has_all(ours.copied_sets)
  }

  // Some rates change and some don't, which only a split can do.
  if (plan_edit(target, wanted) catch _ { Plan.unchanged }) is :split(_) {
    prove wanted.chosen.has(wanted.chosen.keys()[0])
    prove any use in target.usage { wanted.chosen.has(use.study) }
    prove any use in target.usage { not wanted.chosen.has(use.study) }
    prove other is :split(_)
  }
}
