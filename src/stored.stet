// What the database holds about a table before and after an edit. A proof can't see what a SQL
// statement does, so edits.stet reads its rows back, and commits only if they pass `is_as_planned`.
// It's proved here that any rows which pass keep the rules.
import sql { Row }
import ./access { SetId, TableId }
import ./planner { Edit, Plan, SharedTable, Split, Use }

// A set that holds the table, whether or not a study uses it. Its other tables are only listed if
// the edit copies it, relinks it or makes it, so that a small edit needn't read them all.
pub data Holder { set: SetId, other_tables: List<TableId> }
pub Holder is Row

pub data Stored { shared: SharedTable, holders: List<Holder> }

pub data Saved {
  original: Stored,
  table_copy: Stored?,
  set_copies: Map<SetId, SetId>,  // From each set that was copied to its copy.
}

fn Saved.copy_or_same(self, set: SetId) -> SetId { @set_copies.get(set) else set }

// ## The rules, in terms of rows
// None of these looks at the plan.

spec fn edited_table(saved: Saved) -> Stored { saved.table_copy else saved.original }

// A study that's outside the edit, or signed off, keeps its links, its revision and its rates, and
// gains no link to the table.
spec fn spares_others(before: Stored, wanted: Edit, saved: Saved) -> Bool {
  (every use in before.shared.usage {
    if use.is_signed or not wanted.chosen.has(use.study) {
      saved.original.shared.usage.has(use) and saved.original.shared.rates == before.shared.rates
    }
  })
    and every use in saved.original.shared.usage {
      wanted.chosen.has(use.study) or before.shared.usage.has(use)
    }
}

// The chosen studies share one table, which has the change. Each reaches it through every set that
// led to the original, or that set's copy, and has a new revision.
spec fn reaches_chosen(before: Stored, wanted: Edit, saved: Saved) -> Bool {
  edited = edited_table(saved).shared
  planner.is_applied(before.shared.rates, wanted.change, edited.rates)
    and every use in before.shared.usage {
      if wanted.chosen.has(use.study) {
        any now in edited.usage {
          now.study == use.study
            and now.set == (saved.set_copies.get(use.set) else use.set)
            and now.revision == use.revision + 1
        }
      }
    }
}

// That includes every study that was named, and not just those that were found to use the table.
spec fn misses_nobody(wanted: Edit, saved: Saved) -> Bool {
  every study in wanted.chosen {
    any now in edited_table(saved).shared.usage { now.study == study }
  }
}

// No other study reaches the new rates, and no chosen study still reaches the old ones.
spec fn keeps_them_apart(wanted: Edit, saved: Saved) -> Bool {
  (every use in edited_table(saved).shared.usage {
    wanted.chosen.has(use.study) and not use.is_signed
  })
    and (saved.table_copy is none
      or every use in saved.original.shared.usage { not wanted.chosen.has(use.study) })
}

// A record is copied just when it must change, and a chosen study and another study both use it.
spec fn copies_least(before: Stored, wanted: Edit, saved: Saved) -> Bool {
  edited_table(saved).shared.rates != before.shared.rates
    and (saved.table_copy is not none)
      == (any use in before.shared.usage { not wanted.chosen.has(use.study) })
    and every set: SetId {
      saved.set_copies.has(set)
        == (planner.is_used_inside(before.shared, wanted, set)
          and planner.is_used_outside(before.shared, wanted, set))
    }
}

// A chosen study's set, or its copy, has the edited table beside the same others. A set that
// another study uses, or that none does, still holds the original.
spec fn keeps_sets_whole(before: Stored, wanted: Edit, saved: Saved) -> Bool {
  every holder in before.holders {
    is_inside = planner.is_used_inside(before.shared, wanted, holder.set)
    is_outside = planner.is_used_outside(before.shared, wanted, holder.set)
    moved = Holder { ..holder, set: saved.set_copies.get(holder.set) else holder.set }
    (not is_inside or edited_table(saved).holders.has(moved))
      and ((is_inside and not is_outside) or saved.original.holders.has(holder))
  }
}

pub spec fn keeps_rules(before: Stored, wanted: Edit, saved: Saved) -> Bool {
  spares_others(before, wanted, saved)
    and reaches_chosen(before, wanted, saved)
    and misses_nobody(wanted, saved)
    and keeps_them_apart(wanted, saved)
    and copies_least(before, wanted, saved)
    and keeps_sets_whole(before, wanted, saved)
}

// ## Comparing the rows with the plan

pub fn is_as_planned(before: Stored, plan: Plan, saved: Saved) -> Bool {
  match plan {
    :unchanged => false  // There was nothing to save.
    :in_place(new_rates) => {
      saved.table_copy is none
        and saved.set_copies.is_empty()
        and saved.original.shared.rates == new_rates
        and saved.original.shared.usage
          == before.shared.usage.map(use => Use { ..use, revision: use.revision + 1 })
        and saved.original.holders == before.holders
    }
    :split(split) => Set.of(saved.set_copies.keys()) == split.copied_sets
      and is_original_after(before, split, saved.original)
      and saved.table_copy is some(table_copy)
      and is_copy_after(before, split, saved, table_copy)
  }
}

fn is_moved(split: Split, use: Use) -> Bool {
  split.relinked_sets.has(use.set)
    or (split.copied_sets.has(use.set) and split.moved_studies.has(use.study))
}

fn is_original_after(before: Stored, split: Split, found: Stored) -> Bool {
  found.shared.rates == before.shared.rates
    and found.shared.usage == before.shared.usage.filter(use => not is_moved(split, use))
    and found.holders == before.holders.filter(holder => not split.relinked_sets.has(holder.set))
}

fn is_copy_after(before: Stored, split: Split, saved: Saved, found: Stored) -> Bool {
  var usage = before.shared.usage
    .filter(use => is_moved(split, use))
    .map(use => Use { ..use, set: saved.copy_or_same(use.set), revision: use.revision + 1 })
  var holders = before.holders
    .filter(holder => split.relinked_sets.has(holder.set) or split.copied_sets.has(holder.set))
    .map(holder => Holder { ..holder, set: saved.copy_or_same(holder.set) })

  // Rows are read in order of set, and each set's studies stay in the order that they had.
  usage.sort_by(use => use.set.value)
  holders.sort_by(holder => holder.set.value)
  found.shared.rates == split.rates and found.shared.usage == usage and found.holders == holders
}

// ## Rows that pass keep the rules

pub proof fn planned_rows_keep_rules(before: Stored, wanted: Edit, plan: Plan, saved: Saved) {
  require identical(plan, planner.plan_edit(before.shared, wanted) catch _ { Plan.unchanged })
  require is_as_planned(before, plan, saved)
  claim keeps_rules(before, wanted, saved)

  if plan is :split(split) {
    // The links that move to the copy are just the chosen studies'.
    prove every use in before.shared.usage { is_moved(split, use) == wanted.chosen.has(use.study) }
    prove every use in before.shared.usage { not (use.is_signed and wanted.chosen.has(use.study)) }
    prove every set: SetId { saved.set_copies.has(set) == split.copied_sets.has(set) }

    // The copy has the change, whichever kind that is.
    prove planner.is_applied(before.shared.rates, wanted.change, split.rates)
    prove reaches_chosen(before, wanted, saved)
    prove keeps_them_apart(wanted, saved)
    prove copies_least(before, wanted, saved)
    prove keeps_sets_whole(before, wanted, saved)
  } else {
    // An edit is only made in place if every study that uses the table is chosen.
    prove every use in before.shared.usage { wanted.chosen.has(use.study) and not use.is_signed }
    prove reaches_chosen(before, wanted, saved)
    prove keeps_them_apart(wanted, saved)
    prove copies_least(before, wanted, saved)
    prove keeps_sets_whole(before, wanted, saved)
  }

  prove spares_others(before, wanted, saved)
  prove planner.is_allowed(before.shared, wanted)
  chosen_are_all_reached(before, wanted, saved)
}

proof fn chosen_are_all_reached(before: Stored, wanted: Edit, saved: Saved) {
  require planner.is_allowed(before.shared, wanted) and reaches_chosen(before, wanted, saved)
  claim misses_nobody(wanted, saved)
}
