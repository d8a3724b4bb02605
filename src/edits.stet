// The route that changes a table's rates for chosen studies. It finds who uses the table, has
// planner.stet decide what to copy, saving.stet write that, and stored.stet check the rows that
// were saved, all in one transaction. added_years.stet takes the same steps.
import error
import json { Json }
import sql { Row }
import server/db { Db, Tx }
import server/http
import server/verbs { Verbs }
import ./access { Analyst, SetId, StudyId, TableId, User }
import ./inputs { Chosen }
import ./limits
import ./planner { Audience, Change, Edit, Outcome, Refusal, SharedTable, Split, Use }
import ./rate_tables { RateTable }
import ./rates { Rates }
import ./saving { SetCopy }
import ./set_links
import ./stored { Holder, Saved, Stored }

pub fn add_routes(edit router: http.Router<User>) {
  router.with(limits.for_edits, group => group.change("POST /tables/:id/edits", edit_table))
}

data NewEdit is Json { studies: Chosen, rates: Rates }

pub data Edited is Json {
  outcome: Outcome,
  table: TableId,  // The one that the chosen studies now share.
  copied_sets: List<SetCopy> = [],
  relinked_sets: List<SetId> = [],
}

fn edit_table(analyst: Analyst, edit tx: Tx, id: TableId, new: NewEdit) -> Edited {
  claim never uses Db.write except [make_edit]
  claim make_edit.calls.size == 1
  claim if succeeds {
    any make_edit(_, _, target, audience, change) returned edited {
      target == id
        and identical(audience, :named(new.studies))
        and change == :set_rates(new.rates)
        and result == edited
    }
  }

  make_edit(analyst, edit tx, id, :named(new.studies), :set_rates(new.rates))
}

pub fn make_edit(
  analyst: Analyst,
  edit tx: Tx,
  id: TableId,
  audience: Audience,
  change: Change,
) -> Edited {
  // An edit only succeeds if the rows that it read back keep the rules, for what was asked.
  claim if succeeds and result.outcome is not :unchanged {
    any load(_, loaded) returned shared {
      any stored.is_as_planned(before, _, saved) returned true {
        loaded == id
          and before.shared == shared
          and (last read_back returned found and identical(found, saved))
          and stored.keeps_rules(before, Edit { chosen: audience.studies(shared), change }, saved)
      }
    }
  }

  // It read back the same table, and compared the other tables of each set that it had to change.
  claim if succeeds and result.outcome is not :unchanged {
    any stored.is_as_planned(before, plan, _) returned true {
      any load_holders(_, held, listed) returned holders {
        held == id
          and before.holders == holders
          and read_back(_, id, listed, _) called
          and every use in before.shared.usage {
            if plan is :split(_) and audience.studies(before.shared).has(use.study) {
              listed.has(use.set)
            }
          }
      }
    }
  }

  // Nothing is written after that.
  claim before Db.write { not read_back called }

  // It never succeeds for a signed-off study or one that lacks the table, even to change nothing.
  claim if succeeds {
    any load(_, loaded) returned shared {
      loaded == id and planner.is_allowed(shared, Edit { chosen: audience.studies(shared), change })
    }
  }

  // It only says that nothing changed if the table already has those rates.
  claim if succeeds and result.outcome is :unchanged {
    Db.write never called and any load(_, loaded) returned shared {
      loaded == id
        and change is :set_rates(sent)
        and every entry in sent { shared.rates.has(entry) }
    }
  }

  target = load(edit tx, id)
  wanted = Edit { chosen: audience.studies(target), change }
  plan = planner.plan_edit(target, wanted) catch refusal { fail explain(refusal) }
  touched = plan.touched_sets()
  prove every use in target.usage {
    if plan is :split(_) and wanted.chosen.has(use.study) { touched.has(use.set) }
  }

  before = Stored { shared: target, holders: load_holders(edit tx, id, touched) }
  edited = match plan {
    :unchanged => return Edited { outcome: :unchanged, table: id }
    :in_place(new_rates) => save_in_place(analyst, edit tx, id, new_rates)
    :split(split) => save_split(analyst, edit tx, id, split)
  }

  saving.raise_revisions(analyst, edit tx, wanted.chosen)

  saved = read_back(edit tx, id, touched, edited)
  if not stored.is_as_planned(before, plan, saved) {
    fail error.other("the rows that an edit saved aren't the ones that it planned")
  }

  proof stored.planned_rows_keep_rules(before, wanted, plan, saved)
  edited
}

data SetUsers is Row { set: SetId, studies: List<StudyId> }
data StudyState is Row { id: StudyId, revision: Int, is_signed: Bool }

// Lists the uses in order of set, and then of study. Reading a row for each link would take about
// twice as long on a widely shared table.
fn load(edit tx: Tx, id: TableId) -> SharedTable {
  found = error.found(tx.find<RateTable>(access.rate_tables(), id))
  sets = tx.all<SetUsers>("""
    select id as set, studies from {set_links.linked_sets()} linked
    where id in (select set_id from {access.set_tables()} where table_id = {id})
    order by id
    """)

  var ids = Set<StudyId>()
  for users in sets { ids.extend(users.studies) }
  states = tx.all<StudyState>("""
    select id, revision, signed_at is not null as is_signed from {access.studies()}
    where id = any({ids})
    """)
  state_of = Map.of(states, state => (state.id, state))

  usage = sets.flat_map(users => users.studies.map(study => {
    state = state_of.get(study) else panic("a foreign key keeps each link's study")
    Use { study, set: users.set, revision: state.revision, is_signed: state.is_signed }
  }))

  SharedTable { rates: found.rates.value, usage }
}

fn load_holders(edit tx: Tx, id: TableId, touched: [SetId]) -> List<Holder> {
  tx.all<Holder>("""
    select holder.set_id as set,
      array(select other.table_id from {access.set_tables()} other
            where holder.set_id = any({touched})
              and other.set_id = holder.set_id and other.table_id <> {id}
            order by other.table_id) as other_tables
    from {access.set_tables()} holder
    where holder.table_id = {id}
    order by holder.set_id
    """)
}

fn load_stored(edit tx: Tx, id: TableId, touched: [SetId]) -> Stored {
  Stored { shared: load(edit tx, id), holders: load_holders(edit tx, id, touched) }
}

fn read_back(edit tx: Tx, id: TableId, touched: [SetId], edited: Edited) -> Saved {
  sets = touched + edited.copied_sets.map(set => set.id)
  Saved {
    original: load_stored(edit tx, id, sets),
    table_copy: if edited.table == id { none } else { load_stored(edit tx, edited.table, sets) },
    set_copies: Map.of(edited.copied_sets, set => (set.copied_from, set.id)),
  }
}

fn explain(refusal: Refusal) -> error.Error {
  match refusal {
    :unknown_year(year) => error.new(422, "the table has no year {year}", code: "unknown_year")
    :year_exists(year) => error.new(422, "the table already has year {year}", code: "year_exists")
    :too_many_rates =>
      error.new(422, "the table would have over {rates.max_rates} rates", code: "too_many_rates")
    :no_drafts =>
      error.conflict("every study that uses this table is signed off", code: "signed_off")
    :signed_off(study) => error.conflict("study {study.value} is signed off", code: "signed_off")
    :table_not_used(study) =>
      error.conflict("study {study.value} doesn't use this table", code: "table_not_used")
  }
}

fn save_in_place(analyst: Analyst, edit tx: Tx, id: TableId, new_rates: Rates) -> Edited {
  saving.overwrite_table(analyst, edit tx, id, new_rates)
  Edited { outcome: :edited_in_place, table: id }
}

fn save_split(analyst: Analyst, edit tx: Tx, original: TableId, split: Split) -> Edited {
  table_copy = saving.copy_table(analyst, edit tx, original, split.rates)
  relinked_sets = split.relinked_sets.keys()
  copied_sets = saving.link_to_copies(
    analyst,
    edit tx,
    chosen: split.moved_studies,
    table_copies: Map.of_pairs([(original, table_copy)]),
    copied_sets: split.copied_sets,
    relinked_sets: relinked_sets,
  )
  Edited { outcome: :copied, table: table_copy, copied_sets, relinked_sets }
}
