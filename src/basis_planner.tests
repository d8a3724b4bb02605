import ./excerpts { Table }
import ./helpers { in_year }

fn links(id: Int, tables: [Int], studies: [Int]) -> Links {
  Links {
    id: SetId(id),
    tables: tables.map(n => TableId(n)),
    studies: studies.map(n => StudyId(n)),
  }
}

// Studies 1 and 2 are chosen. Tables 1 to 3 get a new rate, and table 4 gets the one that it has.
fn plan_with_sets(sets: [Links]) -> Plan {
  ids = [1, 2, 3, 4].map(n => TableId(n))
  found = Excerpt {
    tables: Map.of(ids, id => (id, Table { name: "lapse", rates: in_year(1, 0.1) })),
    sets: copy sets,
    studies: Map(),
  }

  new_rates = Map.of(ids, id => (id, in_year(1, if id.value == 4 { 0.1 } else { 0.5 })))
  plan_basis(found, Set.of([StudyId(2), StudyId(1)]), new_rates)
}

test "each table has its own outcome, and a set changes only for a table that's copied" {
  sets = [
    links(10, [1, 2], [3, 2, 1]),
    links(20, [1, 3], [1]),
    links(30, [3], [2]),
    links(40, [4], [1, 3]),
    links(50, [1, 3], []),
    links(60, [2], [3]),
  ]
  plan = plan_with_sets(sets)
  expect plan.tables.map((_, planned) => "{planned.outcome} {planned.studies.map(id => id.value)}")
    == ["copied [1, 2]", "copied [1, 2]", "edited_in_place [1, 2]", "unchanged [1]"]
  expect sets.map(set => plan.fate(set)) == [:copied, :relinked, :kept, :kept, :kept, :kept]
}

test "only a chosen study whose rates change gets a new revision" {
  plan = plan_with_sets([links(10, [1, 2, 3], [1, 3]), links(20, [4], [2])])
  expect plan.revised == Set.of([StudyId(1)])
}
