import ./rates { Rate, YearRate }

fn in_year(year: Year, rate: Rate) -> Rates { [YearRate { year, rate }] }

fn studies(ids: [Int]) -> Set<StudyId> { Set.of(ids.map(id => StudyId(id))) }

fn sets(ids: [Int]) -> Set<SetId> { Set.of(ids.map(id => SetId(id))) }

// Plans a change to a table whose one rate is 0.1, in year 1. Each link is a study and a set.
fn plan_for(
  links: [(Int, Int)],
  chosen: [Int],
  signed: Int? = none,
  year: Year = 1,
  rate: Rate = 0.5,
) -> Plan {
  usage = links.map(((study, set)) => {
    Use { study: StudyId(study), set: SetId(set), revision: 1, is_signed: signed == study }
  })

  plan_edit(
    SharedTable { rates: in_year(1, 0.1), usage },
    Edit { chosen: studies(chosen), changes: in_year(year, rate) },
  )
}

test "a table that only the chosen studies use is edited in place" {
  expect plan_for([(1, 10), (2, 10), (2, 20)], [1, 2]) == :in_place(in_year(1, 0.5))
}

test "only a set that's used both inside and outside the edit is copied" {
  expect plan_for([(1, 10), (1, 20), (2, 20), (3, 20), (3, 30)], [2, 1]) == :split(Split {
    rates: in_year(1, 0.5),
    relinked_sets: sets([10]),
    copied_sets: sets([20]),
    moved_studies: studies([1, 2]),
  })
}

test "setting a rate to what it already is copies nothing" {
  expect plan_for([(1, 10), (2, 10)], [1], rate: 0.1) == :unchanged
}

test "a refusal names its cause" {
  links = [(1, 10), (2, 10)]
  expect plan_for(links, [1, 2], signed: 2) fails e and e == :signed_off(StudyId(2))
  expect plan_for(links, [1, 3]) fails e and e == :table_not_used(StudyId(3))
  expect plan_for([], [1]) fails e and e == :table_not_used(StudyId(1))
  expect plan_for(links, [1], year: 2) fails :unknown_year(2)
}
