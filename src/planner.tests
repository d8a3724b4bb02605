import ./helpers { flat, in_year }
import ./rates { Rate }

fn studies(ids: [Int]) -> Set<StudyId> { Set.of(ids.map(id => StudyId(id))) }

fn sets(ids: [Int]) -> Set<SetId> { Set.of(ids.map(id => SetId(id))) }

// A table whose one rate is 0.1, in year 1. Each link is a study and a set.
fn shared_by(links: [(Int, Int)], signed: Int?) -> SharedTable {
  usage = links.map(((study, set)) => {
    Use { study: StudyId(study), set: SetId(set), revision: 1, is_signed: signed == study }
  })

  SharedTable { rates: in_year(1, 0.1), usage }
}

fn plan_for(
  links: [(Int, Int)],
  chosen: [Int],
  signed: Int? = none,
  year: Year = 1,
  rate: Rate = 0.5,
) -> Plan {
  plan_edit(shared_by(links, signed), Edit {
    chosen: studies(chosen),
    change: :set_rates(in_year(year, rate)),
  })
}

test "a table that only the chosen studies use is edited in place" {
  expect plan_for([(1, 10), (2, 10), (2, 20)], [1, 2]) == :in_place(in_year(1, 0.5))
}

test "only a set that's used both inside and outside the edit is copied" {
  expect plan_for([(1, 10), (1, 20), (2, 20), (3, 20), (3, 30)], [2, 1]) == :split(Split {
    rates: in_year(1, 0.5),
    relinked_sets: sets([10]),
    copied_sets: sets([20]),
    moved_studies: studies([1, 2]),
  })
}

test "setting a rate to what it already is copies nothing" {
  expect plan_for([(1, 10), (2, 10)], [1], rate: 0.1) == :unchanged
}

test "a refusal names its cause" {
  links = [(1, 10), (2, 10)]
  expect plan_for(links, [1, 2], signed: 2) fails e and e == :signed_off(StudyId(2))
  expect plan_for(links, [1, 3]) fails e and e == :table_not_used(StudyId(3))
  expect plan_for([], [1]) fails e and e == :table_not_used(StudyId(1))
  expect plan_for(links, [1], year: 2) fails :unknown_year(2)
}

// ## Adding years

fn plan_years(links: [(Int, Int)], added: Rates, signed: Int? = none) -> Plan {
  target = shared_by(links, signed)
  plan_edit(target, Edit { chosen: Audience.drafts.studies(target), change: :add_years(added) })
}

test "a table gains years in place if just drafts use it, or no study does" {
  expect plan_years([(1, 10), (2, 10), (2, 20)], flat(2, 1000, 0.1))
    == :in_place(flat(1, 1000, 0.1))
  expect plan_years([], flat(0, 0, 0.1)) == :in_place(flat(0, 1, 0.1))
}

test "drafts gain years in a copy if a signed-off study uses the table too" {
  expect plan_years([(1, 10), (2, 20), (3, 20), (3, 30)], flat(2, 3, 0.1), signed: 3)
    == :split(Split {
      rates: flat(1, 3, 0.1),
      relinked_sets: sets([10]),
      copied_sets: sets([20]),
      moved_studies: studies([1, 2]),
    })
}

test "a fault in the years is given ahead of there being no draft to gain them" {
  links = [(1, 10), (1, 20)]
  expect plan_years(links, flat(0, 2, 0.1), signed: 1) fails :year_exists(1)
  expect plan_years(links, flat(2, 1001, 0.1), signed: 1) fails :too_many_rates
  expect plan_years(links, flat(2, 2, 0.1), signed: 1) fails :no_drafts
}
