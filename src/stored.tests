import ./access { StudyId }
import ./helpers { in_year }
import ./rates { Rate }

// Each link is a study, its set and its revision. Every set also holds table 9.
fn stored(rate: Rate, links: [(Int, Int, Int)], sets: [Int]) -> Stored {
  usage = links.map(((study, set, revision)) => {
    Use { study: StudyId(study), set: SetId(set), revision, is_signed: false }
  })

  Stored {
    shared: SharedTable { rates: in_year(1, rate), usage },
    holders: sets.map(set => Holder { set: SetId(set), other_tables: [TableId(9)] }),
  }
}

fn plan_from(before: Stored, chosen: [Int]) -> Plan {
  change = planner.Change.set_rates(in_year(1, 0.5))
  planner.plan_edit(before.shared, Edit { chosen: Set.of(chosen.map(id => StudyId(id))), change })
}

test "an edit in place passes only with its new rates and revisions" {
  before = stored(0.1, [(1, 10, 1), (2, 10, 4)], [10, 20])
  plan = plan_from(before, [1, 2])
  for (rate, revision, passes) in [
    (Rate(0.5), 5, true),
    (Rate(0.1), 5, false),
    (Rate(0.5), 4, false),
  ] {
    original = stored(rate, [(1, 10, 2), (2, 10, revision)], [10, 20])
    saved = Saved { original, table_copy: none, set_copies: Map() }
    expect is_as_planned(before, plan, saved) == passes
  }
}

test "a split passes when a shared set is copied, an own set relinked and an unused set left" {
  before = stored(0.1, [(1, 10, 1), (2, 10, 1), (1, 20, 1)], [10, 20, 30])
  plan = plan_from(before, [1])
  saved = Saved {
    original: stored(0.1, [(2, 10, 1)], [10, 30]),
    table_copy: stored(0.5, [(1, 20, 2), (1, 40, 2)], [20, 40]),
    set_copies: Map.of_pairs([(SetId(10), SetId(40))]),
  }

  expect is_as_planned(before, plan, saved)
  expect not is_as_planned(before, plan, Saved { ..saved, original: before })
  expect not is_as_planned(before, plan, Saved { ..saved, table_copy: none })
  expect not is_as_planned(before, plan, Saved { ..saved, set_copies: Map() })
}
