import ./access { SetId }
import ./excerpts { Study, Table }
import ./helpers { in_year }
import ./rates { Rate }
import ./set_links { Links }

// Study n uses just table n, whose one rate is n.
fn separate_studies(count: Int) -> Excerpt {
  ids = List.filled_by(count, i => i + 1)
  Excerpt {
    tables: Map.of(ids, n => (TableId(n), Table { name: "lapse", rates: in_year(1, Rate(n)) })),
    sets: ids.map(n => Links { id: SetId(n), tables: [TableId(n)], studies: [StudyId(n)] }),
    studies: Map.of(ids, n => (StudyId(n), Study { revision: 1, is_signed: false })),
  }
}

fn multiply(factor: Rate, named: Int, copies: [Int] = []) -> Change {
  Change {
    named: TableId(named),
    copies: Set.of(copies.map(id => TableId(id))),
    adjustment: :multiply(factor, none),
  }
}

fn request(chosen: [Int], changes: [Change]) -> Request {
  Request { chosen: Set.of(chosen.map(id => StudyId(id))), changes: copy changes }
}

test "a change reaches just the tables and copies that a chosen study uses" {
  wanted = request([4, 2], [multiply(0.5, 4), multiply(3, 1, copies: [2, 3])])
  expect resolve(separate_studies(4), wanted).map((id, after) => (id.value, after[0].rate))
    == [(2, 6), (4, 2)]
}

test "a basis change's refusal names its cause" {
  var found = separate_studies(3)
  found.studies[StudyId(3)] = Study { revision: 1, is_signed: true }
  for (wanted, reason) in [
    (request([1, 3], [multiply(1, 1, copies: [3])]), Refusal.signed_off(StudyId(3))),
    (request([1], [multiply(2, 9)]), Refusal.unknown_table(TableId(9))),
    (request([1], [multiply(2, 1), multiply(2, 2)]), Refusal.reaches_nothing(TableId(2))),
    (request([1, 2], [multiply(2, 1)]), Refusal.left_out(StudyId(2))),
    (request([1, 9], [multiply(2, 1)]), Refusal.left_out(StudyId(9))),
    (
      request([2], [multiply(2, 1, copies: [2]), multiply(1, 2)]),
      Refusal.reached_twice(TableId(2)),
    ),
    (request([2], [multiply(500_000, 2)]), Refusal.misfit(TableId(2), :out_of_range(1))),
  ] {
    expect resolve(found, wanted) fails e and e == reason
  }
}

test "200 tables may be reached, and no more" {
  (found, ids) = (separate_studies(201), List.filled_by(201, i => i + 1))
  changes = [multiply(2, 1, copies: ids[1..])]
  expect resolve(found, request(ids[1..], changes)).size == 200
  expect resolve(found, request(ids, changes)) fails :too_many_tables
}
