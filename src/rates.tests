import json

fn parse(text: Str) -> Rates { json.decode<Rates>(text) }

test "a change replaces only the years that it names, in any order" {
  current = parse(`[{"year":1,"rate":0.1},{"year":2,"rate":0.2},{"year":3,"rate":0.3}]`)
  changes = parse(`[{"year":3,"rate":-0.5},{"year":1,"rate":0.100000001}]`)
  expect unknown_year(current, changes) is none
  expect with_changes(current, changes).map(entry => entry.rate) == [0.100000001, 0.2, -0.5]
}

test "a year that the table lacks is found" {
  changes = parse(`[{"year":1,"rate":0.1},{"year":7,"rate":0.2}]`)
  expect unknown_year(parse(`[{"year":1,"rate":0.1}]`), changes) == 7
}

test "rates are refused, and never rounded or dropped" {
  text = each(
    `[]`,
    `[{"year":1,"rate":0.1},{"year":2,"rate":0.1},{"year":1,"rate":0.2}]`,
    `[{"year":-1,"rate":0.1}]`,
    `[{"year":10000,"rate":0.1}]`,
    `[{"year":1,"rate":0.0000000001}]`,
    `[{"year":1,"rate":1000000}]`,
  )
  expect parse(text) fails json.Error { .. }
}

expect parse(`[{"year":1,"rate":1e-05}]`)[0].rate == 0.00001

test "added years fall before, between and after the table's own, in whatever order they come" {
  current = parse(`[{"year":1,"rate":0.1},{"year":3,"rate":0.3}]`)
  added = parse(`[{"year":9999,"rate":-1},{"year":0,"rate":0},{"year":2,"rate":0.1}]`)
  expect existing_year(current, added) is none
  expect with_years(current, added).map(entry => (entry.year, entry.rate))
    == [(0, 0), (1, 0.1), (2, 0.1), (3, 0.3), (9999, -1)]
}

test "a year that the table already has is found, whatever its rate" {
  added = parse(`[{"year":4,"rate":0.1},{"year":3,"rate":0.2}]`)
  expect existing_year([YearRate { year: 3, rate: each(0.2, 0.5) }], added) == 3
}
