// The years count from 1.
fn table_of(numbers: [Rate]) -> Rates {
  List.filled_by(numbers.size, i => YearRate { year: i + 1, rate: numbers[i] })
}

fn in_years(years: [Year]) -> Years { Set.of(years) }

test "a product is rounded to nine places, with halves away from zero" {
  current = table_of([0.000000005, -0.000000005, 0.123456789, 0])
  expect adjust(current, :multiply(0.5, none))
    == table_of([0.000000003, -0.000000003, 0.061728395, 0])
  expect product(0.000000001, 0.499999999) == 0 and product(0.000000001, -0.5) == -0.000000001
}

test "it's the rounded product that has to be within a rate's limits" {
  expect product(999_999.999999999, -1) == -999_999.999999999
  expect product(999_999.999, 1.000000001) is none  // That's 999,999.999999999999 exactly.
  expect product(each(Rate(50), Rate(-50)), 20_000) is none
  expect product(999_999.999999999, 999_999.999999999) is none
}

test "only the years that are listed are multiplied, and each has to be in the table" {
  current = table_of([0.1, 999_999, 0.3])
  expect adjust(current, :multiply(2, in_years([3, 1]))) == table_of([0.2, 999_999, 0.6])
  expect adjust(current, :multiply(2, none)) fails :out_of_range(2)
  expect adjust(current, :multiply(2, in_years([1, 4]))) fails :unknown_year(4)
}

test "rates are set as in an edit" {
  expect adjust(table_of([0.1, 0.2]), :set(table_of([0.5]))) == table_of([0.5, 0.2])
  expect adjust(table_of([0.1]), :set(table_of([0.5, 0.5]))) fails :unknown_year(2)
}
