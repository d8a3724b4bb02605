import json
import server/scenarios
import ./helpers { rates_of, with_separate_studies }

fn parse(text: Str) -> Rates { json.decode<Rates>(text) }

test "a change replaces only the years that it names, in any order" {
  current = parse(`[{"year":1,"rate":0.1},{"year":2,"rate":0.2},{"year":3,"rate":0.3}]`)
  changes = parse(`[{"year":3,"rate":-0.5},{"year":1,"rate":0.100000001}]`)
  expect unknown_year(current, changes) is none
  expect with_changes(current, changes).map(entry => entry.rate) == [0.100000001, 0.2, -0.5]
}

test "a year that the table lacks is found" {
  changes = parse(`[{"year":1,"rate":0.1},{"year":7,"rate":0.2}]`)
  expect unknown_year(parse(`[{"year":1,"rate":0.1}]`), changes) == 7
}

test "rates are refused, and never rounded or dropped" {
  text = each(
    `[]`,
    `[{"year":1,"rate":0.1},{"year":2,"rate":0.1},{"year":1,"rate":0.2}]`,
    `[{"year":-1,"rate":0.1}]`,
    `[{"year":10000,"rate":0.1}]`,
    `[{"year":1,"rate":0.0000000001}]`,
    `[{"year":1,"rate":1000000}]`,
  )
  expect parse(text) fails json.Error { .. }
}

expect parse(`[{"year":1,"rate":1e-05}]`)[0].rate == 0.00001

test "added years fall before, between and after the table's own, in whatever order they come" {
  current = parse(`[{"year":1,"rate":0.1},{"year":3,"rate":0.3}]`)
  added = parse(`[{"year":9999,"rate":-1},{"year":0,"rate":0},{"year":2,"rate":0.1}]`)
  expect existing_year(current, added) is none
  expect with_years(current, added).map(entry => (entry.year, entry.rate))
    == [(0, 0), (1, 0.1), (2, 0.1), (3, 0.3), (9999, -1)]
}

test "a year that the table already has is found, whatever its rate" {
  added = parse(`[{"year":4,"rate":0.1},{"year":3,"rate":0.2}]`)
  expect existing_year([YearRate { year: 3, rate: each(0.2, 0.5) }], added) == 3
}

// ## How a number is written

// Returns the rate that the JSON is read as, or why it's refused.
fn reading_of<T: Json + Owned>(number: Str) -> Text {
  json.encode(json.decode<T>(number) catch e { return "{e}" })
}

// The JSON library reads this by itself, and is right about any number that has no exponent.
type UsualRate = Decimal(9) where -1_000_000 < it < 1_000_000

type Shift = Int where -30 <= it <= 30

test "a number is read or refused alike, with an exponent or without" (
  is_negative: Bool,
  digits: u32,
  fraction: u16?,
  shift: Shift,
) {
  (sign, after) = (if is_negative { "-" } else { "" }, fraction.map(n => "{n}") else "")
  zeros = "0".repeat(40)
  padded = "{zeros}{digits}{after}{zeros}"
  point = padded.size - 40 - after.size + shift
  whole = padded[..point].bytes.find_where(digit => digit != '0') else point - 1
  plain = "{sign}{padded[whole..point]}.{padded[point..]}"

  mantissa = if after.is_empty() { "{sign}{digits}" } else { "{sign}{digits}.{after}" }
  exponent = if shift < 0 { "-{(-shift).zero_pad(2)}" } else { "+{shift}" }
  for written in [plain, "{mantissa}e{shift}", "{mantissa}E{exponent}"] {
    expect reading_of<Rate>(written) == reading_of<UsualRate>(plain)
  }
}

test "a vast exponent is refused for the right reason, and other values as usual" {
  vast = "9".repeat(30)
  expect reading_of<Rate>("1e-{vast}") == "must have at most 9 digits after the point"
  for other in ["1e{vast}", "0e-{vast}", "null", "true", "[]", `"0.5"`, `"1e-10"`, `"text"`] {
    expect reading_of<Rate>(other) == reading_of<UsualRate>(other)
  }
}

test "a small rate with too many digits is told so, wherever it's sent" with scenarios {
  with_separate_studies(1, (ann, _) => {
    basis = `{"studies":[1],"changes":[{"table":1,"rates":[{"year":1,"rate":N}]}]}`
    factor = `{"studies":[1],"changes":[{"table":1,"multiply_by":N}]}`
    requests = [
      ("/tables", `{"name":"lapse","rates":[{"year":1,"rate":N}]}`, "rates[0].rate"),
      ("/tables/1/edits", `{"studies":[1],"rates":[{"year":1,"rate":N}]}`, "rates[0].rate"),
      ("/tables/1/years", `{"rates":[{"year":3,"rate":N}]}`, "rates[0].rate"),
      ("/basis-changes", basis, "changes[0].rates[0].rate"),
      ("/basis-changes", factor, "changes[0].multiply_by"),
      ("/basis-changes/preview", factor, "changes[0].multiply_by"),
    ]
    for (path, body, field) in requests {
      for number in ["0.000012345678912", "1.2345678912e-05", "1.5E-9", "1E-10"] {
        reply = ann.post(path, body.replace("N", number))
        expect reply.status() == 400 and reply.text_at("field") == field
        expect reply.text_at("error") == "{field}: must have at most 9 digits after the point"
      }

      expect ann.post(path, body.replace("N", "1E6")).text_at("error")
        == "{field}: must be more than -1000000 and less than 1000000"
    }

    small = `{"studies":[1],"rates":[{"year":1,"rate":1.2345e-05},{"year":2,"rate":1.000E-9}]}`
    expect ann.post("/tables/1/edits", small).status() == 200
    expect rates_of(ann, 1) == "lapse 0.000012345 0.000000001"
  })
}
