// The contents of a rate table, and what a change does to them.
import format
import json { Json }
import server/row_ids

// A policy year, an age or a calendar year, as the table's author chooses.
pub type Year = Int where 0 <= it <= 9999

pub type NinePlaces = Decimal(9)

// The JSON library says that a number such as 1.5e-9 is out of range. This reads the same numbers
// as it does, and only corrects that reason.
pub NinePlaces is Json {
  fn put_to(self, edit out: json.Out, _: format.Levels) { out.put_units(@units, 9) }

  fn get_from<I: format.Reader of json.In>(edit input: I, _: format.Levels) -> NinePlaces? {
    if input.units(9) is some(units) { return NinePlaces.units(units) }
    if input.own(reader => refused_number(reader)) is some(number) and has_extra_places(number) {
      input.is_unlike("must have at most 9 digits after the point")
    }

    none
  }
}

// This reads from a copy, so that the reader keeps its own reason.
fn refused_number(reader: json.In) -> json.Number? {
  var ahead = copy reader
  json.get<json.Number>(edit ahead)
}

// Whether the number would need over nine digits after the point, if it were written out with no
// exponent or trailing zeros. This goes by its text, since no Decimal could hold it.
fn has_extra_places(number: json.Number) -> Bool {
  written = number.source.lower_ascii()
  (mantissa, exponent) = written.cut('e')
  (whole, fraction) = mantissa.cut('.')
  digits = "{whole}{fraction else ""}"
  last = digits.bytes.find_last_where(digit => digit is '1'..='9') else return false

  // How far the last digit that isn't 0 is past the point, which is 2 for 1.250 and -2 for 1200. A
  // minus sign is counted in both `last` and `whole`, so it cancels out.
  places = last + 1 - whole.size
  power = exponent else return places > 9

  // The exponent moves the point, so this is `places - power > 9`, in a form that can't overflow.
  // If it's too long for an Int, its sign decides.
  (power.to_int() else return power.starts_with("-")) < places - 9
}

// At most 15 digits, so that a client which reads JSON numbers as floats doesn't round one.
pub type Rate = NinePlaces where -1_000_000 < it < 1_000_000

pub data YearRate { year: Year, rate: Rate }
pub YearRate is Json
pub YearRate is row_ids.Searchable { skip rate }  // It's a number, though its reader is our own.

pub type Rates = List<YearRate>
  where 1 <= it.size <= 1000 and has_distinct_years(it),
    "must have 1 to 1000 rates, each for a different year"

// This runs for every table that's read. Those are in order of year, and so need no search.
fn has_distinct_years(rates: [YearRate]) -> Bool {
  claim result == every i in 0..rates.size { not has_year(rates[..i], rates[i].year) }

  var latest = -1
  for at, entry in rates {
    if entry.year > latest {
      latest = entry.year
    } else if rates[..at].any(earlier => earlier.year == entry.year) {
      return false
    }
  }

  true
}

pub spec fn has_year(rates: [YearRate], year: Year) -> Bool {
  any entry in rates { entry.year == year }
}

// Returns a year that `changes` has and the table doesn't.
pub fn unknown_year(current: Rates, changes: Rates) -> Year? {
  (try changes.first_where(change => not current.any(entry => entry.year == change.year))).year
}

// `after` has every change, the same years as `before`, and no other difference.
pub spec fn is_changed(before: [YearRate], changes: [YearRate], after: [YearRate]) -> Bool {
  after.size == before.size
    and (every change in changes { after.has(change) })
    and every i in 0..before.size {
      after[i].year == before[i].year and (after[i] == before[i] or changes.has(after[i]))
    }
}

pub fn with_changes(current: Rates, changes: Rates) -> Rates {
  proved require unknown_year(current, changes) is none
  claim is_changed(current, changes, result)
  claim (result == current) == changes.all(change => current.has(change))

  current.map(entry => changes.first_where(change => change.year == entry.year) else entry)
}

// ## Adding years

// The most that `Rates` can hold.
pub const max_rates = 1000

// Returns a year that both `added` and the table have.
pub fn existing_year(current: Rates, added: Rates) -> Year? {
  (try added.first_where(new => current.any(entry => entry.year == new.year))).year
}

// `after` has every rate that was there, every one that's added and no other, in order of year.
pub spec fn is_extended(before: [YearRate], added: [YearRate], after: [YearRate]) -> Bool {
  (every entry in before { after.has(entry) })
    and (every entry in added { after.has(entry) })
    and (every entry in after { before.has(entry) or added.has(entry) })
    and every i in 1..after.size { after[i - 1].year < after[i].year }
}

pub fn with_years(current: Rates, added: Rates) -> Rates {
  proved require existing_year(current, added) is none and current.size + added.size <= max_rates
  claim is_extended(current, added, result) and result.size == current.size + added.size

  (current + added).sorted_by(entry => entry.year)
}
