// What one change in a basis change does to the rates of a table that it reaches.
import ./rates { Rate, Rates, Year, YearRate }

pub type Years = Set<Year> where not it.is_empty(), "must name a year"

// With no years, every rate is multiplied.
pub type Adjustment = set(Rates) | multiply(factor: Rate, years: Years?)

pub type Misfit = unknown_year(Year) | out_of_range(Year)

// ## What an adjustment means

// The exact product in billionths, with halves rounded away from zero.
spec fn rounded_product(rate: Rate, factor: Rate) -> Int {
  exact = rate.units * factor.units
  (exact + if exact < 0 { -500_000_000 } else { 500_000_000 }) / 1_000_000_000
}

spec fn is_in_range(billionths: Int) -> Bool {
  -1_000_000_000_000_000 < billionths < 1_000_000_000_000_000
}

spec fn is_multiplied(year: Year, years: Years?) -> Bool {
  years is none or (years is some(listed) and listed.has(year))
}

pub spec fn is_adjusted(before: Rates, adjustment: Adjustment, after: Rates) -> Bool {
  match adjustment {
    :set(changes) => rates.is_changed(before, changes, after)
    :multiply(factor, years) => after.size == before.size and every i in 0..before.size {
      after[i].year == before[i].year
        and if is_multiplied(before[i].year, years) {
          after[i].rate.units == rounded_product(before[i].rate, factor)
        } else {
          after[i] == before[i]
        }
    }
  }
}

pub spec fn is_true_of(misfit: Misfit, current: Rates, adjustment: Adjustment) -> Bool {
  match misfit {
    :unknown_year(year) => not rates.has_year(current, year) and match adjustment {
      :set(changes) => rates.has_year(changes, year)
      :multiply(_, years) => years is some(listed) and listed.has(year)
    }
    :out_of_range(year) => adjustment is :multiply(factor, years)
      and is_multiplied(year, years)
      and any entry in current {
        entry.year == year and not is_in_range(rounded_product(entry.rate, factor))
      }
  }
}

// ## Making one

fn product(rate: Rate, factor: Rate) -> Rate? {
  claim (result is not none) == is_in_range(rounded_product(rate, factor))
  claim if result is some(found) { found.units == rounded_product(rate, factor) }

  Rate.of(try rate.mul(factor, :half_up))
}

fn multiplied(current: Rates, factor: Rate, years: Years?) -> Rates {
  claim if succeeds { is_adjusted(current, :multiply(factor, years), result) }
  claim if fails misfit { is_true_of(misfit, current, :multiply(factor, years)) }

  if years is some(listed) {
    for year in listed {
      if not current.any(entry => entry.year == year) { fail Misfit.unknown_year(year) }
    }
  }

  current.map(entry => {
    if years is some(listed) and not listed.has(entry.year) { return entry }
    rate = product(entry.rate, factor) else fail Misfit.out_of_range(entry.year)
    YearRate { year: entry.year, rate }
  })
}

pub fn adjust(current: Rates, adjustment: Adjustment) -> Rates {
  claim if succeeds { is_adjusted(current, adjustment, result) }
  claim if succeeds {
    every misfit: Misfit { not is_true_of(misfit, current, adjustment) }
  }

  claim if fails misfit { is_true_of(misfit, current, adjustment) }

  match adjustment {
    :set(changes) => {
      if rates.unknown_year(current, changes) is some(year) { fail Misfit.unknown_year(year) }
      rates.with_changes(current, changes)
    }
    :multiply(factor, years) => multiplied(current, factor, years)
  }
}
