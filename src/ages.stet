// Exact ages, and the organizer's rounding of their average. It's all in whole numbers, so an
// average that lands exactly on the edge of a division is never nudged across it.
import time { Date }

// An age is counted in ticks. A day is a whole number of them in both common and leap years.
pub const ticks_per_year = 365 * 366

// What is averaged: ages to the day, or each dancer's age at their last birthday.
pub type Basis = exact | whole_years

// How the average becomes a whole number of years.
pub type Rounding = down | half_up | up

// How an organizer works out a routine's age. Ages are taken on the date `on`.
pub data AgeRule { on: Date, rounding: Rounding, basis: Basis = :exact }

// Someone born on February 29 has their birthday on March 1 in a common year.
fn birthday_in(year: time.Year, born: Date) -> Date {
  Date.of(year, born.month, born.day) else Date { year, month: 3, day: 1 }
}

// Returns a dancer's age in ticks.
pub fn AgeRule.age(self, born: Date) -> Int {
  require born <= @on

  // A dancer turns a year older on their birthday, and on no other day.
  spec is_birthday_to_come =
    @on.month < born.month or (@on.month == born.month and @on.day < born.day)
  claim result.floor_div(ticks_per_year) == @on.year - born.year - Int(is_birthday_to_come)

  year = if birthday_in(@on.year, born) <= @on { @on.year } else { @on.year - 1 }
  whole_years = (year - born.year) * ticks_per_year
  if @basis is :whole_years { return whole_years }

  // The February between the last birthday and the next decides how long this year of life is.
  february_year = if born.month <= 2 { year } else { year + 1 }
  year_length = if time.days_in_month(february_year, 2) == 29 { 366 } else { 365 }
  whole_years + time.days_between(birthday_in(year, born), @on) * (ticks_per_year / year_length)
}

// Whether `count` ages that add up to `total` ticks have an average that rounds to `years`.
pub spec fn rounds_to(rounding: Rounding, total: Int, count: Int, years: Int) -> Bool {
  one_year = count * ticks_per_year
  excess = total - years * one_year
  match rounding {
    :down => 0 <= excess < one_year
    :half_up => -one_year <= 2 * excess < one_year
    :up => -one_year < excess <= 0
  }
}

// Returns the rounded average age, in years, of dancers with these dates of birth.
pub fn AgeRule.average(self, births: [Date]) -> Int {
  require not births.is_empty()
  claim rounds_to(@rounding, births.sum(born => @age(born)), births.size, result)

  total = births.sum(born => @age(born))
  one_year = births.size * ticks_per_year
  match @rounding {
    :down => total.floor_div(one_year)
    :half_up => (2 * total + one_year).floor_div(2 * one_year)
    :up => total.ceil_div(one_year)
  }
}
