// Exact ages, and the organizer's rounding of their average. It's all in whole numbers, so an
// average that lands exactly on the edge of a division is never nudged across it.
import time { Date }

// An age is counted in ticks. A day is a whole number of them in both common and leap years.
pub const ticks_per_year = 365 * 366

// What is averaged: ages to the day, or each dancer's age at their last birthday.
pub type Basis = exact | whole_years

// How the average becomes a whole number of years.
pub type Rounding = down | half_up | up

// How an organizer works out a routine's age. Ages are taken on the date `on`.
pub data AgeRule { on: Date, rounding: Rounding, basis: Basis = :exact }

// Someone born on February 29 has their birthday on March 1 in a common year.
fn birthday_in(year: time.Year, born: Date) -> Date {
  spec is_missing = born.month == 2 and born.day == 29 and time.days_in_month(year, 2) == 28
  claim result.year == year
  claim (result.month, result.day) == if is_missing { (3, 1) } else { (born.month, born.day) }

  Date.of(year, born.month, born.day) else Date { year, month: 3, day: 1 }
}

proof fn length_of_year(year: time.Year, born: Date) {
  claim if year < 9999 {
    february_year = if born.month <= 2 { year } else { year + 1 }
    time.days_between(birthday_in(year, born), birthday_in(year + 1, born))
      == 337 + time.days_in_month(february_year, 2)
  }
}

// Returns a dancer's age in ticks.
internal fn AgeRule.age(self, born: Date) -> Int {
  require born <= @on

  // A dancer turns a year older on their birthday, and on no other day.
  spec is_birthday_to_come =
    @on.month < born.month or (@on.month == born.month and @on.day < born.day)
  claim result.floor_div(ticks_per_year) == @on.year - born.year - Int(is_birthday_to_come)

  // The rest is the part of the time between two birthdays that has gone by.
  spec last_year = @on.year - Int(is_birthday_to_come)
  claim if @basis is :whole_years { result.floor_mod(ticks_per_year) == 0 }
  claim if @basis is :exact and last_year < 9999 {
    last = birthday_in(last_year, born)
    result.floor_mod(ticks_per_year) * time.days_between(last, birthday_in(last_year + 1, born))
      == ticks_per_year * time.days_between(last, @on)
  }

  year = if birthday_in(@on.year, born) <= @on { @on.year } else { @on.year - 1 }
  whole_years = (year - born.year) * ticks_per_year
  if @basis is :whole_years { return whole_years }

  // The February between the last birthday and the next decides how long this year of life is.
  february_year = if born.month <= 2 { year } else { year + 1 }
  year_length = if time.days_in_month(february_year, 2) == 29 { 366 } else { 365 }
  proof length_of_year(year, born)
  spec days = time.days_between(birthday_in(year, born), @on)
  prove 0 <= days < year_length
  prove (whole_years + days * (ticks_per_year / year_length)).floor_mod(ticks_per_year)
      * year_length
    == ticks_per_year * days

  whole_years + time.days_between(birthday_in(year, born), @on) * (ticks_per_year / year_length)
}

// Whether `count` ages that add up to `total` ticks have an average that rounds to `years`.
pub spec fn rounds_to(rounding: Rounding, total: Int, count: Int, years: Int) -> Bool {
  one_year = count * ticks_per_year
  excess = total - years * one_year
  match rounding {
    :down => 0 <= excess < one_year
    :half_up => -one_year <= 2 * excess < one_year
    :up => -one_year < excess <= 0
  }
}

// Returns the rounded average age, in years, of dancers with these dates of birth.
internal fn AgeRule.average(self, births: [Date]) -> Int {
  require not births.is_empty()
  claim rounds_to(@rounding, births.sum(born => @age(born)), births.size, result)

  total = births.sum(born => @age(born))
  one_year = births.size * ticks_per_year
  match @rounding {
    :down => total.floor_div(one_year)
    :half_up => (2 * total + one_year).floor_div(2 * one_year)
    :up => total.ceil_div(one_year)
  }
}
