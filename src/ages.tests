import ./samples { date }

fn age(born: Str, on: Str) -> Int { AgeRule { on: date(on), rounding: :down }.age(date(born)) }

fn average(rounding: Rounding, births: [Str], basis: Basis = :exact) -> Int {
  AgeRule { on: date("2027-01-01"), rounding, basis }.average(births.map(born => date(born)))
}

test "an age turns over on the birthday" {
  expect age("2015-01-01", "2027-01-01") == 12 * ticks_per_year
  expect age("2015-01-02", "2027-01-01") == 12 * ticks_per_year - ticks_per_year / 365
  expect age("2027-01-01", "2027-01-01") == 0
}

test "a leap day's birthday is March 1 in a common year" {
  expect age("2016-02-29", "2027-02-28") == 11 * ticks_per_year - ticks_per_year / 365
  expect age("2016-02-29", "2027-03-01") == 11 * ticks_per_year
  expect age("2016-02-29", "2028-02-29") == 12 * ticks_per_year
}

test "ages reach both ends of the calendar" {
  expect age("0000-01-01", "9999-12-31") == 10_000 * ticks_per_year - ticks_per_year / 365
}

test "between two birthdays, every day adds the same part of a year" {
  for born in date("2011-01-01").through(date("2012-12-31")) {
    var days = 0, years = 0, step = 0
    for on in born.through(date("2017-01-01"))[1..] {
      days += 1
      ticks = AgeRule { on, rounding: :down }.age(born) - years * ticks_per_year
      if days == 1 { step = ticks }
      expect ticks == days * step

      is_birthday = (on.year - born.year, on.month, on.day) >= (years + 1, born.month, born.day)
      expect is_birthday == (ticks == ticks_per_year)
      if is_birthday {
        years += 1
        days = 0
      }
    }
  }
}

test "an average of exactly a half" {
  births = ["2016-01-01", "2015-01-01"]
  expect average(:down, births) == 11
  expect average(:half_up, births) == 12
  expect average(:up, births) == 12
}

test "one day decides an average at the edge" {
  expect average(:half_up, ["2016-01-02", "2015-01-01"]) == 11
  expect average(each(Rounding.all), ["2015-01-02", "2014-12-31"]) == 12
  expect average(:down, ["2015-01-03", "2014-12-31"]) == 11
  expect average(:up, ["2015-01-01", "2014-12-31"]) == 13
}

test "whole years leave out the time since each birthday" {
  births = ["2015-03-01", "2014-03-01"]
  expect average(:down, births) == 12
  expect average(:down, births, :whole_years) == 11
}
