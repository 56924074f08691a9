// A generated organizer, whose rules are always valid.
import time { Date }
import ./ages { AgeRule, Basis, Rounding }
import ./deadlines { Deadline }
import ./money { Money, Percent }
import ./organizer { Award, Division, Rules, SizeCategory, Span }
import ./samples { date, early }

type Few = Int where 0 <= it <= 4
type Position = Int where 0 <= it <= 5
type DaysAway = Int where -2 <= it <= 2
type DayInFourYears = Int where 0 <= it <= 1461

// Cuts six numbers in a row into categories, each of which may limit its entries.
data Bands {
  starts_here: [Bool; 6],
  gap: Position?,
  is_open_below: Bool,
  is_open_above: Bool,
  is_listed_backward: Bool,
  limits: [Few?; 6],
}

data Price { cents: u16, is_per_dancer: Bool }

// `days_away` counts from the day when the changes are submitted.
data DeadlineSketch {
  days_away: DaysAway,
  refund_percent: Percent,
  change_cents: u8,
  allows_substitutes: Bool,
}

// Each Bool says whether the award takes the size or division at that position.
data AwardSketch { sizes: [Bool; 6]?, divisions: [Bool; 6]?, min_dancers: Few, min_routines: Few }

type Deadlines = List<DeadlineSketch> where it.size <= 3
type Awards = List<AwardSketch> where it.size <= 3

pub data Organizer {
  age_day: DayInFourYears,
  rounding: Rounding,
  basis: Basis,
  sizes: Bands,
  prices: [Price; 6],
  divisions: Bands,
  per_dancer: Few?,
  deadlines: Deadlines,
  awards: Awards,
}

fn Bands.spans(self, first: Size) -> List<Span> {
  var spans = List<Span>()
  for position, starts_here in @starts_here {
    if position == @gap { continue }
    number = first + position
    if not starts_here and spans.last() is some(last) and last.max == number - 1 {
      spans[spans.size - 1].max = number
    } else {
      spans.push(Span { min: number, max: number })
    }
  }

  if @is_open_below { spans[0].min = 0 }
  if @is_open_above { spans[spans.size - 1].max = none }
  if @is_listed_backward { spans.reverse() }
  spans
}

// An empty list would be refused, so if no name is chosen, the list is left out.
fn chosen(names: [Text], choices: [Bool; 6]?) -> List<Text>? {
  is_chosen = try choices
  var kept = List<Text>()
  for position, name in names {
    if is_chosen[position] { kept.push(name) }
  }

  if kept.is_empty() { none } else { kept }
}

// The sizes cut up the casts of 1 to 6 dancers, and the divisions the ages from 10 to 15.
pub fn Organizer.rules(self) -> Rules {
  on = Date.from_day_number(date("2027-01-01").day_number() + @age_day)
  var rules = Rules {
    age: AgeRule { on, rounding: @rounding, basis: @basis },
    sizes: Map(),
    divisions: Map(),
    max_entries_per_dancer: @per_dancer,
  }

  for position, dancers in @sizes.spans(1) {
    price = @prices[position]
    amount = Money.units(price.cents)
    rules.sizes["size {position}"] = SizeCategory {
      dancers,
      fee: if price.is_per_dancer { :per_dancer(amount) } else { :per_routine(amount) },
      max_entries_per_dancer: @sizes.limits[position],
    }
  }

  for position, ages in @divisions.spans(10) {
    rules.divisions["division {position}"] = Division {
      ages,
      max_entries: @divisions.limits[position],
    }
  }

  rules.deadlines = @deadlines.map(sketch => Deadline {
    after: Date.from_day_number(early.day_number() + sketch.days_away),
    refund_percent: sketch.refund_percent,
    change_fee: Money.units(sketch.change_cents),
    allows_substitutes: sketch.allows_substitutes,
  })

  for position, sketch in @awards {
    rules.awards["award {position}"] = Award {
      sizes: chosen(rules.sizes.keys(), sketch.sizes),
      divisions: chosen(rules.divisions.keys(), sketch.divisions),
      min_dancers: sketch.min_dancers,
      min_routines: sketch.min_routines,
    }
  }

  rules
}
