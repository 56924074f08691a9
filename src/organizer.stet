// An organizer's rules, and the category that they put a routine in.
import json { Json }
import time { Date }
import ./ages { AgeRule }
import ./deadlines { Deadline }
import ./money { Amount }

// The whole numbers from `min` to `max`, including both. Without a `max` there's no upper end.
pub data Span { min: Size = 0, max: Size? = none } where min <= (max else min), "min is above max"

internal fn Span.has(self, number: Int) -> Bool { @min <= number and number <= (@max else number) }

fn Span.overlaps(self, other: Span) -> Bool { @has(other.min) or other.has(@min) }

// The claims use these two, and not the code's tests above, so that a slip there can't hide.
internal spec fn Span.covers(self, number: Int) -> Bool {
  not (number < @min or (@max is some(highest) and number > highest))
}

spec fn Span.is_apart_from(self, other: Span) -> Bool {
  (@max is some(highest) and highest < other.min) or (other.max is some(top) and top < @min)
}

pub type Fee = per_dancer(Amount) | per_routine(Amount)
pub data SizeCategory { dancers: Span, fee: Fee, max_entries_per_dancer: Size? = none }

// `max_entries` is how many routines one team may enter in the division.
pub data Division { ages: Span, max_entries: Size? = none }

// Who is eligible for an overall award. Without `sizes` or `divisions`, any will do.
pub data Award {
  sizes: List<Text>? = none,
  divisions: List<Text>? = none,
  min_dancers: Size = 1,
  min_routines: Size = 1,  // How many such routines the team needs, for any of them to be eligible.
}

// Its sizes leave room for one of the organizer's, and so do its divisions.
internal spec fn Award.admits_a_category(self, rules: Rules) -> Bool {
  (if @sizes is some(names) {
    any name in names { rules.sizes.has(name) }
  } else {
    true
  })
    and (if @divisions is some(names) {
      any name in names { rules.divisions.has(name) }
    } else {
      true
    })
}

// Each map is keyed by the organizer's names, such as "Small group" or "Teen".
pub data Rules {
  age: AgeRule,
  sizes: Map<Text, SizeCategory>,
  divisions: Map<Text, Division>,
  max_entries_per_dancer: Size? = none,
  deadlines: List<Deadline> = [],
  awards: Map<Text, Award> = Map(),
}

Rules is Json

pub type RulesError =
  | sizes_overlap(Text, Text)
  | divisions_overlap(Text, Text)
  | empty_sizes(award: Text)
  | empty_divisions(award: Text)
  | unknown_size(award: Text, size: Text)
  | unknown_division(award: Text, division: Text)

RulesError is Shown {
  fn text(self) -> Text {
    match self {
      :sizes_overlap(first, second) => "the sizes {first} and {second} overlap"
      :divisions_overlap(first, second) => "the divisions {first} and {second} overlap"
      :empty_sizes(award) =>
        "the award {award} has an empty list of sizes; leave it out to allow any"
      :empty_divisions(award) =>
        "the award {award} has an empty list of divisions; leave it out to allow any"
      :unknown_size(award, size) => "the award {award} names {size}, which isn't a size"
      :unknown_division(award, name) => "the award {award} names {name}, which isn't a division"
    }
  }
}

// No number of dancers is in two sizes, and no age is in two divisions. Gaps are allowed.
internal spec fn Rules.is_unambiguous(self) -> Bool {
  sizes_are_apart = every name, size in @sizes {
    every other_name, other in @sizes {
      name == other_name or size.dancers.is_apart_from(other.dancers)
    }
  }

  divisions_are_apart = every name, division in @divisions {
    every other_name, other in @divisions {
      name == other_name or division.ages.is_apart_from(other.ages)
    }
  }

  sizes_are_apart and divisions_are_apart
}

// The rules are unambiguous, and an award's lists have one name or more, all of which exist.
internal spec fn Rules.is_sound(self) -> Bool {
  @is_unambiguous() and every _, award in @awards {
    (if award.sizes is some(sizes) {
      sizes.size > 0 and every size in sizes { @sizes.has(size) }
    } else {
      true
    })
      and (if award.divisions is some(names) {
        names.size > 0 and every name in names { @divisions.has(name) }
      } else {
        true
      })
  }
}

internal fn Rules.validate(self) {
  claim succeeds == @is_sound()

  @refuse_overlaps()

  // With an empty list or a misspelled name, nothing would be eligible, and so no loss would ever
  // be noticed.
  for name, award in @awards {
    if award.sizes is some(sizes) {
      if sizes.is_empty() { fail RulesError.empty_sizes(name) }
      for size in sizes {
        if not @sizes.has(size) { fail RulesError.unknown_size(name, size) }
      }
    }

    if award.divisions is some(divisions) {
      if divisions.is_empty() { fail RulesError.empty_divisions(name) }
      for division in divisions {
        if not @divisions.has(division) { fail RulesError.unknown_division(name, division) }
      }
    }
  }
}

fn Rules.refuse_overlaps(self) {
  claim succeeds == @is_unambiguous()

  for name, size in @sizes {
    for other_name, other in @sizes {
      if name != other_name and size.dancers.overlaps(other.dancers) {
        fail RulesError.sizes_overlap(name, other_name)
      }
    }
  }

  for name, division in @divisions {
    for other_name, other in @divisions {
      if name != other_name and division.ages.overlaps(other.ages) {
        fail RulesError.divisions_overlap(name, other_name)
      }
    }
  }
}

// What the organizer may limit: a dancer's entries, a dancer's entries of one size, and the team's
// entries in a division.
pub type Limit = dancer(Text) | dancer_in_size(dancer: Text, size: Text) | division(Text)

// Returns none if any number is allowed.
internal fn Rules.max_entries(self, limit: Limit) -> Size? {
  match limit {
    :dancer(_) => @max_entries_per_dancer
    :dancer_in_size(_, size) => (try @sizes.get(size)).max_entries_per_dancer
    :division(division) => (try @divisions.get(division)).max_entries
  }
}

// Where a routine competes. `age` is its dancers' average, as the organizer rounds it.
pub data Category { size: Text, division: Text, age: Int }

// Why a routine can't compete.
pub type Reason =
  | no_dancers
  | no_size_for(dancers: Int)
  | no_division_for(age: Int)
  | over_limit(limit: Limit, allowed: Size)

pub type Standing = qualifies(Category) | withdrawn(Reason)

fn Rules.size_for(self, dancers: Int) -> Text? {
  for name, size in @sizes {
    if size.dancers.has(dancers) { return name }
  }

  none
}

fn Rules.division_for(self, age: Int) -> Text? {
  for name, division in @divisions {
    if division.ages.has(age) { return name }
  }

  none
}

// Dancers with these dates of birth fit this category's size and division, and no others.
internal spec fn Rules.fits_only(self, births: [Date], category: Category) -> Bool {
  births.size > 0
    and category.age == @age.average(births)
    and @sizes.has(category.size)
    and @divisions.has(category.division)
    and (every name, size in @sizes { size.dancers.covers(births.size) == (name == category.size) })
    and (every name, division in @divisions {
      division.ages.covers(category.age) == (name == category.division)
    })
}

// The reason is true of dancers with these dates of birth.
internal spec fn Rules.rules_out(self, births: [Date], reason: Reason) -> Bool {
  match reason {
    :over_limit(_, _) => false  // That depends on the other routines, and not on these dancers.
    :no_dancers => births.size == 0
    :no_size_for(count) => count == births.size
      and every _, size in @sizes { not size.dancers.covers(count) }
    :no_division_for(age) => births.size > 0
      and age == @age.average(births)
      and every _, division in @divisions { not division.ages.covers(age) }
  }
}

// The standing is right for dancers with these dates of birth, leaving aside the limits on entries.
internal spec fn Rules.gives(self, births: [Date], standing: Standing) -> Bool {
  match standing {
    :qualifies(category) => @fits_only(births, category)
    :withdrawn(reason) => @rules_out(births, reason)
  }
}

// Classifies a routine whose dancers have these dates of birth.
internal fn Rules.classify(self, births: [Date]) -> Standing {
  proved require @is_unambiguous()
  claim @gives(births, result)

  if births.is_empty() { return :withdrawn(:no_dancers) }
  size = @size_for(births.size) else return :withdrawn(:no_size_for(births.size))
  age = @age.average(births)
  division = @division_for(age) else return :withdrawn(:no_division_for(age))
  :qualifies(Category { size, division, age })
}
