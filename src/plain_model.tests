// Plain restatements of the rules, which call none of the library's own helpers. model.tests checks
// `amend` against them.
import time { Date }
import ./amendments { Amendment }
import ./deadlines { Deadline }
import ./money { Money }
import ./organizer { Award, Category, Rules, Span }
import ./roster { Change }
import ./routines { Routine }
import ./samples { amend_early, date, early }
import ./teams { Entry, Team }

// A competition to try. `casts` are the ones that the changes should leave.
pub data Case {
  rules: Rules,
  team: Team,
  changes: List<Change> = [],
  casts: List<List<Text>> = [],
  leavers_pay: Bool = false,
}

pub fn Case.amended(self) -> Amendment { amend_early(@rules, @team, @changes, @leavers_pay) }

// Whether the routine goes on with the dancers who paid for it, in any order.
pub fn is_unchanged(routine: Routine) -> Bool {
  routine.after is :qualifies(_) and routine.cast.sorted() == routine.entry.cast.sorted()
}

pub fn Case.passed_deadlines(self) -> List<Deadline> {
  @rules.deadlines.filter(deadline => time.days_between(deadline.after, early) >= 1)
}

pub fn Case.has_late_substitute(self) -> Bool {
  if @passed_deadlines().all(deadline => deadline.allows_substitutes) { return false }
  for index, entry in @team.entries {
    if @casts[index].any(name => not entry.cast.has(name)) { return true }
  }

  false
}

// Both lengths of a year divide this.
const year_parts = 365 * 366

// Counts through a dancer's birthdays, to find the two that the organizer's date lies between.
fn Case.plain_age(self, name: Text) -> Int {
  born = @team.dancers[name].born
  var years = 0, last = born
  loop {
    year = last.year + 1
    next = Date.of(year, born.month, born.day) else date("{year}-03-01")
    if next > @rules.age.on {
      days = if @rules.age.basis is :exact { time.days_between(last, @rules.age.on) } else { 0 }
      return years * year_parts + days * year_parts / time.days_between(last, next)
    }

    years += 1
    last = next
  }
}

// No generated count or age is as high as 99.
fn is_within(number: Int, span: Span) -> Bool {
  not (number < span.min or number > (span.max else 99))
}

pub fn Case.plain_category(self, cast: [Text]) -> Category? {
  if cast.is_empty() { return none }

  mean = F64(cast.sum(name => @plain_age(name))) / F64(year_parts * cast.size)
  rounded = match @rules.age.rounding {
    :down => mean.floor()
    :half_up => mean.round()
    :up => mean.ceil()
  }

  age = rounded.to_int() else panic("an age is finite")
  size = try @rules.sizes.entry_list().first_where(it => is_within(cast.size, it.value.dancers))
  division = try @rules.divisions.entry_list().first_where(it => is_within(age, it.value.ages))
  Category { size: size.key, division: division.key, age }
}

pub fn Case.plain_fee(self, cast: [Text]) -> Int {
  category = @plain_category(cast) else panic("a survivor has a category")
  match @rules.sizes[category.size].fee {
    :per_routine(amount) => amount.units
    :per_dancer(amount) => cast.sum(_ => amount.units)
  }
}

pub data Entered { title: Text, cast: List<Text>, category: Category }

pub fn Case.as_paid(self) -> List<Entered> { @entered(@team.entries) }

pub fn Case.entered(self, entries: [Entry]) -> List<Entered> {
  entries.filter_map(entry => Entered {
    title: entry.title,
    cast: entry.cast,
    category: try @plain_category(entry.cast),
  })
}

fn is_over(count: Int, limit: Size?) -> Bool { limit is some(allowed) and count > allowed }

pub fn Case.breaks_a_limit(self, entered: [Entered]) -> Bool {
  @team.dancers.any((name, _) => {
    own = entered.filter(it => it.cast.has(name))
    is_over(own.size, @rules.max_entries_per_dancer) or @rules.sizes.any((size, terms) => {
      is_over(own.count(it => it.category.size == size), terms.max_entries_per_dancer)
    })
  })
    or @rules.divisions.any((division, terms) => {
      is_over(entered.count(it => it.category.division == division), terms.max_entries)
    })
}

pub fn eligible(award: Award, entered: [Entered]) -> List<Text> {
  counted = entered.filter(it => {
    (award.sizes?.has(it.category.size) else true)
      and (award.divisions?.has(it.category.division) else true)
      and it.cast.size >= award.min_dancers
  })

  if counted.size >= award.min_routines { counted.map(it => it.title) } else { [] }
}

// The limited places that a cast would take, by name, with how many of each there are.
fn Case.places(self, cast: [Text]) -> Map<Text, Size> {
  var places = Map<Text, Size>()
  category = @plain_category(cast) else return places
  if @rules.divisions[category.division].max_entries is some(allowed) {
    places[category.division] = allowed
  }

  for name in cast {
    if @rules.max_entries_per_dancer is some(allowed) { places[name] = allowed }
    if @rules.sizes[category.size].max_entries_per_dancer is some(allowed) {
      places["{name} in {category.size}"] = allowed
    }
  }

  places
}

// A place that too many routines need, and those of them with a better right than this one. Those
// that paid for it come first, and otherwise it goes by the coach's order.
pub data Wait { place: Text, allowed: Size, paid_ahead: List<Int>, asking_ahead: List<Int> }

pub fn Wait.ahead(self) -> List<Int> { @paid_ahead + @asking_ahead }

// Returns each routine's waits. If the paid entries broke no limit, a routine only waits for places
// that it newly asks for.
pub fn Case.waits(self) -> List<List<Wait>> {
  paid_for = @team.entries.map(entry => @places(entry.cast))
  needed = @casts.map(cast => @places(cast))
  indexes = List.filled_by(needed.size, index => index)
  indexes.map(index => needed[index].filter_map((place, allowed) => {
    rank = (not paid_for[index].has(place), index)
    ahead = indexes.filter(
      other => needed[other].has(place) and (not paid_for[other].has(place), other) < rank
    )
    if ahead.size < allowed { return none }
    Wait {
      place,
      allowed,
      paid_ahead: ahead.filter(other => paid_for[other].has(place)),
      asking_ahead: ahead.filter(other => not paid_for[other].has(place)),
    }
  }))
}

pub fn is_in_ring(waits: [List<Wait>], index: Int) -> Bool {
  var reached = Set<Int>(), pending: List<Int> = [index]
  while pending.pop() is some(next) {
    for other in waits[next].flat_map(wait => wait.ahead()) {
      if reached.add(other) { pending.push(other) }
    }
  }

  reached.has(index)
}

pub fn Wait.is_lost(self, routines: [Routine]) -> Bool {
  @ahead().count(other => routines[other].after is :qualifies(_)) >= @allowed
}

// A dancer's cents of an amount that a cast shares equally.
pub fn part_of(amount: Money, cast: [Text], name: Text) -> Int {
  position = cast.find(name) else return 0
  amount.units / cast.size + if position < amount.units % cast.size { 1 } else { 0 }
}
