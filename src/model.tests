// Runs `amend` on small generated competitions, and checks it against plain restatements of the
// rules, which call none of the library's own helpers.
import random
import time { Date }
import ./amendments { Amendment, LateSubstitute }
import ./deadlines { Deadline }
import ./money { Money }
import ./organizer { Award, Category, Limit, Rules, Span }
import ./generated_rules { Organizer }
import ./roster { Change, ChangeError }
import ./routines { Routine }
import ./samples { amend_early, born_aged, date, early, joins, leaves, sample_rules, swaps }
import ./teams { Dancer, Entry, Team }

// What a dancer does in one routine. A joiner replaces a leaver, if there's one left to replace.
type Part = stays | absent | leaves | joins
type Index = Int where 0 <= it <= 5
type DaysOld = Int where 3000 <= it <= 6000

data Sketch { parts: [Part; 6], paid_cents: u16 }
type Sketches = List<Sketch> where it.size <= 6

// A further change, which sees the ones before it.
type Step = exit(Exit) | join(dancer: Index, routine: Index)

// A leave or a swap. Without a routine, it's from all of the dancer's.
data Exit { dancer: Index, substitute: Index?, routine: Index? }
type Steps = List<Step> where it.size <= 8

pub data World {
  organizer: Organizer,
  days_old: [DaysOld; 6],
  sketches: Sketches,
  steps: Steps,
  leavers_pay: Bool,
}

// `casts` are the ones that the changes should leave.
pub data Case {
  rules: Rules,
  team: Team,
  changes: List<Change> = [],
  casts: List<List<Text>> = [],
  leavers_pay: Bool = false,
}

const names: List<Text> = ["a", "b", "c", "d", "e", "f"]

// Returns a case that `amend` has to accept.
pub fn World.case(self) -> Case {
  var case = @possibly_late_case()
  if case.has_late_substitute() { case.allow_substitutes() }
  case
}

fn World.possibly_late_case(self) -> Case {
  var case = Case { rules: @organizer.rules(), team: Team { dancers: Map(), entries: [] } }
  case.leavers_pay = @leavers_pay
  for index, name in names {
    born = Date.from_day_number(case.rules.age.on.day_number() - @days_old[index])
    case.team.dancers[name] = Dancer { family: "family {index % 4}", born }
  }

  for index, sketch in @sketches { case.add_routine("routine {index}", sketch) }
  for step in @steps { _ = case.add_step(step) }
  case
}

fn Case.allow_substitutes(edit self) {
  for edit deadline in @rules.deadlines { deadline.allows_substitutes = true }
}

fn Case.add_routine(edit self, title: Text, sketch: Sketch) {
  var joiners = List<Text>(), paid_cast = List<Text>(), cast = List<Text>()
  for index, name in names {
    if sketch.parts[index] is :joins { joiners.push(name) }
  }

  for index, name in names {
    if sketch.parts[index] is :absent | :joins { continue }
    paid_cast.push(name)
    if sketch.parts[index] is :stays {
      cast.push(name)
    } else if joiners.pop() is some(joiner) {
      cast.push(joiner)
      @changes.push(swaps(name, joiner, title))
    } else {
      @changes.push(leaves(name, title))
    }
  }

  if paid_cast.is_empty() { return }
  @team.entries.push(Entry { title, cast: paid_cast, paid: Money.units(sketch.paid_cents) })
  @casts.push(cast)
}

fn Exit.title(self) -> Text? { @routine.map(index => "routine {index}") }

fn Step.change(self) -> Change {
  match self {
    :join(dancer, routine) => joins(names[dancer], "routine {routine}")
    :exit(exit) => {
      substitute = exit.substitute else return leaves(names[exit.dancer], exit.title())
      swaps(names[exit.dancer], names[substitute], exit.title())
    }
  }
}

fn Step.new_cast(self, title: Text, cast: [Text]) -> List<Text> {
  match self {
    :join(dancer, routine) => if title == "routine {routine}" { return cast + [names[dancer]] }
    :exit(exit) => if exit.title() is none or exit.title() == title {
      return cast.filter_map(name => {
        if name == names[exit.dancer] { names[try exit.substitute] } else { name }
      })
    }
  }

  cast
}

// Adds the change and returns true, unless it changes nothing or would list a dancer twice.
fn Case.add_step(edit self, step: Step) -> Bool {
  var casts = List<List<Text>>()
  for index, entry in @team.entries {
    cast = step.new_cast(entry.title, @casts[index])
    if Set.of(cast).size < cast.size { return false }
    casts.push(cast)
  }

  if casts == @casts { return false }
  @casts = casts
  @changes.push(step.change())
  true
}

// Whether the routine goes on with the dancers who paid for it, in any order.
fn is_unchanged(routine: Routine) -> Bool {
  routine.after is :qualifies(_) and routine.cast.sorted() == routine.entry.cast.sorted()
}

pub fn Case.amended(self) -> Amendment { amend_early(@rules, @team, @changes, @leavers_pay) }

fn Case.passed_deadlines(self) -> List<Deadline> {
  @rules.deadlines.filter(deadline => time.days_between(deadline.after, early) >= 1)
}

fn Case.has_late_substitute(self) -> Bool {
  if @passed_deadlines().all(deadline => deadline.allows_substitutes) { return false }
  for index, entry in @team.entries {
    if @casts[index].any(name => not entry.cast.has(name)) { return true }
  }

  false
}

// Both lengths of a year divide this.
const year_parts = 365 * 366

// Counts through a dancer's birthdays, to find the two that the organizer's date lies between.
fn Case.plain_age(self, name: Text) -> Int {
  born = @team.dancers[name].born
  var years = 0, last = born
  loop {
    year = last.year + 1
    next = Date.of(year, born.month, born.day) else date("{year}-03-01")
    if next > @rules.age.on {
      days = if @rules.age.basis is :exact { time.days_between(last, @rules.age.on) } else { 0 }
      return years * year_parts + days * year_parts / time.days_between(last, next)
    }

    years += 1
    last = next
  }
}

// No generated count or age is as high as 99.
fn is_within(number: Int, span: Span) -> Bool {
  not (number < span.min or number > (span.max else 99))
}

pub fn Case.plain_category(self, cast: [Text]) -> Category? {
  if cast.is_empty() { return none }

  mean = F64(cast.sum(name => @plain_age(name))) / F64(year_parts * cast.size)
  rounded = match @rules.age.rounding {
    :down => mean.floor()
    :half_up => mean.round()
    :up => mean.ceil()
  }

  age = rounded.to_int() else panic("an age is finite")
  size = try @rules.sizes.entry_list().first_where(it => is_within(cast.size, it.value.dancers))
  division = try @rules.divisions.entry_list().first_where(it => is_within(age, it.value.ages))
  Category { size: size.key, division: division.key, age }
}

fn Case.plain_fee(self, cast: [Text]) -> Int {
  category = @plain_category(cast) else panic("a survivor has a category")
  match @rules.sizes[category.size].fee {
    :per_routine(amount) => amount.units
    :per_dancer(amount) => cast.sum(_ => amount.units)
  }
}

data Entered { title: Text, cast: List<Text>, category: Category }

fn Case.as_paid(self) -> List<Entered> { @entered(@team.entries) }

fn Case.entered(self, entries: [Entry]) -> List<Entered> {
  entries.filter_map(entry => Entered {
    title: entry.title,
    cast: entry.cast,
    category: try @plain_category(entry.cast),
  })
}

fn is_over(count: Int, limit: Size?) -> Bool { limit is some(allowed) and count > allowed }

fn Case.breaks_a_limit(self, entered: [Entered]) -> Bool {
  @team.dancers.any((name, _) => {
    own = entered.filter(it => it.cast.has(name))
    is_over(own.size, @rules.max_entries_per_dancer) or @rules.sizes.any((size, terms) => {
      is_over(own.count(it => it.category.size == size), terms.max_entries_per_dancer)
    })
  })
    or @rules.divisions.any((division, terms) => {
      is_over(entered.count(it => it.category.division == division), terms.max_entries)
    })
}

fn eligible(award: Award, entered: [Entered]) -> List<Text> {
  counted = entered.filter(it => {
    (award.sizes?.has(it.category.size) else true)
      and (award.divisions?.has(it.category.division) else true)
      and it.cast.size >= award.min_dancers
  })

  if counted.size >= award.min_routines { counted.map(it => it.title) } else { [] }
}

test "a substitute is refused just if their deadline has passed" (world: World) {
  case = world.possibly_late_case()
  if case.has_late_substitute() {
    expect case.amended() fails LateSubstitute { .. }
  } else {
    expect case.amended() succeeds
  }
}

test "a change is refused just if it does nothing or lists a dancer twice" (
  world: World,
  step: Step,
) {
  var case = world.case()
  case.allow_substitutes()
  if case.add_step(step) {
    expect case.amended().routines.map(routine => routine.cast) == case.casts
  } else {
    case.changes.push(step.change())
    refused_number = {
      _ = case.amended()
      0
    } catch ChangeError(error) {
      error.number
    }

    expect refused_number == case.changes.size
  }
}

test "a dancer who drops out is in no entry, and owes nothing" (world: World, dancer: Index) {
  var case = world.case()
  if not case.add_step(:exit(Exit { dancer, substitute: none, routine: none })) { return }

  amendment = case.amended()
  expect amendment.entries.all(entry => not entry.cast.has(names[dancer]))
  expect amendment.shares.all(share => share.dancer != names[dancer] or share.adjustment < 0)
}

test "every routine that can compete does, in the right category" (world: World) {
  case = world.case()
  amendment = case.amended()
  survivors = case.entered(amendment.entries)
  expect amendment.routines.map(routine => routine.cast) == case.casts
  expect not case.breaks_a_limit(survivors)

  for routine in amendment.routines {
    expected = case.plain_category(routine.cast)
    if routine.after is :qualifies(category) {
      expect expected == category
    } else if expected is some(category) {
      expect case.breaks_a_limit(survivors + [Entered { title: "", cast: routine.cast, category }])
    }
  }
}

test "a routine that asks for no new place is never pushed out" (world: World) {
  case = world.case()
  if case.breaks_a_limit(case.as_paid()) { return }

  for routine in case.amended().routines {
    before = case.plain_category(routine.entry.cast) else continue
    after = case.plain_category(routine.cast) else continue
    is_limited = case.rules.sizes[after.size].max_entries_per_dancer is not none
    has_new_size = is_limited and after.size != before.size
    has_joiners = routine.cast.any(name => not routine.entry.cast.has(name))
    if after.division == before.division and not has_new_size and not has_joiners {
      expect routine.after is :qualifies(_)
    }
  }
}

// The limited places that a cast would take, by name, with how many of each there are.
fn Case.places(self, cast: [Text]) -> Map<Text, Size> {
  var places = Map<Text, Size>()
  category = @plain_category(cast) else return places
  if @rules.divisions[category.division].max_entries is some(allowed) {
    places[category.division] = allowed
  }

  for name in cast {
    if @rules.max_entries_per_dancer is some(allowed) { places[name] = allowed }
    if @rules.sizes[category.size].max_entries_per_dancer is some(allowed) {
      places["{name} in {category.size}"] = allowed
    }
  }

  places
}

// Solos and duets that were paid for within tight limits, and then recast, so that several want the
// same places. A World seldom has that.
pub fn crowded_case(seed: u32) -> Case {
  var rng = random.new(seed)
  var case = Case { rules: sample_rules(), team: Team { dancers: Map(), entries: [] } }
  case.rules.max_entries_per_dancer = 1 + rng.below(2)
  case.rules.sizes["Solo"].max_entries_per_dancer = 1
  for _, edit division in case.rules.divisions { division.max_entries = 2 + rng.below(6) }
  for number in 0..14 {
    case.team.dancers["dancer {number}"] = Dancer {
      family: "family",
      born: born_aged(10 + number % 6),
    }
  }

  dancers = case.team.dancers.keys()
  for number in 0..12 {
    entry = Entry {
      title: "routine {number}",
      cast: rng.sample(dancers, 1 + rng.below(2)),
      paid: 0,
    }

    if case.breaks_a_limit(case.entered(case.team.entries + [entry])) { continue }

    var cast = copy entry.cast
    for position, dancer in entry.cast {
      substitute = dancers[rng.below(dancers.size)]
      if cast.has(substitute) or rng.chance(0.4) { continue }
      cast[position] = substitute
      case.changes.push(swaps(dancer, substitute, entry.title))
    }

    case.casts.push(cast)
    case.team.entries.push(entry)
  }

  case
}

// A place that a routine newly asks for. Its rivals are the routines with a better right to one:
// those that have paid for it, and those that ask for it too and are listed earlier.
data Ask { allowed: Size, paid_rivals: List<Int>, earlier_rivals: List<Int> }

fn Case.asks(self, index: Int) -> List<Ask> {
  var asks = List<Ask>()
  for place, allowed in @places(@casts[index]) {
    if @places(@team.entries[index].cast).has(place) { continue }

    var ask = Ask { allowed, paid_rivals: [], earlier_rivals: [] }
    for other, entry in @team.entries {
      if not @places(@casts[other]).has(place) { continue }
      if @places(entry.cast).has(place) {
        ask.paid_rivals.push(other)
      } else if other < index {
        ask.earlier_rivals.push(other)
      }
    }

    asks.push(ask)
  }

  asks
}

fn Ask.rivals(self) -> List<Int> { @paid_rivals + @earlier_rivals }

test "a place goes to those who paid for it, and then in the coach's order" (
  world: World,
  seed: u32,
) {
  case = each(world.case(), crowded_case(seed), tangled_case(seed))
  if case.breaks_a_limit(case.as_paid()) { return }

  // A routine is settled once its rivals are. Those that wait for each other in a ring never are.
  var survives = Map<Int, Bool>()
  all_asks = List.filled_by(case.casts.size, index => case.asks(index))
  for _ in case.casts {
    for index, cast in case.casts {
      asks = all_asks[index]
      if asks.all(ask => ask.rivals().all(rival => survives.has(rival))) {
        fits = asks.all(ask => ask.rivals().count(rival => survives[rival]) < ask.allowed)
        survives[index] = fits and case.plain_category(cast) is not none
      }
    }
  }

  routines = case.amended().routines
  for index, expected in survives { expect (routines[index].after is :qualifies(_)) == expected }
}

test "even in a ring, a routine only gives way for asking for a new place" (
  world: World,
  seed: u32,
) {
  case = each(world.case(), crowded_case(seed), tangled_case(seed))
  if case.breaks_a_limit(case.as_paid()) { return }

  routines = case.amended().routines
  for index, routine in routines {
    if routine.after is not :withdrawn(:over_limit(_, _)) { continue }
    expect case.asks(index).any(ask => {
      earlier_survivors = ask.earlier_rivals.count(rival => routines[rival].after is :qualifies(_))
      ask.paid_rivals.size + earlier_survivors >= ask.allowed
    })
  }
}

// Routines that compete for a few spare dancers and borrow each other's, often in rings. In half of
// these, some were over the limit as they were paid for.
pub fn tangled_case(seed: u32) -> Case {
  var rng = random.new(seed)
  var case = Case { rules: sample_rules(), team: Team { dancers: Map(), entries: [] } }
  allowed = 1 + rng.below(2)
  case.rules.max_entries_per_dancer = allowed
  case.rules.sizes["Small"].dancers = Span { min: 3, max: 4 }
  can_start_over_limit = rng.chance(0.5)
  routine_count = 12
  var numbers = List.filled_by(routine_count, number => number)
  rng.shuffle(edit numbers)
  for number in numbers {
    title = "routine {number}"
    var paid_cast: List<Text> = ["lead {number / allowed}", "partner {number / allowed}"]
    var cast = copy paid_cast
    wanted = [
      ("lead {(number / allowed) ^ 1}", 0.6),
      ("partner {rng.below(routine_count) / allowed}", 0.4),
      ("spare {rng.below(3)}", 0.4),
    ]
    for (name, chance) in wanted {
      if cast.has(name) or not rng.chance(chance) { continue }
      cast.push(name)
      if can_start_over_limit and rng.chance(0.3) {
        paid_cast.push(name)
      } else {
        leaver = "leaver {case.changes.size}"
        paid_cast.push(leaver)
        case.changes.push(swaps(leaver, name, title))
      }
    }

    for name in paid_cast + cast {
      case.team.dancers[name] = Dancer { family: "family", born: born_aged(12) }
    }

    case.casts.push(cast)
    case.team.entries.push(Entry { title, cast: paid_cast, paid: 0 })
  }

  case
}

// Results for the report's tests, with their rules. In the crowded one, a single withdrawal loses
// many awards.
pub fn varied_results(world: World, seed: u32) -> List<(Rules, Amendment)> {
  var crowded = crowded_case(seed)
  crowded.rules.awards = Map.of_pairs([
    ("any", Award {}),
    ("whole team", Award { min_routines: crowded.team.entries.size }),
  ])
  [world.case(), crowded].map(case => (case.rules, case.amended()))
}

// Counts the paid entries that had a size and a division, and that the limit applied to.
pub fn Case.paid_entries_under(self, limit: Limit) -> Int {
  @as_paid().count(paid => match limit {
    :dancer(name) => paid.cast.has(name)
    :dancer_in_size(name, size) => paid.cast.has(name) and paid.category.size == size
    :division(division) => paid.category.division == division
  })
}

// A place that too many routines need, and those of them with a better right than this one. Those
// that paid for it come first, and otherwise it goes by the coach's order.
data Wait { place: Text, allowed: Size, ahead: List<Int> }

// Returns each routine's waits.
fn Case.waits(self) -> List<List<Wait>> {
  paid_for = @team.entries.map(entry => @places(entry.cast))
  needed = @casts.map(cast => @places(cast))
  indexes = List.filled_by(needed.size, index => index)
  indexes.map(index => needed[index].filter_map((place, allowed) => {
    rank = (not paid_for[index].has(place), index)
    ahead = indexes.filter(
      other => needed[other].has(place) and (not paid_for[other].has(place), other) < rank
    )
    if ahead.size >= allowed { Wait { place, allowed, ahead } } else { none }
  }))
}

fn is_in_ring(waits: [List<Wait>], index: Int) -> Bool {
  var reached = Set<Int>(), pending: List<Int> = [index]
  while pending.pop() is some(next) {
    for other in waits[next].flat_map(wait => wait.ahead) {
      if reached.add(other) { pending.push(other) }
    }
  }

  reached.has(index)
}

fn Wait.is_lost(self, routines: [Routine]) -> Bool {
  @ahead.count(other => routines[other].after is :qualifies(_)) >= @allowed
}

test "outside a ring, a routine only gives way to survivors with a better right" (
  world: World,
  seed: u32,
) {
  case = each(world.case(), crowded_case(seed), tangled_case(seed))
  routines = case.amended().routines
  waits = case.waits()
  for index, routine in routines {
    if routine.after is :withdrawn(:over_limit(_, _)) and not is_in_ring(waits, index) {
      expect waits[index].any(wait => wait.is_lost(routines))
    }
  }
}

test "a routine that lost a place to a better right is given that as its reason" (
  world: World,
  seed: u32,
) {
  case = each(world.case(), crowded_case(seed), tangled_case(seed))
  routines = case.amended().routines
  for index, waits in case.waits() {
    :withdrawn(:over_limit(limit, _)) = routines[index].after else continue
    named = match limit {
      :dancer(name) | :division(name) => name
      :dancer_in_size(name, size) => "{name} in {size}"
    }

    lost = waits.filter(wait => wait.is_lost(routines)).map(wait => wait.place)
    expect lost.is_empty() or lost.has(named)
  }
}

test "of entries that were over a limit already, those listed first are kept" (world: World) {
  case = world.case()
  var kept = List<Entered>()
  for entered in case.as_paid() {
    if not case.breaks_a_limit(kept + [entered]) { kept.push(entered) }
  }

  expect case.entered(amend_early(case.rules, case.team, []).entries) == kept
}

test "just the awards that were lost are reported" (world: World) {
  case = world.case()
  amendment = case.amended()
  var expected = List<(Text, Text)>()
  for name, award in case.rules.awards {
    kept = eligible(award, case.entered(amendment.entries))
    for title in eligible(award, case.as_paid()) {
      if not kept.has(title) { expected.push((name, title)) }
    }
  }

  expect amendment.lost_awards.map(lost => (lost.award, lost.title)) == expected
}

test "the charges follow the price list and the deadlines" (world: World) {
  case = world.case()
  amendment = case.amended()
  refund_percent = case.passed_deadlines().map(it => it.refund_percent).min() else 100
  change_cents = case.passed_deadlines().map(it => it.change_fee.units).max() else 0
  var expected = List<(Text, Int)>()
  for routine in amendment.routines {
    if is_unchanged(routine) { continue }
    survives = routine.after is :qualifies(_)
    fee = if survives { case.plain_fee(routine.cast) } else { 0 }
    due = fee - routine.entry.paid.units
    var cents = if due < 0 { due * refund_percent / 100 } else { due }
    if survives { cents += change_cents }
    expected.push((routine.entry.title, cents))
  }

  expect amendment.charges.map(charge => (charge.title, charge.adjustment.units)) == expected
  expect amendment.team_adjustment.units == expected.sum(((_, cents)) => cents)
}

test "nobody gets back more than they paid, or pays for what they don't dance" (world: World) {
  case = world.case()
  amendment = case.amended()
  for routine in amendment.routines {
    entry = routine.entry
    survives = routine.after is :qualifies(_)
    shares = amendment.shares.filter(share => share.title == entry.title)
    if is_unchanged(routine) { expect shares == [] }
    for share in shares {
      expect share.family == case.team.dancers[share.dancer].family
    }

    for name in names {
      cents = shares.filter(share => share.dancer == name).sum(share => share.adjustment.units)
      expect cents >= -part_of(entry.paid, entry.cast, name)
      if not survives or not routine.cast.has(name) { expect cents <= 0 }
    }
  }
}

// A dancer's cents of an amount that a cast shares equally.
fn part_of(amount: Money, cast: [Text], name: Text) -> Int {
  position = cast.find(name) else return 0
  amount.units / cast.size + if position < amount.units % cast.size { 1 } else { 0 }
}

test "each dancer's share is within a cent of the fair one" (world: World) {
  // The next test checks what `leavers_pay` changes in these shares.
  amendment = Case { ..world.case(), leavers_pay: false }.amended()
  for routine in amendment.routines {
    entry = routine.entry
    charge = amendment.charges.first_where(it => it.title == entry.title) else continue
    shares = amendment.shares.filter(share => share.title == entry.title)
    dues = names.map(
      name => part_of(charge.fee, routine.cast, name) - part_of(entry.paid, entry.cast, name)
    )
    refunds = dues.filter(due => due < 0).sum()
    for index, name in names {
      cents = shares.filter(share => share.dancer == name).sum(share => share.adjustment.units)
      forfeited = cents - dues[index] - part_of(charge.change_fee, routine.cast, name)
      if dues[index] >= 0 {
        expect forfeited == 0
      } else {
        expect (forfeited * refunds - charge.forfeited.units * dues[index]).abs() < -refunds
      }
    }
  }
}

fn cents_for(amendment: Amendment, title: Text, name: Text) -> Int {
  own = amendment.shares.filter(share => share.title == title and share.dancer == name)
  own.sum(share => share.adjustment.units)
}

// Returns the result with `leavers_pay` and without it. With a steep fee, refunds often fall short.
fn with_and_without(world: World, steep_cents: u16) -> (Amendment, Amendment) {
  var case = world.case()
  change_fee = Money.units(each(0, Int(steep_cents)))
  case.rules.deadlines.push(Deadline { after: date("2026-12-01"), change_fee })
  (Case { ..case, leavers_pay: true }.amended(), Case { ..case, leavers_pay: false }.amended())
}

test "leavers pay equal parts of the change fee, as far as their refunds go" (
  world: World,
  steep_cents: u16,
) {
  (moved, plain) = with_and_without(world, steep_cents)
  for routine in plain.routines {
    charge = plain.charges.first_where(it => it.title == routine.entry.title) else continue
    var cents = Map.of(names, name => {
      (name, cents_for(plain, charge.title, name) - part_of(charge.change_fee, routine.cast, name))
    })

    // Deals out the fee a cent at a time, to the leavers and then what's unpaid to the new cast.
    leavers = routine.entry.cast.filter(name => not routine.cast.has(name))
    var unpaid = 0
    for cent in 0..charge.change_fee.units {
      if not leavers.is_empty() and cents[leavers[cent % leavers.size]] < 0 {
        cents[leavers[cent % leavers.size]] += 1
      } else {
        unpaid += 1
      }
    }

    for cent in 0..unpaid { cents[routine.cast[cent % routine.cast.size]] += 1 }
    for name in names { expect cents_for(moved, charge.title, name) == cents[name] }
  }
}

test "when leavers pay, only who pays changes, and never against the new cast" (
  world: World,
  steep_cents: u16,
) {
  (moved, plain) = with_and_without(world, steep_cents)
  expect Amendment { ..moved, shares: plain.shares, families: plain.families } == plain
  for routine in plain.routines {
    title = routine.entry.title
    for name in names {
      if routine.cast.has(name) {
        expect cents_for(moved, title, name) <= cents_for(plain, title, name)
      } else {
        expect cents_for(plain, title, name) <= cents_for(moved, title, name) <= 0
      }
    }
  }
}

test "the amended entries need no more amending" (world: World) {
  case = world.case()
  entries = case.amended().entries
  again = amend_early(case.rules, Team { ..case.team, entries }, [])
  expect again.entries == entries and again.charges == [] and again.lost_awards == []
}

type Requests = List<Steps> where it.size <= 3

test "over several requests, nobody gets back more than they paid" (world: World, later: Requests) {
  var case = world.case(), cents_paid = Map<(Text, Text), Int>()
  case.allow_substitutes()
  for entry in case.team.entries {
    for name in entry.cast {
      cents_paid[(entry.title, name)] = part_of(entry.paid, entry.cast, name)
    }
  }

  for next_steps in later + [[]] {
    amendment = case.amended()
    for share in amendment.shares {
      cents_paid.get_or_insert((share.title, share.dancer), 0) += share.adjustment.units
    }

    // Everyone has paid at least what the next request will take them to have paid.
    expect cents_paid.all((_, cents) => cents >= 0)
    for entry in amendment.entries {
      for name in entry.cast {
        expect (cents_paid.get((entry.title, name)) else 0) >= part_of(entry.paid, entry.cast, name)
      }
    }

    case.team.entries = amendment.entries
    case.casts = amendment.entries.map(entry => entry.cast)
    case.changes = []
    for step in next_steps { _ = case.add_step(step) }
  }
}
