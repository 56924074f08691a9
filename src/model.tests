// Runs `amend` on small generated competitions, and checks it against plain restatements of the
// rules, which call none of the library's own helpers.
import time { Date }
import ./ages { AgeRule, Basis, Rounding }
import ./amendments { Amendment }
import ./deadlines { Deadline }
import ./money { Money, Percent }
import ./organizer { Award, Category, Rules, Standing }
import ./roster { Change, ChangeError }
import ./routines { Routine }
import ./samples { amend_early, date, leaves, sample_rules, swaps }
import ./teams { Dancer, Entry, Team }

// What a dancer does in one routine. A joiner replaces a leaver, if there's one left to replace.
type Part = stays | absent | leaves | joins
type Few = Int where 0 <= it <= 4
type Index = Int where 0 <= it <= 5
type DaysOld = Int where 3000 <= it <= 6000

data Sketch { parts: [Part; 6], paid_cents: u16 }
type Sketches = List<Sketch> where it.size <= 6

// A further change, which sees the ones before it. Without a routine, it's to all of the dancer's.
data Step { dancer: Index, substitute: Index?, routine: Index? }
type Steps = List<Step> where it.size <= 8

data World {
  days_old: [DaysOld; 6],
  sketches: Sketches,
  steps: Steps,
  rounding: Rounding,
  basis: Basis,
  per_dancer: Few?,
  solos: Few?,
  per_division: Few?,
  refund_percent: Percent,
  change_cents: u8,
  award_dancers: Few,
  award_routines: Few,
}

// `casts` are the ones that the changes should leave.
data Case { rules: Rules, team: Team, changes: List<Change> = [], casts: List<List<Text>> = [] }

const names: List<Text> = ["a", "b", "c", "d", "e", "f"]

fn World.rules(self) -> Rules {
  var rules = sample_rules()
  rules.age = AgeRule { ..rules.age, rounding: @rounding, basis: @basis }
  rules.max_entries_per_dancer = @per_dancer
  rules.sizes["Solo"].max_entries_per_dancer = @solos
  for name in rules.divisions.keys() { rules.divisions[name].max_entries = @per_division }
  change_fee = Money.units(@change_cents)
  rules.deadlines = [
    Deadline { after: date("2026-12-01"), refund_percent: @refund_percent, change_fee },
  ]
  rules.awards["Cup"] = Award {
    divisions: ["Junior", "Teen"],
    min_dancers: @award_dancers,
    min_routines: @award_routines,
  }

  rules
}

fn World.case(self) -> Case {
  var case = Case { rules: @rules(), team: Team { dancers: Map(), entries: [] } }
  for index, name in names {
    born = Date.from_day_number(case.rules.age.on.day_number() - @days_old[index])
    case.team.dancers[name] = Dancer { family: "family {index % 4}", born }
  }

  for index, sketch in @sketches { case.add_routine("routine {index}", sketch) }
  for step in @steps { _ = case.add_step(step) }
  case
}

fn Case.add_routine(edit self, title: Text, sketch: Sketch) {
  var joiners = List<Text>(), paid_cast = List<Text>(), cast = List<Text>()
  for index, name in names {
    if sketch.parts[index] is :joins { joiners.push(name) }
  }

  for index, name in names {
    if sketch.parts[index] is :absent | :joins { continue }
    paid_cast.push(name)
    if sketch.parts[index] is :stays {
      cast.push(name)
    } else if joiners.pop() is some(joiner) {
      cast.push(joiner)
      @changes.push(swaps(name, joiner, title))
    } else {
      @changes.push(leaves(name, title))
    }
  }

  if paid_cast.is_empty() { return }
  @team.entries.push(Entry { title, cast: paid_cast, paid: Money.units(sketch.paid_cents) })
  @casts.push(cast)
}

fn Step.title(self) -> Text? { @routine.map(index => "routine {index}") }

fn Step.change(self) -> Change {
  substitute = @substitute else return leaves(names[@dancer], @title())
  swaps(names[@dancer], names[substitute], @title())
}

// Adds the change and returns true, unless it changes nothing or would list a dancer twice.
fn Case.add_step(edit self, step: Step) -> Bool {
  dancer = names[step.dancer]
  var casts = List<List<Text>>()
  for index, entry in @team.entries {
    applies = step.title() is none or step.title() == entry.title
    var cast = List<Text>()
    for name in @casts[index] {
      if name != dancer or not applies {
        cast.push(name)
      } else if step.substitute is some(substitute) {
        cast.push(names[substitute])
      }
    }

    if Set.of(cast).size < cast.size { return false }
    casts.push(cast)
  }

  if casts == @casts { return false }
  @casts = casts
  @changes.push(step.change())
  true
}

// Whether the routine goes on with the dancers who paid for it, in any order.
fn is_unchanged(routine: Routine) -> Bool {
  routine.after is :qualifies(_) and routine.cast.sorted() == routine.entry.cast.sorted()
}

fn Case.amended(self) -> Amendment { amend_early(@rules, @team, @changes) }

// An age on 2027-01-01, in 365ths of a year. There's no leap day within a year of that date.
fn plain_age(born: Date, basis: Basis) -> Int {
  if born.month == 1 and born.day == 1 { return (2027 - born.year) * 365 }
  birthday = Date.of(2026, born.month, born.day) else date("2026-03-01")
  (2026 - born.year) * 365 + if basis is :exact { 366 - birthday.day_of_year() } else { 0 }
}

fn Case.plain_category(self, cast: [Text]) -> Category? {
  size = match cast.size {
    0 | 3 => return none
    1 => "Solo"
    2 => "Duet"
    4 => "Small"
    else => "Large"
  }

  total = cast.sum(name => plain_age(@team.dancers[name].born, @rules.age.basis))
  mean = F64(total) / F64(365 * cast.size)
  rounded = match @rules.age.rounding {
    :down => mean.floor()
    :half_up => mean.round()
    :up => mean.ceil()
  }

  age = rounded.to_int() else panic("an age is finite")
  division = match age {
    9..=11 => "Junior"
    12..=14 => "Teen"
    15..=19 => "Senior"
    else => return none
  }

  Category { size, division, age }
}

data Entered { title: Text, cast: List<Text>, category: Category }

fn Case.as_paid(self) -> List<Entered> { @entered(@team.entries) }

fn Case.entered(self, entries: [Entry]) -> List<Entered> {
  entries.filter_map(entry => Entered {
    title: entry.title,
    cast: entry.cast,
    category: try @plain_category(entry.cast),
  })
}

fn is_over(count: Int, limit: Few?) -> Bool { limit is some(allowed) and count > allowed }

fn World.breaks_a_limit(self, entered: [Entered]) -> Bool {
  names.any(name => {
    own = entered.filter(it => it.cast.has(name))
    is_over(own.size, @per_dancer) or is_over(own.count(it => it.cast.size == 1), @solos)
  })
    or entered
      .group_by(it => it.category.division)
      .any((_, group) => is_over(group.size, @per_division))
}

fn World.eligible(self, entered: [Entered]) -> List<Text> {
  counted = entered.filter(it => it.category.age <= 14 and it.cast.size >= @award_dancers)
  if counted.size >= @award_routines { counted.map(it => it.title) } else { [] }
}

test "a change is refused just if it does nothing or lists a dancer twice" (
  world: World,
  step: Step,
) {
  var case = world.case()
  if case.add_step(step) {
    expect case.amended().routines.map(routine => routine.cast) == case.casts
  } else {
    case.changes.push(step.change())
    refused_number = {
      _ = case.amended()
      0
    } catch ChangeError(error) {
      error.number
    }

    expect refused_number == case.changes.size
  }
}

test "a dancer who drops out is in no entry, and owes nothing" (world: World, dancer: Index) {
  var case = world.case()
  if not case.add_step(Step { dancer, substitute: none, routine: none }) { return }

  amendment = case.amended()
  expect amendment.entries.all(entry => not entry.cast.has(names[dancer]))
  expect amendment.shares.all(share => share.dancer != names[dancer] or share.adjustment < 0)
}

test "every routine that can compete does, in the right category" (world: World) {
  case = world.case()
  amendment = case.amended()
  survivors = case.entered(amendment.entries)
  expect amendment.routines.map(routine => routine.cast) == case.casts
  expect not world.breaks_a_limit(survivors)

  for routine in amendment.routines {
    expected = case.plain_category(routine.cast)
    if routine.after is :qualifies(category) {
      expect expected == category
    } else if expected is some(category) {
      expect world.breaks_a_limit(survivors + [Entered { title: "", cast: routine.cast, category }])
    }
  }
}

test "a routine that asks for no new place is never pushed out" (world: World) {
  case = world.case()
  if world.breaks_a_limit(case.as_paid()) { return }

  for routine in case.amended().routines {
    before = case.plain_category(routine.entry.cast) else continue
    after = case.plain_category(routine.cast) else continue
    is_new_solo = after.size == "Solo" and before.size != "Solo"
    has_joiners = routine.cast.any(name => not routine.entry.cast.has(name))
    if after.division == before.division and not is_new_solo and not has_joiners {
      expect routine.after is :qualifies(_)
    }
  }
}

test "just the awards that were lost are reported" (world: World) {
  case = world.case()
  amendment = case.amended()
  kept = world.eligible(case.entered(amendment.entries))
  expect amendment.lost_awards.map(lost => lost.title)
    == world.eligible(case.as_paid()).filter(title => not kept.has(title))
}

test "the team's adjustment follows the price list" (world: World) {
  amendment = world.case().amended()
  var cents = 0
  for routine in amendment.routines {
    survives = routine.after is :qualifies(_)
    if is_unchanged(routine) { continue }
    fee = if survives { [0, 100, 150, 0, 220, 200, 240][routine.cast.size] * 100 } else { 0 }
    due = fee - routine.entry.paid.units
    cents += if due < 0 { due * world.refund_percent / 100 } else { due }
    if survives { cents += world.change_cents }
  }

  expect amendment.team_adjustment.units == cents
}

test "nobody gets back more than they paid, or pays for what they don't dance" (world: World) {
  case = world.case()
  amendment = case.amended()
  for routine in amendment.routines {
    entry = routine.entry
    survives = routine.after is :qualifies(_)
    shares = amendment.shares.filter(share => share.title == entry.title)
    if is_unchanged(routine) { expect shares == [] }
    for share in shares {
      expect share.family == case.team.dancers[share.dancer].family
    }

    for name in names {
      cents = shares.filter(share => share.dancer == name).sum(share => share.adjustment.units)
      expect cents >= -part_of(entry.paid, entry.cast, name)
      if not survives or not routine.cast.has(name) { expect cents <= 0 }
    }
  }
}

// A dancer's cents of an amount that a cast shares equally.
fn part_of(amount: Money, cast: [Text], name: Text) -> Int {
  position = cast.find(name) else return 0
  amount.units / cast.size + if position < amount.units % cast.size { 1 } else { 0 }
}

test "each dancer's share is within a cent of the fair one" (world: World) {
  amendment = world.case().amended()
  for routine in amendment.routines {
    entry = routine.entry
    charge = amendment.charges.first_where(it => it.title == entry.title) else continue
    shares = amendment.shares.filter(share => share.title == entry.title)
    dues = names.map(
      name => part_of(charge.fee, routine.cast, name) - part_of(entry.paid, entry.cast, name)
    )
    refunds = dues.filter(due => due < 0).sum()
    for index, name in names {
      cents = shares.filter(share => share.dancer == name).sum(share => share.adjustment.units)
      forfeited = cents - dues[index] - part_of(charge.change_fee, routine.cast, name)
      if dues[index] >= 0 {
        expect forfeited == 0
      } else {
        expect (forfeited * refunds - charge.forfeited.units * dues[index]).abs() < -refunds
      }
    }
  }
}

test "the amended entries need no more amending" (world: World) {
  case = world.case()
  entries = case.amended().entries
  again = amend_early(case.rules, Team { ..case.team, entries }, [])
  expect again.entries == entries and again.charges == [] and again.lost_awards == []
}
