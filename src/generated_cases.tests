// Generates small competitions. A World varies everything, and the other three generators each
// reach something that it seldom does.
import random
import time { Date }
import ./generated_rules { Organizer }
import ./money { Money }
import ./organizer { Award, Span }
import ./plain_model { Case }
import ./roster { Change }
import ./samples { born_aged, joins, leaves, sample_rules, swaps }
import ./teams { Dancer, Entry, Team }

// What a dancer does in one routine. A joiner replaces a leaver, if there's one left to replace.
type Part = stays | absent | leaves | joins
pub type Index = Int where 0 <= it <= 5
type DaysOld = Int where 3000 <= it <= 6000

data Sketch { parts: [Part; 6], paid_cents: u16 }
type Sketches = List<Sketch> where it.size <= 6

// A further change, which sees the ones before it.
pub type Step = exit(Exit) | join(dancer: Index, routine: Index)

// A leave or a swap. Without a routine, it's from all of the dancer's.
pub data Exit { dancer: Index, substitute: Index?, routine: Index? }
pub type Steps = List<Step> where it.size <= 8

pub data World {
  organizer: Organizer,
  days_old: [DaysOld; 6],
  sketches: Sketches,
  steps: Steps,
  leavers_pay: Bool,
}

pub const names: List<Text> = ["a", "b", "c", "d", "e", "f"]

// Returns a case that `amend` has to accept.
pub fn World.case(self) -> Case {
  var case = @possibly_late_case()
  if case.has_late_substitute() { allow_substitutes(edit case) }
  case
}

pub fn World.possibly_late_case(self) -> Case {
  var case = Case { rules: @organizer.rules(), team: Team { dancers: Map(), entries: [] } }
  case.leavers_pay = @leavers_pay
  for index, name in names {
    born = Date.from_day_number(case.rules.age.on.day_number() - @days_old[index])
    case.team.dancers[name] = Dancer { family: "family {index % 4}", born }
  }

  for index, sketch in @sketches { add_routine(edit case, "routine {index}", sketch) }
  for step in @steps { _ = add_step(edit case, step) }
  case
}

pub fn allow_substitutes(edit case: Case) {
  for edit deadline in case.rules.deadlines { deadline.allows_substitutes = true }
}

fn add_routine(edit case: Case, title: Text, sketch: Sketch) {
  var joiners = List<Text>(), paid_cast = List<Text>(), cast = List<Text>()
  for index, name in names {
    if sketch.parts[index] is :joins { joiners.push(name) }
  }

  for index, name in names {
    if sketch.parts[index] is :absent | :joins { continue }
    paid_cast.push(name)
    if sketch.parts[index] is :stays {
      cast.push(name)
    } else if joiners.pop() is some(joiner) {
      cast.push(joiner)
      case.changes.push(swaps(name, joiner, title))
    } else {
      case.changes.push(leaves(name, title))
    }
  }

  if paid_cast.is_empty() { return }
  case.team.entries.push(Entry { title, cast: paid_cast, paid: Money.units(sketch.paid_cents) })
  case.casts.push(cast)
}

fn Exit.title(self) -> Text? { @routine.map(index => "routine {index}") }

pub fn Step.change(self) -> Change {
  match self {
    :join(dancer, routine) => joins(names[dancer], "routine {routine}")
    :exit(exit) => {
      substitute = exit.substitute else return leaves(names[exit.dancer], exit.title())
      swaps(names[exit.dancer], names[substitute], exit.title())
    }
  }
}

fn Step.new_cast(self, title: Text, cast: [Text]) -> List<Text> {
  match self {
    :join(dancer, routine) => if title == "routine {routine}" { return cast + [names[dancer]] }
    :exit(exit) => if exit.title() is none or exit.title() == title {
      return cast.filter_map(name => {
        if name == names[exit.dancer] { names[try exit.substitute] } else { name }
      })
    }
  }

  cast
}

// Adds the change and returns true, unless it changes nothing or would list a dancer twice.
pub fn add_step(edit case: Case, step: Step) -> Bool {
  var casts = List<List<Text>>()
  for index, entry in case.team.entries {
    cast = step.new_cast(entry.title, case.casts[index])
    if Set.of(cast).size < cast.size { return false }
    casts.push(cast)
  }

  if casts == case.casts { return false }
  case.casts = casts
  case.changes.push(step.change())
  true
}

// Solos and duets that were paid for within tight limits, and then recast, so that several want the
// same places. A World seldom has that.
pub fn crowded_case(seed: u32) -> Case {
  var rng = random.new(seed)
  var case = Case { rules: sample_rules(), team: Team { dancers: Map(), entries: [] } }
  case.rules.max_entries_per_dancer = 1 + rng.below(2)
  case.rules.sizes["Solo"].max_entries_per_dancer = 1
  for _, edit division in case.rules.divisions { division.max_entries = 2 + rng.below(6) }
  for number in 0..14 {
    case.team.dancers["dancer {number}"] = Dancer {
      family: "family",
      born: born_aged(10 + number % 6),
    }
  }

  dancers = case.team.dancers.keys()
  for number in 0..12 {
    entry = Entry {
      title: "routine {number}",
      cast: rng.sample(dancers, 1 + rng.below(2)),
      paid: 0,
    }

    if case.breaks_a_limit(case.entered(case.team.entries + [entry])) { continue }

    var cast = copy entry.cast
    for position, dancer in entry.cast {
      substitute = dancers[rng.below(dancers.size)]
      if cast.has(substitute) or rng.chance(0.4) { continue }
      cast[position] = substitute
      case.changes.push(swaps(dancer, substitute, entry.title))
    }

    case.casts.push(cast)
    case.team.entries.push(entry)
  }

  case
}

// Routines that compete for a few spare dancers and borrow each other's, often in rings. In half of
// these, some were over the limit as they were paid for.
pub fn tangled_case(seed: u32) -> Case {
  var rng = random.new(seed)
  var case = Case { rules: sample_rules(), team: Team { dancers: Map(), entries: [] } }
  allowed = 1 + rng.below(2)
  case.rules.max_entries_per_dancer = allowed
  case.rules.sizes["Small"].dancers = Span { min: 3, max: 4 }
  can_start_over_limit = rng.chance(0.5)
  routine_count = 12
  var numbers = List.filled_by(routine_count, number => number)
  rng.shuffle(edit numbers)
  for number in numbers {
    title = "routine {number}"
    var paid_cast: List<Text> = ["lead {number / allowed}", "partner {number / allowed}"]
    var cast = copy paid_cast
    wanted = [
      ("lead {(number / allowed) ^ 1}", 0.6),
      ("partner {rng.below(routine_count) / allowed}", 0.4),
      ("spare {rng.below(3)}", 0.4),
    ]
    for (name, chance) in wanted {
      if cast.has(name) or not rng.chance(chance) { continue }
      cast.push(name)
      if can_start_over_limit and rng.chance(0.3) {
        paid_cast.push(name)
      } else {
        leaver = "leaver {case.changes.size}"
        paid_cast.push(leaver)
        case.changes.push(swaps(leaver, name, title))
      }
    }

    for name in paid_cast + cast {
      case.team.dancers[name] = Dancer { family: "family", born: born_aged(12) }
    }

    case.casts.push(cast)
    case.team.entries.push(Entry { title, cast: paid_cast, paid: 0 })
  }

  case
}

// Groups near the edges of their categories, under limits that are about full, so that a pick often
// frees a place for one routine or takes it from another.
pub fn tight_case(seed: u32) -> Case {
  var rng = random.new(seed)
  var case = Case { rules: sample_rules(), team: Team { dancers: Map(), entries: [] } }
  case.rules.max_entries_per_dancer = 2 + rng.below(4)
  for _, edit size in case.rules.sizes { size.max_entries_per_dancer = 1 + rng.below(3) }
  for _, edit division in case.rules.divisions { division.max_entries = 1 + rng.below(5) }
  for number in 0..12 {
    born = born_aged(8 + rng.below(9))
    case.team.dancers["dancer {number}"] = Dancer { family: "family {number % 5}", born }
  }

  for number in 0..7 {
    cast = rng.sample(case.team.dancers.keys(), 1 + rng.below(6))
    case.team.entries.push(Entry { title: "routine {number}", cast, paid: 200 })
    case.casts.push(cast)
  }

  for number in 0..rng.below(4) {
    case.rules.awards["award {number}"] = Award {
      sizes: rng.sample(case.rules.sizes.keys(), 1 + rng.below(4)),
      divisions: rng.sample(case.rules.divisions.keys(), 1 + rng.below(3)),
      min_dancers: rng.below(7),
      min_routines: rng.below(4),
    }
  }

  case
}
