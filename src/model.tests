// Runs `amend` on the competitions from generated_cases.tests, and checks it against
// plain_model.tests.
import ./amendments { Amendment, LateSubstitute }
import ./deadlines { Deadline }
import ./generated_cases {
  Exit, Index, Step, Steps, World, add_step, allow_substitutes, crowded_case, names, tangled_case,
}
import ./money { Money }
import ./plain_model { Case, Entered, eligible, is_in_ring, is_unchanged, part_of }
import ./roster { ChangeError }
import ./samples { amend_early, date }
import ./teams { Team }

type Requests = List<Steps> where it.size <= 3

// What one dancer owes for one routine.
fn cents_for(amendment: Amendment, title: Text, name: Text) -> Int {
  own = amendment.shares.filter(share => share.title == title and share.dancer == name)
  own.sum(share => share.adjustment.units)
}

// Returns the result with `leavers_pay` and without it. With a steep fee, refunds often fall short.
fn with_and_without(world: World, steep_cents: u16) -> (Amendment, Amendment) {
  var case = world.case()
  change_fee = Money.units(each(0, Int(steep_cents)))
  case.rules.deadlines.push(Deadline { after: date("2026-12-01"), change_fee })
  (Case { ..case, leavers_pay: true }.amended(), Case { ..case, leavers_pay: false }.amended())
}

test "a substitute is refused just if their deadline has passed" (world: World) {
  case = world.possibly_late_case()
  if case.has_late_substitute() {
    expect case.amended() fails LateSubstitute { .. }
  } else {
    expect case.amended() succeeds
  }
}

test "a change is refused just if it does nothing or lists a dancer twice" (
  world: World,
  step: Step,
) {
  var case = world.case()
  allow_substitutes(edit case)
  if add_step(edit case, step) {
    expect case.amended().routines.map(routine => routine.cast) == case.casts
  } else {
    case.changes.push(step.change())
    refused_number = {
      _ = case.amended()
      0
    } catch ChangeError(error) {
      error.number
    }

    expect refused_number == case.changes.size
  }
}

test "a dancer who drops out is in no entry, and owes nothing" (world: World, dancer: Index) {
  var case = world.case()
  if not add_step(edit case, :exit(Exit { dancer, substitute: none, routine: none })) { return }

  amendment = case.amended()
  expect amendment.entries.all(entry => not entry.cast.has(names[dancer]))
  expect amendment.shares.all(share => share.dancer != names[dancer] or share.adjustment < 0)
}

test "every routine that can compete does, in the right category" (world: World) {
  case = world.case()
  amendment = case.amended()
  survivors = case.entered(amendment.entries)
  expect amendment.routines.map(routine => routine.cast) == case.casts
  expect not case.breaks_a_limit(survivors)

  for routine in amendment.routines {
    expected = case.plain_category(routine.cast)
    if routine.after is :qualifies(category) {
      expect expected == category
    } else if expected is some(category) {
      expect case.breaks_a_limit(survivors + [Entered { title: "", cast: routine.cast, category }])
    }
  }
}

test "a routine that asks for no new place is never pushed out" (world: World) {
  case = world.case()
  if case.breaks_a_limit(case.as_paid()) { return }

  for routine in case.amended().routines {
    before = case.plain_category(routine.entry.cast) else continue
    after = case.plain_category(routine.cast) else continue
    is_limited = case.rules.sizes[after.size].max_entries_per_dancer is not none
    has_new_size = is_limited and after.size != before.size
    has_joiners = routine.cast.any(name => not routine.entry.cast.has(name))
    if after.division == before.division and not has_new_size and not has_joiners {
      expect routine.after is :qualifies(_)
    }
  }
}

test "a place goes to those who paid for it, and then in the coach's order" (
  world: World,
  seed: u32,
) {
  case = each(world.case(), crowded_case(seed), tangled_case(seed))
  if case.breaks_a_limit(case.as_paid()) { return }

  // A routine is settled once those ahead of it are. Those that wait for each other in a ring never
  // are.
  var survives = Map<Int, Bool>()
  all_waits = case.waits()
  for _ in case.casts {
    for index, cast in case.casts {
      waits = all_waits[index]
      if waits.all(wait => wait.ahead().all(other => survives.has(other))) {
        fits = waits.all(wait => wait.ahead().count(other => survives[other]) < wait.allowed)
        survives[index] = fits and case.plain_category(cast) is not none
      }
    }
  }

  routines = case.amended().routines
  for index, expected in survives { expect (routines[index].after is :qualifies(_)) == expected }
}

test "even in a ring, a routine only gives way for asking for a new place" (
  world: World,
  seed: u32,
) {
  case = each(world.case(), crowded_case(seed), tangled_case(seed))
  if case.breaks_a_limit(case.as_paid()) { return }

  routines = case.amended().routines
  for index, waits in case.waits() {
    if routines[index].after is not :withdrawn(:over_limit(_, _)) { continue }
    expect waits.any(wait => {
      earlier_survivors = wait.asking_ahead.count(other => routines[other].after is :qualifies(_))
      wait.paid_ahead.size + earlier_survivors >= wait.allowed
    })
  }
}

test "outside a ring, a routine only gives way to survivors with a better right" (
  world: World,
  seed: u32,
) {
  case = each(world.case(), crowded_case(seed), tangled_case(seed))
  routines = case.amended().routines
  waits = case.waits()
  for index, routine in routines {
    if routine.after is :withdrawn(:over_limit(_, _)) and not is_in_ring(waits, index) {
      expect waits[index].any(wait => wait.is_lost(routines))
    }
  }
}

test "a routine that lost a place to a better right is given that as its reason" (
  world: World,
  seed: u32,
) {
  case = each(world.case(), crowded_case(seed), tangled_case(seed))
  routines = case.amended().routines
  for index, waits in case.waits() {
    :withdrawn(:over_limit(limit, _)) = routines[index].after else continue
    named = match limit {
      :dancer(name) | :division(name) => name
      :dancer_in_size(name, size) => "{name} in {size}"
    }

    lost = waits.filter(wait => wait.is_lost(routines)).map(wait => wait.place)
    expect lost.is_empty() or lost.has(named)
  }
}

test "of entries that were over a limit already, those listed first are kept" (world: World) {
  case = world.case()
  var kept = List<Entered>()
  for entered in case.as_paid() {
    if not case.breaks_a_limit(kept + [entered]) { kept.push(entered) }
  }

  expect case.entered(amend_early(case.rules, case.team, []).entries) == kept
}

test "just the awards that were lost are reported" (world: World) {
  case = world.case()
  amendment = case.amended()
  var expected = List<(Text, Text)>()
  for name, award in case.rules.awards {
    kept = eligible(award, case.entered(amendment.entries))
    for title in eligible(award, case.as_paid()) {
      if not kept.has(title) { expected.push((name, title)) }
    }
  }

  expect amendment.lost_awards.map(lost => (lost.award, lost.title)) == expected
}

test "the charges follow the price list and the deadlines" (world: World) {
  case = world.case()
  amendment = case.amended()
  refund_percent = case.passed_deadlines().map(it => it.refund_percent).min() else 100
  change_cents = case.passed_deadlines().map(it => it.change_fee.units).max() else 0
  var expected = List<(Text, Int)>()
  for routine in amendment.routines {
    if is_unchanged(routine) { continue }
    survives = routine.after is :qualifies(_)
    fee = if survives { case.plain_fee(routine.cast) } else { 0 }
    due = fee - routine.entry.paid.units
    var cents = if due < 0 { due * refund_percent / 100 } else { due }
    if survives { cents += change_cents }
    expected.push((routine.entry.title, cents))
  }

  expect amendment.charges.map(charge => (charge.title, charge.adjustment.units)) == expected
  expect amendment.team_adjustment.units == expected.sum(((_, cents)) => cents)
}

test "nobody gets back more than they paid, or pays for what they don't dance" (world: World) {
  case = world.case()
  amendment = case.amended()
  for routine in amendment.routines {
    entry = routine.entry
    survives = routine.after is :qualifies(_)
    shares = amendment.shares.filter(share => share.title == entry.title)
    if is_unchanged(routine) { expect shares == [] }
    for share in shares {
      expect share.family == case.team.dancers[share.dancer].family
    }

    for name in names {
      cents = cents_for(amendment, entry.title, name)
      expect cents >= -part_of(entry.paid, entry.cast, name)
      if not survives or not routine.cast.has(name) { expect cents <= 0 }
    }
  }
}

test "each dancer's share is within a cent of the fair one" (world: World) {
  // The next test checks what `leavers_pay` changes in these shares.
  amendment = Case { ..world.case(), leavers_pay: false }.amended()
  for routine in amendment.routines {
    entry = routine.entry
    charge = amendment.charges.first_where(it => it.title == entry.title) else continue
    dues = names.map(
      name => part_of(charge.fee, routine.cast, name) - part_of(entry.paid, entry.cast, name)
    )
    refunds = dues.filter(due => due < 0).sum()
    for index, name in names {
      cents = cents_for(amendment, entry.title, name)
      forfeited = cents - dues[index] - part_of(charge.change_fee, routine.cast, name)
      if dues[index] >= 0 {
        expect forfeited == 0
      } else {
        expect (forfeited * refunds - charge.forfeited.units * dues[index]).abs() < -refunds
      }
    }
  }
}

test "leavers pay equal parts of the change fee, as far as their refunds go" (
  world: World,
  steep_cents: u16,
) {
  (moved, plain) = with_and_without(world, steep_cents)
  for routine in plain.routines {
    charge = plain.charges.first_where(it => it.title == routine.entry.title) else continue
    var cents = Map.of(names, name => {
      (name, cents_for(plain, charge.title, name) - part_of(charge.change_fee, routine.cast, name))
    })

    // Deals out the fee a cent at a time, to the leavers and then what's unpaid to the new cast.
    leavers = routine.entry.cast.filter(name => not routine.cast.has(name))
    var unpaid = 0
    for cent in 0..charge.change_fee.units {
      if not leavers.is_empty() and cents[leavers[cent % leavers.size]] < 0 {
        cents[leavers[cent % leavers.size]] += 1
      } else {
        unpaid += 1
      }
    }

    for cent in 0..unpaid { cents[routine.cast[cent % routine.cast.size]] += 1 }
    for name in names { expect cents_for(moved, charge.title, name) == cents[name] }
  }
}

test "when leavers pay, only who pays changes, and never against the new cast" (
  world: World,
  steep_cents: u16,
) {
  (moved, plain) = with_and_without(world, steep_cents)
  expect Amendment { ..moved, shares: plain.shares, families: plain.families } == plain
  for routine in plain.routines {
    title = routine.entry.title
    for name in names {
      if routine.cast.has(name) {
        expect cents_for(moved, title, name) <= cents_for(plain, title, name)
      } else {
        expect cents_for(plain, title, name) <= cents_for(moved, title, name) <= 0
      }
    }
  }
}

test "the amended entries need no more amending" (world: World) {
  case = world.case()
  entries = case.amended().entries
  again = amend_early(case.rules, Team { ..case.team, entries }, [])
  expect again.entries == entries and again.charges == [] and again.lost_awards == []
}

test "over several requests, nobody gets back more than they paid" (world: World, later: Requests) {
  var case = world.case(), cents_paid = Map<(Text, Text), Int>()
  allow_substitutes(edit case)
  for entry in case.team.entries {
    for name in entry.cast {
      cents_paid[(entry.title, name)] = part_of(entry.paid, entry.cast, name)
    }
  }

  for next_steps in later + [[]] {
    amendment = case.amended()
    for share in amendment.shares {
      cents_paid.get_or_insert((share.title, share.dancer), 0) += share.adjustment.units
    }

    // Everyone has paid at least what the next request will take them to have paid.
    expect cents_paid.all((_, cents) => cents >= 0)
    for entry in amendment.entries {
      for name in entry.cast {
        expect (cents_paid.get((entry.title, name)) else 0) >= part_of(entry.paid, entry.cast, name)
      }
    }

    case.team.entries = amendment.entries
    case.casts = amendment.entries.map(entry => entry.cast)
    case.changes = []
    for step in next_steps { _ = add_step(edit case, step) }
  }
}
