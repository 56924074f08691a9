// The library's main call, `amend`.
import json { Json }
import time { Date }
import ./awards { LostAward, lists_every_loss, lost_awards }
import ./charges { Charge, charge_for, fee_for, list_price, total_of }
import ./deadlines { bars_substitutes }
import ./entry_limits { applies_to, are_within_limits, entry_count }
import ./families { Balances, by_family, owed_by }
import ./money { Money }
import ./organizer { Limit, Rules, RulesError }
import ./roster { Change, cast_after }
import ./routines { Routine, reclassify }
import ./shares {
  Share, divides_fairly, fair_shares_harm_nobody, fair_shares_spare_new_cast, harm_nobody,
  shares_of, spares_new_cast,
}
import ./teams { Entry, Team, TeamError }

// Roster changes that are sent to the organizer together.
pub data Request {
  submitted: Date,
  changes: List<Change>,
  leavers_pay_change_fee: Bool = false,  // Take a routine's change fee out of its leavers' refunds.
}

pub data Amendment {
  entries: List<Entry>,     // The surviving entries, as they stand once the charges are settled.
  routines: List<Routine>,  // One for each paid entry, in the same order.
  lost_awards: List<LostAward>,
  charges: List<Charge>,   // One for each affected routine.
  team_adjustment: Money,  // What the team owes the organizer, or if it's negative, gets back.
  shares: List<Share>,     // Each dancer's part of each charge.
  families: Balances,      // Each family's part of the team's adjustment.
}

Request is Json { omits_defaults = true }
Amendment is Json

pub data LateSubstitute { title: Text, dancer: Text }

LateSubstitute is Shown {
  fn text(self) -> Text {
    "{@dancer} can't join {@title}, as the deadline for substitutes has passed"
  }
}

// Works out what the roster changes do to the team's paid entries.
pub fn amend(rules: Rules, team: Team, request: Request) -> Amendment {
  spec is_too_late = bars_substitutes(rules.deadlines, request.submitted)

  // The input. A result only comes from sound input, and that isn't refused.
  claim (fails RulesError(_)) == not rules.is_sound()
  claim if fails TeamError(_) { not team.is_sound(rules.age.on) }
  claim if succeeds { team.is_sound(rules.age.on) and hides_nothing(rules, team) }

  // The casts. No entry goes missing, and nobody joins after the deadline for substitutes. One who
  // is in time isn't refused as late.
  claim if succeeds {
    result.routines.map(routine => routine.entry) == team.entries
  }

  claim if succeeds { result.has_right_casts(team, request.changes) }
  claim if succeeds and is_too_late {
    every routine in result.routines { routine.has_no_substitute() }
  }

  claim if fails LateSubstitute(_) { is_too_late and adds_a_substitute(team, request.changes) }

  // The routines that go on, and those that are withdrawn.
  claim if succeeds { result.has_true_standings(rules, team) }
  claim if succeeds { are_within_limits(rules, result.routines) }
  claim if succeeds { result.enters_just_the_survivors(rules) }

  // The awards. Just those that were lost are listed, each with a true reason.
  claim if succeeds { lists_every_loss(result.lost_awards, rules, result.routines) }
  claim if succeeds {
    every loss in result.lost_awards { loss.is_true(rules, result.routines) }
  }

  // The money, from the organizer's charges to the team, the dancers and their families.
  claim if succeeds { result.has_right_charges(rules, request.submitted) }
  claim if succeeds {
    result.team_adjustment == result.charges.sum(charge => charge.adjustment)
  }

  claim if succeeds { result.has_fair_shares(team, request.leavers_pay_change_fee) }
  claim if succeeds {
    every routine in result.routines { harm_nobody(result.shares, routine) }
  }

  claim if succeeds { result.bills_each_family_its_shares() }
  claim if succeeds { result.families.values().sum() == result.team_adjustment }

  // Picking can foresee the routines and the lost awards, without working out the money.
  claim if succeeds {
    result.routines == routines_after(rules, team, request.changes)
  }

  claim if succeeds { result.lost_awards == lost_awards(rules, result.routines) }

  rules.validate()
  team.validate(rules.age.on)

  routines = routines_after(rules, team, request.changes)
  proof entry_limits.no_limit_is_overlooked(rules, routines)
  terms = deadlines.terms_on(rules.deadlines, request.submitted)
  if not terms.allows_substitutes { refuse_substitutes(routines) }

  affected = routines.filter(routine => routine.is_affected())
  charges = affected.map(routine => charge_for(rules, terms, routine))
  shares = shares_of(team, affected, charges, request.leavers_pay_change_fee)
  prove every index, routine in affected { harm_nobody(shares, routine) } by {
    fair_shares_harm_nobody(shares, routine, charges[index], request.leavers_pay_change_fee)
  }

  Amendment {
    entries: surviving_entries(rules, routines),
    routines,
    lost_awards: lost_awards(rules, routines),
    charges,
    team_adjustment: total_of(charges),
    shares,
    families: by_family(team, shares),
  }
}

// Makes the changes, reclassifies each routine, and withdraws those that would break a limit.
pub fn routines_after(rules: Rules, team: Team, changes: [Change]) -> List<Routine> {
  proved require rules.is_unambiguous() and team.is_sound(rules.age.on)

  entry_limits.enforce(rules, reclassify(rules, team, roster.casts_after(team, changes)))
}

// Forfeits and change fees are spent, so only the new fee counts as paid toward a later change.
fn surviving_entries(rules: Rules, routines: [Routine]) -> List<Entry> {
  survivors = routines.filter(routine => routine.after is :qualifies(_))
  survivors.map(routine => {
    // Even the order of an unaffected cast is kept, since it says who paid the odd cents.
    if not routine.is_affected() { return routine.entry }
    Entry { title: routine.entry.title, cast: routine.cast, paid: fee_for(rules, routine) }
  })
}

fn refuse_substitutes(routines: [Routine]) {
  claim succeeds == every routine in routines { routine.has_no_substitute() }

  for routine in routines {
    joiners = routine.joiners()
    if joiners.first() is some(dancer) {
      fail LateSubstitute { title: routine.entry.title, dancer }
    }
  }
}

// The terms of `amend`'s claims follow, in the same order.

// No award's list of sizes or divisions shuts out every routine, which would hide a loss. No
// family's name is blank or has a stray space at either end, which would merge or split a bill
// unseen.
spec fn hides_nothing(rules: Rules, team: Team) -> Bool {
  (every _, award in rules.awards { award.admits_a_category(rules) })
    and (every _, dancer in team.dancers { dancer.has_trimmed_family() })
}

// Each cast is the one that the changes leave, and has no stranger and nobody twice.
spec fn Amendment.has_right_casts(self, team: Team, changes: [Change]) -> Bool {
  every routine in @routines {
    routine.cast == cast_after(routine.entry, changes) and team.can_field(routine.cast)
  }
}

spec fn adds_a_substitute(team: Team, changes: [Change]) -> Bool {
  any entry in team.entries {
    any name in cast_after(entry, changes) { not entry.cast.has(name) }
  }
}

// A routine either fits exactly one size and one division, or is withdrawn for a true reason. What
// it was before the changes, which decides the awards that it had, is right too.
spec fn Amendment.has_true_standings(self, rules: Rules, team: Team) -> Bool {
  every routine in @routines {
    rules.gives(team.births(routine.entry.cast), routine.before) and match routine.after {
      :qualifies(category) => rules.fits_only(team.births(routine.cast), category)
      :withdrawn(:over_limit(limit, allowed)) => {
        is_full = entry_count(@routines, limit) == allowed
        is_full and applies_to(rules, team, routine.cast, limit, allowed)
      }
      :withdrawn(reason) => rules.rules_out(team.births(routine.cast), reason)
    }
  }
}

// The amended entries are just the routines that qualify. One that changed is paid up at its new
// price.
spec fn Amendment.enters_just_the_survivors(self, rules: Rules) -> Bool {
  survivors = @routines.filter(routine => routine.after is :qualifies(_))
  @entries.size == survivors.size and every index, routine in survivors {
    entry = @entries[index]
    if routine.is_unchanged() {
      entry == routine.entry
    } else {
      entry.title == routine.entry.title
        and entry.cast == routine.cast
        and entry.paid.units == list_price(rules, routine)
    }
  }
}

spec fn Amendment.changed_routines(self) -> [Routine] {
  @routines.filter(routine => not routine.is_unchanged())
}

// There's one charge for each routine that changed or was withdrawn, and no other.
spec fn Amendment.has_right_charges(self, rules: Rules, submitted: Date) -> Bool {
  changed = @changed_routines()
  in_force = deadlines.terms_on(rules.deadlines, submitted)
  @charges.size == changed.size and every index, charge in @charges {
    charge.is_right(rules, in_force, changed[index]) and charge.does_no_harm(changed[index])
  }
}

// Each dancer has their own part of each charge, on their own family's bill, and no other share.
spec fn Amendment.has_fair_shares(self, team: Team, leavers_pay: Bool) -> Bool {
  changed = @changed_routines()
  @charges.size == changed.size
    and (every index, routine in changed {
      divides_fairly(@shares, routine, @charges[index], leavers_pay)
    })
    and (every share in @shares {
      share.is_on_own_bill(team) and any charge in @charges { charge.title == share.title }
    })
}

spec fn Amendment.bills_each_family_its_shares(self) -> Bool {
  every family: Text { (@families.get(family) else 0) == owed_by(@shares, family) }
}

// Compares the result when leavers pay the change fee with the result when they don't.
pub proof fn leavers_only_take_over_the_fee(
  rules: Rules,
  team: Team,
  request: Request,
  moved: Amendment,
  plain: Amendment,
) {
  require identical(moved, amend(rules, team, Request { ..request, leavers_pay_change_fee: true }))
  require identical(plain, amend(rules, team, Request { ..request, leavers_pay_change_fee: false }))

  // It only changes who pays.
  claim identical(moved, Amendment { ..plain, shares: moved.shares, families: moved.families })

  // Nobody in a routine's new cast pays more for it.
  claim every routine in plain.routines { spares_new_cast(moved.shares, plain.shares, routine) }

  changed = plain.changed_routines()
  prove moved.routines == plain.routines and moved.charges == plain.charges
  prove every index, routine in changed {
    spares_new_cast(moved.shares, plain.shares, routine)
  } by {
    fair_shares_spare_new_cast(moved.shares, plain.shares, routine, plain.charges[index])
  }
}
