// The library's main call, `amend`.
import json { Json }
import time { Date }
import ./awards { LostAward, lists_every_loss, lost_awards }
import ./charges { Charge, charge_for, fee_for, list_price, total_of }
import ./deadlines
import ./entry_limits { applies_to, are_within_limits, entry_count }
import ./families { Balances, by_family, owed_by }
import ./money { Money }
import ./organizer { Limit, Rules, RulesError }
import ./roster { Change, cast_after }
import ./routines { Routine, reclassify }
import ./shares {
  Share, divides_fairly, fair_shares_harm_nobody, fair_shares_spare_new_cast, harm_nobody,
  shares_of, spares_new_cast,
}
import ./teams { Entry, Team, TeamError }

// Roster changes that are sent to the organizer together.
pub data Request {
  submitted: Date,
  changes: List<Change>,
  leavers_pay_change_fee: Bool = false,  // Take a routine's change fee out of its leavers' refunds.
}

pub data Amendment {
  entries: List<Entry>,     // The surviving entries, as they stand once the charges are settled.
  routines: List<Routine>,  // One for each paid entry, in the same order.
  lost_awards: List<LostAward>,
  charges: List<Charge>,   // One for each affected routine.
  team_adjustment: Money,  // What the team owes the organizer, or if it's negative, gets back.
  shares: List<Share>,     // Each dancer's part of each charge.
  families: Balances,      // Each family's part of the team's adjustment.
}

Request is Json { omits_defaults = true }
Amendment is Json

pub data LateSubstitute { title: Text, dancer: Text }

LateSubstitute is Shown {
  fn text(self) -> Text {
    "{@dancer} can't join {@title}, as the deadline for substitutes has passed"
  }
}

// Works out what the roster changes do to the team's paid entries.
pub fn amend(rules: Rules, team: Team, request: Request) -> Amendment {
  // No entry goes missing.
  claim if succeeds {
    result.routines.map(routine => routine.entry) == team.entries
  }

  // Each cast is the one that the changes leave, and has no stranger and nobody twice.
  claim if succeeds {
    every routine in result.routines {
      routine.cast == cast_after(routine.entry, request.changes) and team.can_field(routine.cast)
    }
  }

  // The amended entries are just the routines that qualify. One that changed is paid up at its new
  // price.
  claim if succeeds {
    survivors = result.routines.filter(routine => routine.after is :qualifies(_))
    result.entries.size == survivors.size and every index, routine in survivors {
      entry = result.entries[index]
      if routine.is_unchanged() {
        entry == routine.entry
      } else {
        entry.title == routine.entry.title
          and entry.cast == routine.cast
          and entry.paid.units == list_price(rules, routine)
      }
    }
  }

  // A routine either fits exactly one size and one division, or is withdrawn for a true reason.
  claim if succeeds {
    every routine in result.routines {
      match routine.after {
        :qualifies(category) => rules.fits_only(team.births(routine.cast), category)
        :withdrawn(:over_limit(limit, allowed)) => {
          is_full = entry_count(result.routines, limit) == allowed
          is_full and applies_to(rules, team, routine.cast, limit, allowed)
        }
        :withdrawn(reason) => rules.rules_out(team.births(routine.cast), reason)
      }
    }
  }

  // No dancer or division has too many entries.
  claim if succeeds { are_within_limits(rules, result.routines) }

  // What a routine was before the changes, which decides the awards that it had, is right too.
  claim if succeeds {
    every routine in result.routines {
      rules.gives(team.births(routine.entry.cast), routine.before)
    }
  }

  // Just the awards that were lost are listed, each with a true reason.
  claim if succeeds { lists_every_loss(result.lost_awards, rules, result.routines) }
  claim if succeeds {
    every loss in result.lost_awards { loss.is_true(rules, result.routines) }
  }

  // No loss is hidden by a list of sizes or divisions that shuts out every routine.
  claim if succeeds {
    every _, award in rules.awards { award.admits_a_category(rules) }
  }

  // Nobody joins a routine once the deadline for substitutes has passed.
  claim if succeeds
      and rules.deadlines.any(it => it.after < request.submitted and not it.allows_substitutes) {
    every routine in result.routines { routine.has_no_substitute() }
  }

  // There's one charge for each routine that changed or was withdrawn, and no other.
  claim if succeeds {
    changed = result.routines.filter(routine => not routine.is_unchanged())
    in_force = deadlines.terms_on(rules.deadlines, request.submitted)
    result.charges.size == changed.size and every index, charge in result.charges {
      charge.is_right(rules, in_force, changed[index]) and charge.does_no_harm(changed[index])
    }
  }

  // The team's adjustment is the sum of the organizer's charges.
  claim if succeeds {
    result.team_adjustment == result.charges.sum(charge => charge.adjustment)
  }

  // Each dancer has their own part of each charge, on their own family's bill, and no other share.
  claim if succeeds {
    changed = result.routines.filter(routine => not routine.is_unchanged())
    every index, routine in changed {
      divides_fairly(result.shares, routine, result.charges[index], request.leavers_pay_change_fee)
    }
  }

  claim if succeeds {
    every share in result.shares {
      share.is_on_own_bill(team) and any charge in result.charges { charge.title == share.title }
    }
  }

  // Nobody gets back more than they paid, or is charged for a routine that they left or that didn't
  // change.
  claim if succeeds {
    every routine in result.routines { harm_nobody(result.shares, routine) }
  }

  // Each family has its own dancers' shares, and the families add up to the team.
  claim if succeeds {
    every family: Text {
      (result.families.get(family) else 0) == owed_by(result.shares, family)
    }
  }

  claim if succeeds { result.families.values().sum() == result.team_adjustment }

  // Every dancer has a family name, so strangers never share a nameless bill.
  claim if succeeds {
    every _, dancer in team.dancers { not dancer.family.is_blank() }
  }

  // No stray space before or after a family's name splits its bill in two.
  claim if succeeds {
    every _, dancer in team.dancers { dancer.has_trimmed_family() }
  }

  // Picking substitutes can foresee the routines and the lost awards, without working out the
  // money.
  claim if succeeds {
    team.is_sound(rules.age.on)
      and result.routines == routines_after(rules, team, request.changes)
      and result.lost_awards == lost_awards(rules, result.routines)
  }

  // Sound rules and teams aren't refused, and nor is a substitute who is in time.
  claim (fails RulesError(_)) == not rules.is_sound()
  claim if fails TeamError(_) { not team.is_sound(rules.age.on) }
  claim if fails LateSubstitute(_) {
    rules.deadlines.any(it => it.after < request.submitted and not it.allows_substitutes)
      and any entry in team.entries {
        any name in cast_after(entry, request.changes) { not entry.cast.has(name) }
      }
  }

  rules.validate()
  team.validate(rules.age.on)

  routines = routines_after(rules, team, request.changes)
  proof entry_limits.no_limit_is_overlooked(rules, routines)
  terms = deadlines.terms_on(rules.deadlines, request.submitted)
  if not terms.allows_substitutes { refuse_substitutes(routines) }

  affected = routines.filter(routine => routine.is_affected())
  charges = affected.map(routine => charge_for(rules, terms, routine))
  shares = shares_of(team, affected, charges, request.leavers_pay_change_fee)
  prove every index, routine in affected { harm_nobody(shares, routine) } by {
    fair_shares_harm_nobody(shares, routine, charges[index], request.leavers_pay_change_fee)
  }

  Amendment {
    entries: surviving_entries(rules, routines),
    routines,
    lost_awards: lost_awards(rules, routines),
    charges,
    team_adjustment: total_of(charges),
    shares,
    families: by_family(team, shares),
  }
}

// Compares the result when leavers pay the change fee with the result when they don't.
pub proof fn leavers_only_take_over_the_fee(
  rules: Rules,
  team: Team,
  request: Request,
  moved: Amendment,
  plain: Amendment,
) {
  require identical(moved, amend(rules, team, Request { ..request, leavers_pay_change_fee: true }))
  require identical(plain, amend(rules, team, Request { ..request, leavers_pay_change_fee: false }))

  // It only changes who pays.
  claim identical(moved, Amendment { ..plain, shares: moved.shares, families: moved.families })

  // Nobody in a routine's new cast pays more for it.
  claim every routine in plain.routines { spares_new_cast(moved.shares, plain.shares, routine) }

  changed = plain.routines.filter(routine => not routine.is_unchanged())
  prove moved.routines == plain.routines and moved.charges == plain.charges
  prove every index, routine in changed {
    spares_new_cast(moved.shares, plain.shares, routine)
  } by {
    fair_shares_spare_new_cast(moved.shares, plain.shares, routine, plain.charges[index])
  }
}

// Makes the changes, reclassifies each routine, and withdraws those that would break a limit.
pub fn routines_after(rules: Rules, team: Team, changes: [Change]) -> List<Routine> {
  proved require rules.is_unambiguous() and team.is_sound(rules.age.on)

  entry_limits.enforce(rules, reclassify(rules, team, roster.casts_after(team, changes)))
}

// Forfeits and change fees are spent, so only the new fee counts as paid toward a later change.
fn surviving_entries(rules: Rules, routines: [Routine]) -> List<Entry> {
  survivors = routines.filter(routine => routine.after is :qualifies(_))
  survivors.map(routine => {
    // Even the order of an unaffected cast is kept, since it says who paid the odd cents.
    if not routine.is_affected() { return routine.entry }
    Entry { title: routine.entry.title, cast: routine.cast, paid: fee_for(rules, routine) }
  })
}

fn refuse_substitutes(routines: [Routine]) {
  claim succeeds == every routine in routines { routine.has_no_substitute() }

  for routine in routines {
    joiners = routine.joiners()
    if joiners.first() is some(dancer) {
      fail LateSubstitute { title: routine.entry.title, dancer }
    }
  }
}
