// Lists each dancer's share of each of the organizer's charges.
import ./change_fees { balances_with_change_fee, change_fee_is_bounded, change_fee_part }
import ./charges { Charge }
import ./dancer_balances {
  balances_before_change_fee, can_share, cents_of, equal_part, is_own_part,
}
import ./money { Money }
import ./routines { Routine }
import ./teams { Team }

// One dancer's part of the adjustment for one routine.
pub data Share { title: Text, dancer: Text, family: Text, adjustment: Money }

internal spec fn Share.is_on_own_bill(self, team: Team) -> Bool {
  team.dancers.get(@dancer) is some(dancer) and @family == dancer.family
}

// The sum of one dancer's shares for one routine, in cents.
pub spec fn owed_for(shares: [Share], title: Text, name: Text) -> Int {
  shares.sum(it => if it.title == title and it.dancer == name { it.adjustment.units } else { 0 })
}

// The new fee and any forfeit are divided first, in the same way whoever pays the change fee.
pub spec fn divides_fairly(
  shares: [Share],
  routine: Routine,
  charge: Charge,
  leavers_pay: Bool,
) -> Bool {
  if not can_share(routine, charge) { return false }

  before = balances_before_change_fee(routine, charge) catch _ { return false }
  every name: Text {
    is_own_part(cents_of(before, name), name, routine, charge)
      and owed_for(shares, charge.title, name)
        == cents_of(before, name)
          + change_fee_part(before, routine, charge.change_fee, leavers_pay, name)
  }
}

// Divides up each routine's charge, which is at the same index.
pub fn shares_of(
  team: Team,
  routines: [Routine],
  charges: [Charge],
  leavers_pay: Bool,
) -> List<Share> {
  require routines.size == charges.size
  proved require every index, charge in charges { can_share(routines[index], charge) }
  proved require charges.all_distinct(charge => charge.title)

  claim if succeeds {
    result.sum(share => share.adjustment) == charges.sum(charge => charge.adjustment)
  }

  claim if succeeds {
    every index, charge in charges { divides_fairly(result, routines[index], charge, leavers_pay) }
  }

  claim if succeeds {
    every share in result {
      share.is_on_own_bill(team) and any charge in charges { charge.title == share.title }
    }
  }

  var shares = List<Share>()
  for index, charge in charges {
    invariant every share in shares {
      share.is_on_own_bill(team) and any done in 0..index { charges[done].title == share.title }
    }

    added = routine_shares(team, routines[index], charge, leavers_pay)
    prove every name: Text { owed_for(shares, charge.title, name) == 0 }
    prove every done in 0..index {
      every name: Text { owed_for(added, charges[done].title, name) == 0 }
    }

    shares.append(added)
  }

  shares
}

// Shares of zero are left out.
fn routine_shares(team: Team, routine: Routine, charge: Charge, leavers_pay: Bool) -> List<Share> {
  proved require can_share(routine, charge)

  claim if succeeds { result.sum(share => share.adjustment) == charge.adjustment }
  claim if succeeds { divides_fairly(result, routine, charge, leavers_pay) }
  claim if succeeds {
    every share in result { share.title == charge.title and share.is_on_own_bill(team) }
  }

  balances = balances_with_change_fee(routine, charge, leavers_pay)
  shares = balances.map((dancer, adjustment) => {
    Share { title: charge.title, dancer, family: team.dancers[dancer].family, adjustment }
  })

  prove every name: Text {
    owed_for(shares, charge.title, name) == cents_of(balances, name)
  }

  owing = shares.filter(share => share.adjustment != 0)

  // Leaving out the zeros changes nobody's total.
  prove every name: Text {
    owed_for(owing, charge.title, name) == owed_for(shares, charge.title, name)
  }

  owing
}

// Nobody gets back more than they paid for the routine, or is charged for it if they don't dance it
// or it didn't change.
pub spec fn harm_nobody(shares: [Share], routine: Routine) -> Bool {
  entry = routine.entry
  if routine.is_unchanged() {
    return every share in shares { share.title != entry.title }
  }

  every name: Text {
    cents = owed_for(shares, entry.title, name)
    still_dances = routine.after is :qualifies(_) and routine.cast.has(name)
    cents >= -equal_part(entry.paid.units, entry.cast, name) and (still_dances or cents <= 0)
  }
}

pub proof fn fair_shares_harm_nobody(
  shares: [Share],
  routine: Routine,
  charge: Charge,
  leavers_pay: Bool,
) {
  require not routine.is_unchanged() and divides_fairly(shares, routine, charge, leavers_pay)
  require charge.title == routine.entry.title and charge.paid == routine.entry.paid
  require routine.after is :qualifies(_) or (charge.fee == 0 and charge.change_fee == 0)

  claim harm_nobody(shares, routine)

  before = balances_before_change_fee(routine, charge)
  prove every name: Text {
    cents = owed_for(shares, charge.title, name)
    still_dances = routine.after is :qualifies(_) and routine.cast.has(name)
    cents >= -equal_part(charge.paid.units, routine.entry.cast, name)
      and (still_dances or cents <= 0)
  } by {
    change_fee_is_bounded(before, routine, charge.change_fee, leavers_pay, name)
  }
}

// Nobody in the routine's new cast pays more for it in `moved` than in `plain`.
pub spec fn spares_new_cast(moved: [Share], plain: [Share], routine: Routine) -> Bool {
  every name in routine.cast {
    owed_for(moved, routine.entry.title, name) <= owed_for(plain, routine.entry.title, name)
  }
}

pub proof fn fair_shares_spare_new_cast(
  moved: [Share],
  plain: [Share],
  routine: Routine,
  charge: Charge,
) {
  require charge.title == routine.entry.title
  require divides_fairly(moved, routine, charge, true)
    and divides_fairly(plain, routine, charge, false)

  claim spares_new_cast(moved, plain, routine)

  before = balances_before_change_fee(routine, charge)
  prove every name in routine.cast {
    owed_for(moved, charge.title, name) <= owed_for(plain, charge.title, name)
  } by {
    change_fee_is_bounded(before, routine, charge.change_fee, true, name)
  }
}
