// Adds a routine's change fee to its dancers' balances. The new cast shares it, unless the coach
// asks for it to come out of the leavers' refunds.
import ./charges { Charge }
import ./dancer_balances {
  DancerBalances, balances_before_change_fee, can_share, cents_of, equal_part, part_at,
  spread_evenly,
}
import ./money { Amount, Money, post }
import ./routines { Routine }

// The claims use this, and not `Routine.leavers`, so that a slip there can't hide.
spec fn leavers_of(routine: Routine) -> [Text] {
  routine.entry.cast.filter(dancer => not routine.cast.has(dancer))
}

// A payer's equal part of a fee, or their whole refund if that's less.
spec fn deduction(balances: DancerBalances, fee: Amount, payers: [Text], name: Text) -> Int {
  min(equal_part(fee.units, payers, name), max(-cents_of(balances, name), 0))
}

// A dancer's cents of the change fee. The new cast shares whatever leavers don't pay.
pub spec fn change_fee_part(
  before: DancerBalances,
  routine: Routine,
  fee: Amount,
  leavers_pay: Bool,
  name: Text,
) -> Int {
  if not leavers_pay { return equal_part(fee.units, routine.cast, name) }

  leavers = leavers_of(routine)
  covered = leavers.sum(leaver => deduction(before, fee, leavers, leaver))
  deduction(before, fee, leavers, name) + equal_part(fee.units - covered, routine.cast, name)
}

pub fn balances_with_change_fee(
  routine: Routine,
  charge: Charge,
  leavers_pay: Bool,
) -> DancerBalances {
  proved require can_share(routine, charge)

  claim if succeeds { result.values().sum() == charge.adjustment }
  claim if succeeds {
    before = balances_before_change_fee(routine, charge)
    every name: Text {
      cents_of(result, name)
        == cents_of(before, name)
          + change_fee_part(before, routine, charge.change_fee, leavers_pay, name)
    }
  }

  var balances = balances_before_change_fee(routine, charge)
  left_to_cast = if leavers_pay {
    deduct(edit balances, charge.change_fee, routine.leavers())
  } else {
    charge.change_fee
  }

  spread_evenly(edit balances, :debit, left_to_cast, routine.cast)
  balances
}

// Takes equal parts of a fee out of the payers' refunds, so that it never becomes their debt.
// Returns what the refunds didn't cover.
fn deduct(edit balances: DancerBalances, fee: Amount, payers: [Text]) -> Amount {
  proved require payers.all_distinct(name => name)

  claim if succeeds {
    balances.values().sum().units + result.units == (old balances).values().sum().units + fee.units
  }

  claim if succeeds {
    result.units == fee.units - payers.sum(name => deduction(old balances, fee, payers, name))
  }

  claim if succeeds {
    every name: Text {
      cents_of(balances, name)
        == cents_of(old balances, name) + deduction(old balances, fee, payers, name)
    }
  }

  var uncovered = fee
  for index, name in payers {
    invariant every other: Text {
      taken = if payers[..index].has(other) {
        deduction(old balances, fee, payers, other)
      } else {
        0
      }

      cents_of(balances, other) == cents_of(old balances, other) + taken
    }

    part = part_at(fee, payers.size, index)
    refund = max(-(balances.get(name) else 0), 0)
    deducted = min(part, refund)
    prove deducted.units == deduction(old balances, fee, payers, name)
    post(edit balances, name, deducted)
    uncovered -= deducted
  }

  uncovered
}

// Whoever pays the change fee, the new cast pays at most its equal parts, and others at most their
// refunds.
pub proof fn change_fee_is_bounded(
  before: DancerBalances,
  routine: Routine,
  fee: Amount,
  leavers_pay: Bool,
  name: Text,
) {
  require routine.entry.cast.all_distinct(dancer => dancer)

  claim 0
    <= change_fee_part(before, routine, fee, leavers_pay, name)
    <= if routine.cast.has(name) {
      equal_part(fee.units, routine.cast, name)
    } else {
      max(-cents_of(before, name), 0)
    }

  leavers = leavers_of(routine)
  if leavers.size > 0 {
    deductions_stay_within_fee(before, fee, leavers, leavers.size)
  }
}

// The first `count` payers never give more than their equal parts.
proof fn deductions_stay_within_fee(
  balances: DancerBalances,
  fee: Amount,
  payers: [Text],
  count: Int,
) {
  require payers.all_distinct(name => name) and payers.size > 0 and 0 <= count <= payers.size

  claim 0
    <= payers[..count].sum(name => deduction(balances, fee, payers, name))
    <= fee.units / payers.size * count + min(count, fee.units % payers.size)

  if count > 0 { deductions_stay_within_fee(balances, fee, payers, count - 1) }
}
