// Divides a routine's charge among its dancers, apart from the change fee.
import ./charges { Charge }
import ./money { Amount, Money, post }
import ./routines { Routine }

// What each dancer owes for one routine, by name. A negative balance is money that comes back.
pub type DancerBalances = Map<Text, Money>

pub spec fn cents_of(balances: DancerBalances, name: Text) -> Int {
  (balances.get(name) else 0).units
}

// A dancer's cents of an amount that a cast shares equally. Odd cents go to those listed first.
pub spec fn equal_part(cents: Int, cast: [Text], name: Text) -> Int {
  position = cast.find(name) else return 0
  cents / cast.size + if position < cents % cast.size { 1 } else { 0 }
}

// Returns the part of an amount that falls to the dancer at `index`, of `count` who share it.
pub fn part_at(amount: Amount, count: Int, index: Int) -> Amount {
  proved require 0 <= index < count

  Money.units(amount.units / count + Int(index < amount.units % count))
}

// Before the change fee, a dancer owes their part of the new fee, less their part of what was paid.
// If that leaves them a refund, some or all of it may be forfeited.
pub spec fn is_own_part(cents: Int, name: Text, routine: Routine, charge: Charge) -> Bool {
  due = equal_part(charge.fee.units, routine.cast, name)
    - equal_part(charge.paid.units, routine.entry.cast, name)
  forfeited = cents - due
  0 <= forfeited <= max(-due, 0)
}

// The charge is one that these dancers can share.
pub spec fn can_share(routine: Routine, charge: Charge) -> Bool {
  routine.entry.cast.size > 0
    and routine.entry.cast.all_distinct(name => name)
    and routine.cast.all_distinct(name => name)
    and (routine.cast.size > 0 or charge.fee + charge.change_fee == 0)
    and charge.forfeited <= max(charge.paid - charge.fee, 0)
}

pub fn balances_before_change_fee(routine: Routine, charge: Charge) -> DancerBalances {
  proved require can_share(routine, charge)

  claim if succeeds {
    result.values().sum() + charge.change_fee == charge.adjustment
  }

  claim if succeeds {
    every name: Text { is_own_part(cents_of(result, name), name, routine, charge) }
  }

  var balances: DancerBalances = Map()
  spread_evenly(edit balances, :credit, charge.paid, routine.entry.cast)
  spread_evenly(edit balances, :debit, charge.fee, routine.cast)
  forfeit(edit balances, charge.forfeited)
  balances
}

pub table Posting | sign: Int {
  debit           | 1
  credit          | -1
}

pub fn spread_evenly(
  edit balances: DancerBalances,
  posting: Posting,
  amount: Amount,
  names: [Text],
) {
  proved require names.all_distinct(name => name) and (amount == 0 or names.size > 0)

  claim if succeeds {
    balances.values().sum().units
      == (old balances).values().sum().units + posting.sign * amount.units
  }

  claim if succeeds {
    every name: Text {
      cents_of(balances, name)
        == cents_of(old balances, name) + posting.sign * equal_part(amount.units, names, name)
    }
  }

  if amount == 0 { return }

  spec cents_each = amount.units / names.size
  spec odd_cents = amount.units % names.size
  for index, name in names {
    invariant balances.values().sum().units
      == (old balances).values().sum().units
        + posting.sign * (cents_each * index + min(index, odd_cents))
    invariant every other: Text {
      posted = if names[..index].has(other) { equal_part(amount.units, names, other) } else { 0 }
      cents_of(balances, other) == cents_of(old balances, other) + posting.sign * posted
    }

    part = part_at(amount, names.size, index)
    post(edit balances, name, Money.units(posting.sign * part.units))
  }
}

// What the organizer keeps comes out of the refunds, so that it never becomes anyone's debt.
fn forfeit(edit balances: DancerBalances, amount: Amount) {
  proved require amount == 0 or amount.units <= -balances.values().sum().units

  claim if succeeds {
    balances.values().sum() == (old balances).values().sum() + amount
  }

  claim if succeeds {
    every name: Text {
      before = cents_of(old balances, name)
      before <= cents_of(balances, name) <= max(before, 0)
    }
  }

  if amount == 0 { return }

  names = balances.keys()
  refunds = balances.values().map(balance => max(-balance.units, 0))
  prove amount.units <= refunds.sum()
  parts = Money(amount).split_by_weights(refunds) else panic("only a refund is forfeited")
  prove every index, part in parts { 0 <= part.units <= refunds[index] }
  for index, part in parts {
    invariant every name: Text {
      before = cents_of(old balances, name)
      if names[..index].has(name) {
        before <= cents_of(balances, name) <= max(before, 0)
      } else {
        cents_of(balances, name) == before
      }
    }

    post(edit balances, names[index], part)
  }
}
