// Divides the organizer's charges among the dancers, and adds them up by family.
import ./charges { Charge }
import ./money { Amount, Money }
import ./routines { Routine }
import ./teams { Team }

// One dancer's part of the adjustment for one routine.
pub data Share { title: Text, dancer: Text, family: Text, adjustment: Money }

// What each dancer or family owes, by name. A negative balance is money that comes back.
pub type Balances = Map<Text, Money>

// A dancer's cents of an amount that a cast shares equally. Odd cents go to those listed first.
pub spec fn equal_part(cents: Int, cast: [Text], name: Text) -> Int {
  position = cast.find(name) else return 0
  cents / cast.size + if position < cents % cast.size { 1 } else { 0 }
}

// Before the change fee, a dancer owes their part of the new fee, less their part of what was paid.
// If that leaves them a refund, some or all of it may be forfeited.
pub spec fn is_own_part(cents: Int, name: Text, routine: Routine, charge: Charge) -> Bool {
  due = equal_part(charge.fee.units, routine.cast, name)
    - equal_part(charge.paid.units, routine.entry.cast, name)
  forfeited = cents - due
  0 <= forfeited <= max(-due, 0)
}

spec fn cents_of(balances: Balances, name: Text) -> Int { (balances.get(name) else 0).units }

fn post(edit balances: Balances, name: Text, amount: Money) {
  balances[name] = money.add(balances.get(name) else 0, amount)
}

table Posting | sign: Int {
  debit       | 1
  credit      | -1
}

fn spread_evenly(edit balances: Balances, posting: Posting, amount: Amount, names: [Text]) {
  proved require names.all_distinct(name => name) and (amount == 0 or names.size > 0)

  claim if succeeds {
    balances.values().sum().units
      == (old balances).values().sum().units + posting.sign * amount.units
  }

  claim if succeeds {
    every name: Text {
      cents_of(balances, name)
        == cents_of(old balances, name) + posting.sign * equal_part(amount.units, names, name)
    }
  }

  if amount == 0 { return }

  cents_each = amount.units / names.size
  odd_cents = amount.units % names.size
  for index, name in names {
    invariant balances.values().sum().units
      == (old balances).values().sum().units
        + posting.sign * (cents_each * index + min(index, odd_cents))
    invariant every other: Text {
      posted = if names[..index].has(other) { equal_part(amount.units, names, other) } else { 0 }
      cents_of(balances, other) == cents_of(old balances, other) + posting.sign * posted
    }

    cents = cents_each + Int(index < odd_cents)
    post(edit balances, name, Money.units(posting.sign * cents))
  }
}

// What the organizer keeps comes out of the refunds, so that it never becomes anyone's debt.
fn forfeit(edit balances: Balances, amount: Amount) {
  proved require amount == 0 or amount.units <= -balances.values().sum().units

  claim if succeeds {
    balances.values().sum() == (old balances).values().sum() + amount
  }

  claim if succeeds {
    every name: Text {
      before = cents_of(old balances, name)
      before <= cents_of(balances, name) <= max(before, 0)
    }
  }

  if amount == 0 { return }

  names = balances.keys()
  refunds = balances.values().map(balance => max(-balance.units, 0))
  prove amount.units <= refunds.sum()
  parts = Money(amount).split_by_weights(refunds) else panic("only a refund is forfeited")
  prove every index, part in parts { 0 <= part.units <= refunds[index] }
  for index, part in parts {
    invariant every name: Text {
      before = cents_of(old balances, name)
      if names[..index].has(name) {
        before <= cents_of(balances, name) <= max(before, 0)
      } else {
        cents_of(balances, name) == before
      }
    }

    post(edit balances, names[index], part)
  }
}

// A payer's equal part of a fee, or their whole refund if that's less.
spec fn deduction(balances: Balances, fee: Amount, payers: [Text], name: Text) -> Int {
  min(equal_part(fee.units, payers, name), max(-cents_of(balances, name), 0))
}

// The first `count` payers never give more than their equal parts.
proof fn deductions_stay_within_fee(balances: Balances, fee: Amount, payers: [Text], count: Int) {
  require payers.all_distinct(name => name) and payers.size > 0 and 0 <= count <= payers.size

  claim 0
    <= payers[..count].sum(name => deduction(balances, fee, payers, name))
    <= fee.units / payers.size * count + min(count, fee.units % payers.size)

  if count > 0 { deductions_stay_within_fee(balances, fee, payers, count - 1) }
}

// Takes equal parts of a fee out of the payers' refunds, so that it never becomes their debt.
// Returns what the refunds didn't cover.
fn deduct(edit balances: Balances, fee: Amount, payers: [Text]) -> Amount {
  proved require payers.all_distinct(name => name)

  claim if succeeds {
    balances.values().sum().units + result.units == (old balances).values().sum().units + fee.units
  }

  claim if succeeds {
    result.units == fee.units - payers.sum(name => deduction(old balances, fee, payers, name))
  }

  claim if succeeds {
    every name: Text {
      cents_of(balances, name)
        == cents_of(old balances, name) + deduction(old balances, fee, payers, name)
    }
  }

  var uncovered = fee
  for index, name in payers {
    invariant every other: Text {
      taken = if payers[..index].has(other) {
        deduction(old balances, fee, payers, other)
      } else {
        0
      }

      cents_of(balances, other) == cents_of(old balances, other) + taken
    }

    part = Money.units(fee.units / payers.size + Int(index < fee.units % payers.size))
    refund = max(-(balances.get(name) else 0), 0)
    deducted = min(part, refund)
    prove deducted.units == deduction(old balances, fee, payers, name)
    post(edit balances, name, deducted)
    uncovered -= deducted
  }

  uncovered
}

// The charge is one that these dancers can share.
pub spec fn can_share(routine: Routine, charge: Charge) -> Bool {
  routine.entry.cast.size > 0
    and routine.entry.cast.all_distinct(name => name)
    and routine.cast.all_distinct(name => name)
    and (routine.cast.size > 0 or charge.fee + charge.change_fee == 0)
    and charge.forfeited <= max(charge.paid - charge.fee, 0)
}

fn balances_before_change_fee(routine: Routine, charge: Charge) -> Balances {
  proved require can_share(routine, charge)

  claim if succeeds {
    result.values().sum() + charge.change_fee == charge.adjustment
  }

  claim if succeeds {
    every name: Text { is_own_part(cents_of(result, name), name, routine, charge) }
  }

  var balances: Balances = Map()
  spread_evenly(edit balances, :credit, charge.paid, routine.entry.cast)
  spread_evenly(edit balances, :debit, charge.fee, routine.cast)
  forfeit(edit balances, charge.forfeited)
  balances
}

// A dancer's cents of the change fee. The new cast shares whatever leavers don't pay.
spec fn change_fee_part(
  before: Balances,
  routine: Routine,
  fee: Amount,
  leavers_pay: Bool,
  name: Text,
) -> Int {
  if not leavers_pay { return equal_part(fee.units, routine.cast, name) }

  leavers = routine.entry.cast.filter(dancer => not routine.cast.has(dancer))
  covered = leavers.sum(leaver => deduction(before, fee, leavers, leaver))
  deduction(before, fee, leavers, name) + equal_part(fee.units - covered, routine.cast, name)
}

// Whoever pays the change fee, the new cast pays at most its equal parts, and others at most their
// refunds.
proof fn change_fee_is_bounded(
  before: Balances,
  routine: Routine,
  fee: Amount,
  leavers_pay: Bool,
  name: Text,
) {
  require routine.entry.cast.all_distinct(dancer => dancer)

  claim 0
    <= change_fee_part(before, routine, fee, leavers_pay, name)
    <= if routine.cast.has(name) {
      equal_part(fee.units, routine.cast, name)
    } else {
      max(-cents_of(before, name), 0)
    }

  leavers = routine.entry.cast.filter(dancer => not routine.cast.has(dancer))
  if leavers.size > 0 {
    deductions_stay_within_fee(before, fee, leavers, leavers.size)
  }
}

fn dancer_balances(routine: Routine, charge: Charge, leavers_pay: Bool) -> Balances {
  proved require can_share(routine, charge)

  claim if succeeds { result.values().sum() == charge.adjustment }
  claim if succeeds {
    before = balances_before_change_fee(routine, charge)
    every name: Text {
      cents_of(result, name)
        == cents_of(before, name)
          + change_fee_part(before, routine, charge.change_fee, leavers_pay, name)
    }
  }

  var balances = balances_before_change_fee(routine, charge)
  left_to_cast = if leavers_pay {
    deduct(edit balances, charge.change_fee, routine.leavers())
  } else {
    charge.change_fee
  }

  spread_evenly(edit balances, :debit, left_to_cast, routine.cast)
  balances
}

// The sum of one dancer's shares for one routine, in cents.
pub spec fn owed_for(shares: [Share], title: Text, name: Text) -> Int {
  shares.sum(it => if it.title == title and it.dancer == name { it.adjustment.units } else { 0 })
}

// The new fee and any forfeit are divided first, in the same way whoever pays the change fee.
pub spec fn divides_fairly(
  shares: [Share],
  routine: Routine,
  charge: Charge,
  leavers_pay: Bool,
) -> Bool {
  if not can_share(routine, charge) { return false }

  before = balances_before_change_fee(routine, charge) catch _ { return false }
  every name: Text {
    is_own_part(cents_of(before, name), name, routine, charge)
      and owed_for(shares, charge.title, name)
        == cents_of(before, name)
          + change_fee_part(before, routine, charge.change_fee, leavers_pay, name)
  }
}

// Nobody gets back more than they paid for the routine, or is charged for it if they don't dance it
// or it didn't change.
pub spec fn harm_nobody(shares: [Share], routine: Routine) -> Bool {
  entry = routine.entry
  if routine.is_unchanged() {
    return every share in shares { share.title != entry.title }
  }

  every name: Text {
    cents = owed_for(shares, entry.title, name)
    still_dances = routine.after is :qualifies(_) and routine.cast.has(name)
    cents >= -equal_part(entry.paid.units, entry.cast, name) and (still_dances or cents <= 0)
  }
}

pub proof fn fair_shares_harm_nobody(
  shares: [Share],
  routine: Routine,
  charge: Charge,
  leavers_pay: Bool,
) {
  require not routine.is_unchanged() and divides_fairly(shares, routine, charge, leavers_pay)
  require charge.title == routine.entry.title and charge.paid == routine.entry.paid
  require routine.after is :qualifies(_) or (charge.fee == 0 and charge.change_fee == 0)

  claim harm_nobody(shares, routine)

  before = balances_before_change_fee(routine, charge)
  prove every name: Text {
    cents = owed_for(shares, charge.title, name)
    still_dances = routine.after is :qualifies(_) and routine.cast.has(name)
    cents >= -equal_part(charge.paid.units, routine.entry.cast, name)
      and (still_dances or cents <= 0)
  } by {
    change_fee_is_bounded(before, routine, charge.change_fee, leavers_pay, name)
  }
}

// Nobody in the routine's new cast pays more for it in `moved` than in `plain`.
pub spec fn spares_new_cast(moved: [Share], plain: [Share], routine: Routine) -> Bool {
  every name in routine.cast {
    owed_for(moved, routine.entry.title, name) <= owed_for(plain, routine.entry.title, name)
  }
}

pub proof fn fair_shares_spare_new_cast(
  moved: [Share],
  plain: [Share],
  routine: Routine,
  charge: Charge,
) {
  require charge.title == routine.entry.title
  require divides_fairly(moved, routine, charge, true)
    and divides_fairly(plain, routine, charge, false)

  claim spares_new_cast(moved, plain, routine)

  before = balances_before_change_fee(routine, charge)
  prove every name in routine.cast {
    owed_for(moved, charge.title, name) <= owed_for(plain, charge.title, name)
  } by {
    change_fee_is_bounded(before, routine, charge.change_fee, true, name)
  }
}

internal spec fn Share.is_on_own_bill(self, team: Team) -> Bool {
  team.dancers.get(@dancer) is some(dancer) and @family == dancer.family
}

// Shares of zero are left out.
fn routine_shares(team: Team, routine: Routine, charge: Charge, leavers_pay: Bool) -> List<Share> {
  proved require can_share(routine, charge)

  claim if succeeds { result.sum(share => share.adjustment) == charge.adjustment }
  claim if succeeds { divides_fairly(result, routine, charge, leavers_pay) }
  claim if succeeds {
    every share in result { share.title == charge.title and share.is_on_own_bill(team) }
  }

  balances = dancer_balances(routine, charge, leavers_pay)
  shares = balances.map((dancer, adjustment) => {
    Share { title: charge.title, dancer, family: team.dancers[dancer].family, adjustment }
  })

  prove every name: Text {
    owed_for(shares, charge.title, name) == cents_of(balances, name)
  }

  owing = shares.filter(share => share.adjustment != 0)

  // Leaving out the zeros changes nobody's total.
  prove every name: Text {
    owed_for(owing, charge.title, name) == owed_for(shares, charge.title, name)
  }

  owing
}

// Divides up each routine's charge, which is at the same index.
pub fn shares_of(
  team: Team,
  routines: [Routine],
  charges: [Charge],
  leavers_pay: Bool,
) -> List<Share> {
  require routines.size == charges.size
  proved require every index, charge in charges { can_share(routines[index], charge) }
  proved require charges.all_distinct(charge => charge.title)

  claim if succeeds {
    result.sum(share => share.adjustment) == charges.sum(charge => charge.adjustment)
  }

  claim if succeeds {
    every index, charge in charges { divides_fairly(result, routines[index], charge, leavers_pay) }
  }

  claim if succeeds {
    every share in result {
      share.is_on_own_bill(team) and any charge in charges { charge.title == share.title }
    }
  }

  var shares = List<Share>()
  for index, charge in charges {
    invariant every share in shares {
      share.is_on_own_bill(team) and any done in 0..index { charges[done].title == share.title }
    }

    added = routine_shares(team, routines[index], charge, leavers_pay)
    prove every name: Text { owed_for(shares, charge.title, name) == 0 }
    prove every done in 0..index {
      every name: Text { owed_for(added, charges[done].title, name) == 0 }
    }

    shares.append(added)
  }

  shares
}

// The sum of one family's shares.
pub spec fn owed_by(shares: [Share], family: Text) -> Money {
  shares.sum(share => if share.family == family { share.adjustment } else { 0 })
}

// Returns the adjustment of every family on the team, even if it's zero.
pub fn by_family(team: Team, shares: [Share]) -> Balances {
  claim if succeeds {
    result.values().sum() == shares.sum(share => share.adjustment)
  }

  claim if succeeds {
    every family: Text { (result.get(family) else 0) == owed_by(shares, family) }
  }

  var balances: Balances = Map()
  for _, dancer in team.dancers { post(edit balances, dancer.family, 0) }
  for share in shares { post(edit balances, share.family, share.adjustment) }
  balances
}
