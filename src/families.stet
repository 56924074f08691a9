// Divides the organizer's charges among the dancers, and adds them up by family.
import ./charges { Charge }
import ./money { Money }
import ./routines { Routine }
import ./teams { Team }

// One dancer's part of the adjustment for one routine.
pub data Share { title: Text, dancer: Text, family: Text, adjustment: Money }

// What each dancer or family owes, by name. A negative balance is money that comes back.
pub type Balances = Map<Text, Money>

fn post(edit balances: Balances, name: Text, amount: Money) {
  balances[name] = money.add(balances.get(name) else 0, amount)
}

// Adds `amount` to the named balances, in proportion to their weights.
fn spread(edit balances: Balances, amount: Money, names: [Text], weights: [Int]) {
  require names.size == weights.size
  claim if succeeds {
    balances.values().sum() == (old balances).values().sum() + amount
  }

  if amount == 0 { return }

  parts = amount.split_by_weights(weights) else panic("someone bears every amount but zero")
  for index, part in parts { post(edit balances, names[index], part) }
}

fn spread_evenly(edit balances: Balances, amount: Money, names: [Text]) {
  spread(edit balances, amount, names, List.filled(names.size, 1))
}

// Each dancer is credited with their part of what was paid, and owes their part of the new fee.
fn dancer_balances(routine: Routine, charge: Charge) -> Balances {
  claim if succeeds { result.values().sum() == charge.adjustment }

  var balances: Balances = Map()
  spread_evenly(edit balances, -charge.paid, routine.entry.cast)
  spread_evenly(edit balances, charge.fee, routine.cast)

  // What the organizer keeps comes out of the refunds, so that it never becomes anyone's debt.
  refunds = balances.values().map(balance => max(-balance.units, 0))
  spread(edit balances, charge.forfeited, balances.keys(), refunds)

  spread_evenly(edit balances, charge.change_fee, routine.cast)
  balances
}

// Shares of zero are left out.
fn routine_shares(team: Team, routine: Routine, charge: Charge) -> List<Share> {
  claim if succeeds { result.sum(share => share.adjustment) == charge.adjustment }

  shares = dancer_balances(routine, charge).map((dancer, adjustment) => {
    Share { title: charge.title, dancer, family: team.dancers[dancer].family, adjustment }
  })

  shares.filter(share => share.adjustment != 0)
}

// Divides up each routine's charge, which is at the same index.
pub fn shares_of(team: Team, routines: [Routine], charges: [Charge]) -> List<Share> {
  require routines.size == charges.size
  claim if succeeds {
    result.sum(share => share.adjustment) == charges.sum(charge => charge.adjustment)
  }

  var shares = List<Share>()
  for index, charge in charges { shares.append(routine_shares(team, routines[index], charge)) }

  shares
}

// The sum of one family's shares.
pub spec fn owed_by(shares: [Share], family: Text) -> Money {
  shares.sum(share => if share.family == family { share.adjustment } else { 0 })
}

// Returns the adjustment of every family on the team, even if it's zero.
pub fn by_family(team: Team, shares: [Share]) -> Balances {
  claim if succeeds {
    result.values().sum() == shares.sum(share => share.adjustment)
  }

  claim if succeeds {
    every family: Text { (result.get(family) else 0) == owed_by(shares, family) }
  }

  var balances: Balances = Map()
  for _, dancer in team.dancers { post(edit balances, dancer.family, 0) }
  for share in shares { post(edit balances, share.family, share.adjustment) }
  balances
}
