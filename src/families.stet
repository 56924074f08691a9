// Adds up the dancers' shares by family.
import ./money { Money, post }
import ./shares { Share }
import ./teams { Team }

// What each family owes, by the family's name. A negative balance is money that comes back.
pub type Balances = Map<Text, Money>

// The sum of one family's shares.
pub spec fn owed_by(shares: [Share], family: Text) -> Money {
  shares.sum(share => if share.family == family { share.adjustment } else { 0 })
}

// Returns the adjustment of every family on the team, even if it's zero.
pub fn by_family(team: Team, shares: [Share]) -> Balances {
  claim if succeeds {
    result.values().sum() == shares.sum(share => share.adjustment)
  }

  claim if succeeds {
    every family: Text { (result.get(family) else 0) == owed_by(shares, family) }
  }

  var balances: Balances = Map()
  for _, dancer in team.dancers { post(edit balances, dancer.family, 0) }
  for share in shares { post(edit balances, share.family, share.adjustment) }
  balances
}
