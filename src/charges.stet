// What the organizer charges or refunds for an affected routine.
import ./deadlines { Terms }
import ./money { Amount, Money, TooLarge }
import ./organizer { Rules }
import ./routines { Routine }

pub data Charge {
  title: Text,
  paid: Amount,
  fee: Amount,        // What the routine costs now, which is nothing if it's withdrawn.
  forfeited: Amount,  // The part of an overpayment that the organizer keeps.
  change_fee: Amount,
  adjustment: Money,  // What the team owes, or if it's negative, gets back.
} where adjustment == fee - paid + forfeited + change_fee

fn fee_for(rules: Rules, routine: Routine) -> Amount {
  :qualifies(category) = routine.after else return 0
  match rules.sizes[category.size].fee {
    :per_routine(amount) => amount
    :per_dancer(amount) =>
      Money.units(amount.units.checked_mul(routine.cast.size) else fail TooLarge {})
  }
}

pub fn charge_for(rules: Rules, terms: Terms, routine: Routine) -> Charge {
  // The team never gets back more than it paid, and a withdrawal never costs it more.
  claim if succeeds { result.adjustment >= -routine.entry.paid }
  claim if succeeds and routine.after is :withdrawn(_) { result.adjustment <= 0 }

  paid = routine.entry.paid
  fee = fee_for(rules, routine)
  overpaid: Money = max(paid - fee, 0)
  refund = overpaid.mul_div(terms.refund_percent, 100, :down) else never
  forfeited = overpaid - refund
  change_fee: Amount = if routine.after is :qualifies(_) { terms.change_fee } else { 0 }
  adjustment = money.add(fee - paid + forfeited, change_fee)
  Charge { title: routine.entry.title, paid, fee, forfeited, change_fee, adjustment }
}

pub fn total_of(charges: [Charge]) -> Money {
  claim if succeeds { result == charges.sum(charge => charge.adjustment) }

  var total: Money = 0
  for charge in charges { total = money.add(total, charge.adjustment) }
  total
}
