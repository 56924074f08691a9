// What the organizer charges or refunds for an affected routine.
import ./deadlines { Terms }
import ./money { Amount, Money, TooLarge }
import ./organizer { Rules }
import ./routines { Routine }

pub data Charge {
  title: Text,
  paid: Amount,
  fee: Amount,        // What the routine costs now, which is nothing if it's withdrawn.
  forfeited: Amount,  // The part of an overpayment that the organizer keeps.
  change_fee: Amount,
  adjustment: Money,  // What the team owes, or if it's negative, gets back.
} where adjustment == fee - paid + forfeited + change_fee

// What the price list asks for a routine as it now stands, in cents.
pub spec fn list_price(rules: Rules, routine: Routine) -> Int {
  :qualifies(category) = routine.after else return 0
  size = rules.sizes.get(category.size) else return 0
  match size.fee {
    :per_routine(amount) => amount.units
    :per_dancer(amount) => amount.units * routine.cast.size
  }
}

// Every figure is what the price list and the terms make it. The refund is rounded down.
internal spec fn Charge.is_right(self, rules: Rules, terms: Terms, routine: Routine) -> Bool {
  due = list_price(rules, routine) - routine.entry.paid.units
  change_fee = if routine.after is :withdrawn(_) { 0 } else { terms.change_fee.units }
  settled = if due >= 0 { due } else { -((-due * terms.refund_percent) / 100) }
  @title == routine.entry.title
    and @paid == routine.entry.paid
    and @fee.units == list_price(rules, routine)
    and @change_fee.units == change_fee
    and @adjustment.units == settled + change_fee
}

// The team never gets back more than it paid, and a withdrawal never costs it more.
internal spec fn Charge.does_no_harm(self, routine: Routine) -> Bool {
  @adjustment >= -routine.entry.paid and (routine.after is :qualifies(_) or @adjustment <= 0)
}

pub fn fee_for(rules: Rules, routine: Routine) -> Amount {
  claim if succeeds { result.units == list_price(rules, routine) }

  :qualifies(category) = routine.after else return 0
  match rules.sizes[category.size].fee {
    :per_routine(amount) => amount
    :per_dancer(amount) =>
      Money.units(amount.units.checked_mul(routine.cast.size) else fail TooLarge {})
  }
}

pub fn charge_for(rules: Rules, terms: Terms, routine: Routine) -> Charge {
  claim if succeeds { result.is_right(rules, terms, routine) }
  claim if succeeds { result.does_no_harm(routine) }

  paid = routine.entry.paid
  fee = fee_for(rules, routine)
  overpaid: Money = max(paid - fee, 0)
  refund = overpaid.mul_div(terms.refund_percent, 100, :down) else never
  forfeited = overpaid - refund
  change_fee: Amount = if routine.after is :qualifies(_) { terms.change_fee } else { 0 }
  adjustment = money.add(fee - paid + forfeited, change_fee)
  Charge { title: routine.entry.title, paid, fee, forfeited, change_fee, adjustment }
}

pub fn total_of(charges: [Charge]) -> Money {
  claim if succeeds { result == charges.sum(charge => charge.adjustment) }

  var total: Money = 0
  for charge in charges { total = money.add(total, charge.adjustment) }
  total
}
