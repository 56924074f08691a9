// The organizer's deadlines, and the terms that they set for a change on a given day.
import time { Date }
import ./money { Amount, Percent }

// What applies to changes that are submitted later than the day `after`.
pub data Deadline {
  after: Date,
  refund_percent: Percent = 100,  // How much of an overpayment comes back.
  change_fee: Amount = 0,         // For each routine that goes on with a different cast.
  allows_substitutes: Bool = true,
}

// The defaults are the terms before any deadline.
pub data Terms {
  refund_percent: Percent = 100,
  change_fee: Amount = 0,
  allows_substitutes: Bool = true,
}

// A deadline for substitutes has passed.
pub spec fn bars_substitutes(deadlines: [Deadline], submitted: Date) -> Bool {
  deadlines.any(it => it.after < submitted and not it.allows_substitutes)
}

// Returns the strictest of each term among the deadlines that have passed. So their order doesn't
// matter, and a later deadline needn't repeat an earlier one's terms.
pub fn terms_on(deadlines: [Deadline], submitted: Date) -> Terms {
  // Each term is the default or comes from a deadline that has passed, and none of those is
  // stricter.
  spec passed = deadlines.filter(deadline => deadline.after < submitted)
  claim every deadline in passed {
    result.refund_percent <= deadline.refund_percent and result.change_fee >= deadline.change_fee
  }

  claim result.refund_percent == 100 or passed.any(it => it.refund_percent == result.refund_percent)
  claim result.change_fee == 0 or passed.any(it => it.change_fee == result.change_fee)
  claim result.allows_substitutes == passed.all(it => it.allows_substitutes)

  var terms = Terms {}
  for deadline in deadlines {
    if submitted <= deadline.after { continue }
    terms = Terms {
      refund_percent: min(terms.refund_percent, deadline.refund_percent),
      change_fee: max(terms.change_fee, deadline.change_fee),
      allows_substitutes: terms.allows_substitutes and deadline.allows_substitutes,
    }
  }

  terms
}

// Returns the latest `after` among the deadlines that have passed.
pub fn latest_passed(deadlines: [Deadline], submitted: Date) -> Date? {
  claim (result is none) == every deadline in deadlines { submitted <= deadline.after }
  claim if result is some(latest) {
    latest < submitted
      and (any deadline in deadlines { deadline.after == latest })
      and (every deadline in deadlines { deadline.after <= latest or submitted <= deadline.after })
  }

  // A coach who is told that no deadline has passed isn't held to the terms of one.
  claim if result is none { terms_on(deadlines, submitted) == Terms {} }

  deadlines.map(deadline => deadline.after).filter(after => after < submitted).max()
}
