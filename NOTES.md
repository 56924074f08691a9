# Notes

## Rules that must always hold
1. Every surviving routine fits exactly one size category and one age division, by exact ages and the organizer's rounding.
2. A routine that no longer qualifies is reported and never quietly kept, and no routine is withdrawn without a true reason.
3. No dancer and no division ends up with more entries than the organizer allows.
4. The families' adjustments add up to the team's, to the cent.
5. Nobody gets back more than they paid, or is charged for a routine that they left or that didn't change.
6. `leavers_pay_change_fee` only changes who pays, and never makes anyone in a routine's new cast pay more for it. The entries, withdrawals, lost awards, organizer's charges, team's amount and picks are the same with it as without.
7. Every lost eligibility for an overall award is reported, even of a routine that nobody left.
8. No result comes from an award with an empty list of sizes or divisions, or from a dancer whose family is blank, or begins or ends with white space.
9. The report always shows:
   - the date submitted and the latest deadline passed
   - every withdrawal and every lost award that the result has
   - that a withdrawn routine didn't qualify as paid, or that its limit was already exceeded, exactly when that's true
   - every family's amount and every dancer's share to the cent, so that its families add up to its team line
10. Picked substitutes never do harm: every routine that would go on without them still goes on, and no award is lost that would have been kept.
11. Nobody is picked who isn't on standby for that routine, whom the coach's changes took out of a routine, or after the deadline for substitutes.
12. Sent in with no standbys, the `request` that comes with the picks gives the same entries, lost awards, charges and family amounts.

## Other rules

### Rules, teams and changes
- An exact age is counted to the day, and only the average is rounded. A birthday on February 29 falls on March 1 in a common year.
- Sizes, and divisions, may leave gaps.
- A bad family name is refused even if its dancer is in no routine, and the first dancer listed with one is named. White space is Unicode's, along with the zero-width spaces and joiners.
- A refusal shows only about the first 100 bytes of a name whose details are wrong. A file that isn't JSON at all is refused with a line and a column, and no name.
- Only the net effect of a request counts. Changes that cancel out cost nothing, and leave the entry as it was, even in the order of its cast.
- One bad change refuses the whole request, and so does a substitute after their deadline. A dancer can leave at any time.
- The report's first line names the latest deadline passed even if that one changes no terms.

### Limits and withdrawals
- Routines can wait in a ring, each for a place that the next has a better right to. The first one listed that can go on without a place that another has paid for does so, or if none can, the first of all.
- An entry that didn't qualify as it was paid for, or was over a limit already, goes on if the changes mend it.
- Eligibility before the changes leaves the limits aside, so an entry that's withdrawn for being over a limit already is reported as losing its awards.
- If several of a withdrawn routine's limits are full, its reason names just one of them: a place that it lost to routines with a better right, and not one that its own withdrawal freed. Only the loser of a ring may have no such place, and then it names any that's full.
- `the paid entries were already over this limit` is there even if that routine wasn't among those entries, or the changes took some of them out.

### Money
- The refund percentage applies to each routine's overpayment on its own, and the refund is rounded down to the cent.
- A withdrawn routine's refund goes to the cast that paid for it, and a substitute owes nothing for it. For a routine that goes on, a substitute's share can pay a leaver's refund even after refunds have ended.
- With `leavers_pay_change_fee`, a leaver's part of a routine's change fee only comes out of their own refund for that routine. It never comes out of what they or their sisters get back for another, or out of a cent that another leaver has to spare.

### Picking
- The standbys are checked after the changes, even if no routine is short or the deadline has passed, and the first bad one is named. A routine that's named twice in one standby's `routines` is accepted.
- An empty list of standbys still gives the section "Substitutes" if a routine is short, and always the JSON's `substitutes` and `request`.
- The JSON's `request` has `leavers_pay_change_fee` only if it's true.
- A short routine that didn't qualify as it was paid for has no paid size and division, so it never "needs nobody".
- Money plays no part in picking, so a pick may raise what the team owes.
