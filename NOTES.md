# Notes

## Open questions for the owner
None.

## Rules that must always hold
1. Every surviving routine fits exactly one size category and one age division, by exact ages and the organizer's rounding.
2. A routine that no longer qualifies is reported and never quietly kept, and no routine is withdrawn without a true reason.
3. No dancer and no division ends up with more entries than the organizer allows.
4. The families' adjustments add up to the team's, to the cent.
5. Nobody gets back more than they paid, or is charged for a routine that they left or that didn't change.
6. Every lost eligibility for an overall award is reported, even of a routine that nobody left.
7. No result comes from an award with an empty list of sizes or divisions, or from a dancer whose family is blank, or begins or ends with white space.
8. The report shows every withdrawal and every lost award that the result has.
9. The report shows every family's amount and every dancer's share to the cent, so its families add up to its team line.
10. Picked substitutes never do harm: every routine that would go on without them still goes on, and no award is lost that would have been kept.
11. Nobody is picked who isn't on standby for that routine, whom the coach's changes took out of a routine, or after the deadline for substitutes.
12. Sent in with no standbys, the `request` that comes with the picks gives the same entries, lost awards, charges and family amounts.
13. `leavers_pay_change_fee` only changes who pays. The entries, withdrawals, lost awards, organizer's charges, team's amount and picks are the same with it as without.
14. Nobody who is in a routine's new cast pays more for that routine because of `leavers_pay_change_fee`.
15. The report always shows the date submitted and the latest deadline passed.
16. The report says that a withdrawn routine didn't qualify as paid, or that its limit was already exceeded, exactly when that's true.

## Other rules
- An exact age is whole years plus the part of a year since the last birthday, to the day, on the organizer's date. Only the average is rounded. The organizer may choose whole years instead.
- A birthday on February 29 falls on March 1 in a common year.
- Sizes, and divisions, may leave gaps but may not overlap.
- An award that nothing can win, such as one for solos of two dancers, is accepted, unless it has an empty list or an unknown name.
- Names are compared exactly, in case and in white space, so "De Silva" with one space and with two are different families. Only a family's name is refused for white space at its ends.
- A family that's blank, or begins or ends with white space, is refused even if its dancer is in no routine, and the first dancer listed with either mistake is named. White space is Unicode's, along with the zero-width spaces and joiners.
- The report's first line names the latest deadline passed even if that one changes no terms. The JSON doesn't have it.
- A refusal shows only about the first 100 bytes of a name whose details are wrong. A file that isn't JSON at all is refused with a line and a column, and no name.
- Only the net effect of a request counts. Changes that cancel out cost nothing, and leave the entry as it was, even in the order of its cast.
- One bad change refuses the whole request, and so does a substitute after their deadline, whether they come by a swap or a join. A dancer can leave at any time.
- At a limit, the routine that newly asks for a place gives way, and among those the one that the coach listed last.
- Routines can wait in a ring, each for a place that the next has a better right to. The request isn't refused. The first one listed that can go on without a place that another has paid for does so, or if none can, the first of all.
- An entry that didn't qualify as it was paid for, or was over a limit already, is withdrawn too, unless the changes mend it.
- Eligibility before the changes leaves the limits aside, so an entry that was over a limit already is reported as losing its awards.
- If several of a withdrawn routine's limits are full, its reason names just one of them: a place that it lost to routines with a better right, and not one that its own withdrawal freed. Only the loser of a ring may have no such place, and then it names any that's full.
- `the paid entries were already over this limit` is about the one limit that the withdrawal names. It's there even if that routine wasn't among those entries, or the changes took some of them out.
- No discount survives a change. A routine whose cast changes is priced again by the fees supplied, less what was paid.
- A forfeit comes out of the refunds, so it's borne by the dancers who would have had that money back, and not by the whole team.
- The refund percentage applies to each routine's overpayment on its own, and the refund is rounded down to the cent.
- The change fee is charged once for each routine that goes on with a different cast, and never for a withdrawal.
- The old cast is taken to have paid equally, and the new cast shares the new fee equally, and whatever leavers don't pay of the change fee. Odd cents go to those listed first.
- So a dancer who leaves can get money back after refunds have ended, from a substitute or from teammates whose shares rose.
- With `leavers_pay_change_fee`, a routine's change fee only comes out of refunds for that routine, and never out of what its leavers or their sisters get back for another.
- A leaver loses at most their refund for that routine, and the new cast shares the rest of the change fee, even if another leaver has a cent to spare.
- `leavers_pay_change_fee` can't be `null`. The `request` that comes with the picks has the field if it's true, and its JSON leaves it out otherwise.
- A withdrawn routine's refund goes to the cast that paid for it, and a substitute owes nothing for it.
- The standbys are checked after the changes, even if no routine is short or the deadline has passed, and the first bad one is named. A routine that's named twice in one standby's `routines` is accepted.
- An empty list of standbys still gives the section "Substitutes", and the JSON's `substitutes` and `request`. Without the option there are none of these.
- A short routine that didn't qualify as it was paid for has no paid size and division, so it never "needs nobody".
- Money plays no part in picking, so a pick may raise what the team owes.
