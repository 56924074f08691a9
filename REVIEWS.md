# Reviews

## 2027-01-08, at e060c78

**No bug found.**

### What I tried
All of it ran through the built command.
- 30,000 generated competitions, against a model written for this review: ages as fractions, limits, charges, lost awards, and each dancer's share to the cent, with `leavers_pay_change_fee` and without. 726 had a ring, and there the model only judged the routines that the queues settle. The picks were checked against trying every choice, and the returned `request` and `entries` were sent in again. Nothing differed.
- Odd files: repeated names, misspelled fields, a file that's empty, cut short or doubled, bad UTF-8, a byte-order mark, a folder and a full disk.
- Odd values: the days on each side of a deadline, February 29, the years 0 and 9999, the largest amounts, blank families, control characters in names, and other things in place of `true`. Each got a sensible answer or a refusal.
- The time to pick for up to 80 routines from 60 standbys, on about 2,000 teams. Those whose paid entries kept the limits took 0.2 s at most. See also 7 below.

### For the owner to decide
README.md or NOTES.md names each of these, so none counts as a bug, but each could hurt a user. They start from the files in example/.

1. **Those who stay can still pay the change fee with `leavers_pay_change_fee`.** Mia leaves Tides on 2027-02-16, with the field on. She has no refund, so Bea and Cleo each owe 5.00, and the report doesn't say why. The ticket has the new cast pay only if nobody left. This is the open question in NOTES.md.
2. **Teammates can pay a leaver's refund after refunds have ended.** Mia leaves Storm on 2027-02-16. The organizer returns nothing, yet Mia gets back 25.00, and the five who stay each pay 5.00 of that, on top of the change fee. Parents who object to the change fee may object to this too.
3. **One join can cost a whole routine.** Dev joins Tides on 2027-01-20, which would be a fifth entry. The join isn't refused. Tides is withdrawn, and Bea, Cleo and Mia forfeit 112.50. The report says so, and the exit code is 0.
4. **A mistyped birth date can withdraw a routine that nobody changed.** With Ava born in 1916 and no changes, Storm is withdrawn and 150.00 is forfeited. The report gives the average age of 28, but doesn't say that Storm never qualified. An entry that was already over a limit is withdrawn in the same way.
5. **A space at the end of a family's name makes a second bill that looks like the first.** With Zoe's family as `"Lee "`, the report has both `Lee gets back 143.00` and `Lee  owes 78.33`.
6. **Three cases that you've already settled behave as README.md says.**
   - A ring: with one entry per dancer and just the duets Ava and Bea, and Cleo and Dev, swap Cleo in for Bea and Ava in for Dev. The second duet is withdrawn, and forfeits 75.00.
   - A standby is used up: add a solo for Zoe, and make her the one standby. She joins Storm, which would have gone on anyway, and Echo is withdrawn.
   - A new award is given up: add an award for Small Group, and make Zoe the one standby. Mia's leaving makes Storm eligible, Zoe's joining undoes that, and the report doesn't mention it.
7. **Picking can take longer than the five seconds that its ticket asked for,** if the paid entries are far over the limits. The worst took 7 to 8 s. It had 80 routines, each with the three dropouts and 1 to 12 of the 60 standbys, and 12 awards. The limits were 5 entries per dancer, 5 per size and 19 per division, and 43 routines were withdrawn.
