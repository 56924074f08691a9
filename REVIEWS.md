# Reviews

## 2027-01-08, at e060c78

**No bug found.**

### What I tried
All of it ran through the built command.
- 30,000 generated competitions, against a model written for this review: ages as fractions, limits, charges, lost awards, and each dancer's share to the cent, with `leavers_pay_change_fee` and without. 726 had a ring, and there the model only judged the routines that the queues settle. The picks were checked against trying every choice, and the returned `request` and `entries` were sent in again. Nothing differed.
- Odd files: repeated names, misspelled fields, a file that's empty, cut short or doubled, bad UTF-8, a byte-order mark, a folder and a full disk.
- Odd values: the days on each side of a deadline, February 29, the years 0 and 9999, the largest amounts, blank families, control characters in names, and other things in place of `true`. Each got a sensible answer or a refusal.
- The time to pick for up to 80 routines from 60 standbys, on about 2,000 teams. Those whose paid entries kept the limits took 0.2 s at most. See also 7 below.

### For the owner to decide
README.md or NOTES.md names each of these, so none counts as a bug, but each could hurt a user. They start from the files in example/.

1. **Those who stay can still pay the change fee with `leavers_pay_change_fee`.** Mia leaves Tides on 2027-02-16, with the field on. She has no refund, so Bea and Cleo each owe 5.00, and the report doesn't say why. The ticket has the new cast pay only if nobody left. This is the open question in NOTES.md.
2. **Teammates can pay a leaver's refund after refunds have ended.** Mia leaves Storm on 2027-02-16. The organizer returns nothing, yet Mia gets back 25.00, and the five who stay each pay 5.00 of that, on top of the change fee. Parents who object to the change fee may object to this too.
3. **One join can cost a whole routine.** Dev joins Tides on 2027-01-20, which would be a fifth entry. The join isn't refused. Tides is withdrawn, and Bea, Cleo and Mia forfeit 112.50. The report says so, and the exit code is 0.
4. **A mistyped birth date can withdraw a routine that nobody changed.** With Ava born in 1916 and no changes, Storm is withdrawn and 150.00 is forfeited. The report gives the average age of 28, but doesn't say that Storm never qualified. An entry that was already over a limit is withdrawn in the same way.
5. **A space at the end of a family's name makes a second bill that looks like the first.** With Zoe's family as `"Lee "`, the report has both `Lee gets back 143.00` and `Lee  owes 78.33`.
6. **Three cases that you've already settled behave as README.md says.**
   - A ring: with one entry per dancer and just the duets Ava and Bea, and Cleo and Dev, swap Cleo in for Bea and Ava in for Dev. The second duet is withdrawn, and forfeits 75.00.
   - A standby is used up: add a solo for Zoe, and make her the one standby. She joins Storm, which would have gone on anyway, and Echo is withdrawn.
   - A new award is given up: add an award for Small Group, and make Zoe the one standby. Mia's leaving makes Storm eligible, Zoe's joining undoes that, and the report doesn't mention it.
7. **Picking can take longer than the five seconds that its ticket asked for,** if the paid entries are far over the limits. The worst took 7 to 8 s. It had 80 routines, each with the three dropouts and 1 to 12 of the 60 standbys, and 12 awards. The limits were 5 entries per dancer, 5 per size and 19 per division, and 43 routines were withdrawn.

## 2027-01-08, a second review, at e6651c9

**No bug found.**

### What I tried
I looked where the review above didn't.
- Rings, which it left unjudged, against a new model that settles them as NOTES.md says. Of 59,906 generated requests on teams with tight limits, 1,331 had a ring, and 476 picks were made in those. The survivors, the lost awards and the picks all matched, with every choice of standbys tried.
- Those requests ran three in a row on each of 20,000 teams, each from the last one's `entries`, with standbys and with either payer of the change fee. Nobody ever got back more than they had paid. For each team's first request, the lines under "Substitutes" were right, and shuffling the dancers, sizes, divisions and awards changed no answer.
- The library from another project: the README's sample, rules and a team built in code, picking, and saving them and a result as JSON and reading them back.
- Other ways to write the input: `3e2`, `"300,00"`, `299.99999999999994`, an age of 11.5, dates with a time, two fees in one size, `null`s, a `substitute` on a leave, and a name repeated by way of an escape. Each was read rightly or refused. Files came through a pipe and a link too.
- Time, with four runs at once, on teams whose paid entries just fit their limits. Picking took at most 0.3 s on 600 teams of 80 routines and 60 standbys, and 3.3 s on 40 teams of 300 and 150. A ring of 2,000 duets took 0.3 s to settle.

### For the owner to decide
None of these breaks a stated rule, but each could hurt a user. They start from the files in example/, and are numbered on from the list above.

8. **An injured dancer can be picked at the next dropout.** Run the example with the standbys Mia and Zoe, and Mia is rightly passed over. Replace the team's `entries` with the result's, as README.md suggests, and have Ava leave on 2027-01-25 with the same standbys. The report says `Storm: Mia joins`, and Mia owes 51.66. Only the current request's leavers are passed over, and README.md doesn't warn the coach to take earlier ones off the list.
9. **A dropout can raise the bill, even before any deadline.** With Storm paid at a discount, 240.00, Ava leaves it on 2027-01-10. She gets back 40.00, the five who stay each owe 15.00, and the team owes 35.00. You settled that no discount survives a change, but only NOTES.md says so, and neither README.md nor the report does.
10. **A change sent in two parts costs more.** On 2027-01-20, Mia leaving Storm and Zoe joining it cost the team 10.00 in one request. In two requests on that same day they cost 32.50, with a forfeit of 12.50 and a second change fee. README.md doesn't advise sending them together.
11. **A wrong year in `submitted` skips the deadlines unnoticed.** With the example's changes dated 2026-01-20, an easy slip in January, the team gets back 175.00 in place of 67.50. The report shows neither the date nor which deadline applied.
12. **With `--standbys` given twice, the first list is silently dropped.** With example/standbys.json and then a file holding `[]`, Storm and Echo both say `no standby helps`, though Zoe in the first list would help both.
