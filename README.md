# Dance entries after dropouts

A library, and a small command, for a coach whose dancers leave or swap after the competition entries are paid. It reclassifies the routines, withdraws and reports any that no longer qualify, notices lost eligibility for overall awards, and works out the organizer's charges and each family's difference. It can also pick substitutes from a list of standbys.

## The command

    stet build src/dance-entries/main.stet -o tmp/dance-entries
    tmp/dance-entries example/rules.json example/team.json example/changes.json

That prints [example/report.txt](example/report.txt), where one injury turns a Teen large group into a Junior small one, ends a duet, and costs an untouched routine its award. Add `--json` for the whole result as JSON. Its `entries` can replace the team's, ready for the next dropout.

**The date submitted is taken on trust.** It's never compared with today's, and a wrong year can skip the deadlines, so check the report's first line. That gives the date, and the latest deadline that has passed, if any has.

The exit code is 0 for a result (even one with withdrawals), 1 if the input is refused, 2 for a wrong or repeated option or an unreadable file, and 3 if output was lost.

## The input

Start from the files in example/. Fields marked ? may be left out, and unknown fields are refused. Amounts have at most two decimal places. A mistake in the details of a dancer, size, division or award is refused with that name, as in `dancers.Cleo.born`.

| Rules | |
|-|-|
| `age` | `on` is the day when ages are taken. `rounding` of the average is `down`, `half_up` or `up`. `basis`? is `exact` (the default), or `whole_years` to average ages at the last birthday. |
| `sizes` | By name: a range of `dancers`, a `fee` that's `per_dancer` or `per_routine`, and `max_entries_per_dancer`? of that size. A range has `min`? and `max`?, and includes both. |
| `divisions` | By name: a range of `ages`, and the team's `max_entries`? there. |
| `max_entries_per_dancer`? | Over all sizes. |
| `deadlines`? | Each applies from the day following its `after`, and sets `refund_percent`?, `change_fee`? or `allows_substitutes`?. The strictest terms that apply win. |
| `awards`? | By name: the `sizes`?, `divisions`? and `min_dancers`? that a routine needs, and `min_routines`?, how many such routines the team needs. To allow any size or division, leave its list out. An empty list is refused. |

The **team** has `dancers` by name, substitutes included, each with a `family` and the date when they were `born`. Dancers with the same `family` share a bill, so give unrelated families different names. A `family` that's empty, or begins or ends with white space, is refused. Its `entries` each have a `title`, a `cast` and the total `paid`. List the ones that matter most first.

The **changes** have the date when they're `submitted`, and a list of `changes`, made in order. Each has a `type` (`leave`, `swap` or `join`) and a `dancer`. A swap has a `substitute`. A leave or a swap has a `routine`? if it doesn't apply to all of that dancer's routines. A join needs a `routine`, and puts the dancer at the end of its cast, which may grow beyond what was paid for. Fees, limits and the deadline apply as they do to a swap's substitute.

Names are compared exactly, so "Lee" and "lee" are two families.

## Who pays a change fee

A routine's new cast shares its change fee. To take it out of the refunds of those who left that routine, put `"leavers_pay_change_fee": true` in the changes, beside `submitted`. The library's `Request` has the same field. Leaving it out is the same as `false`, and anything but `true` or `false` is refused. In the example, Mia then gets back 10.00 less for each of Storm and Tides.

- A leaver is in the paid cast and not in the new one, whether by a leave or a swap.
- The new fee and any forfeit are divided first. The leavers then share the change fee equally, and odd cents go to those listed first in the paid cast.
- **A leaver never ends up owing for the routine.** If their refund for it is less than their part of the fee, they lose that refund, and the new cast shares the rest. So once refunds have ended, those who stay may still pay all of it.
- If nobody left, the new cast shares the fee. A withdrawn routine has none.

It only changes who pays. It works with standbys too, and doesn't alter who is picked.

## When a limit is full

The routine that newly asks for a place gives way, and among those the one that you listed last. It's withdrawn, and the report says why.

Routines can also wait for each other's places, as when two duets each borrow a dancer from the other. **Then one of them may lose a place that it paid for, or lose to a routine that you listed later,** even where another choice would have avoided that. Such a request isn't refused, so read the withdrawals before you send it in. To try for another outcome, reorder the entries or alter the changes, and run it again.

## When the paid entries are at fault

An entry can be withdrawn though nobody left it, as after a mistyped birth date. These lines below a withdrawal say that something was wrong before your changes:

| | |
|-|-|
| `didn't qualify as paid for:` | Its paid cast had no size or no division, for the reason given. |
| `the paid entries were already over this limit` | That's the limit that the withdrawal names. Each paid entry that had a size and a division counts, with its paid cast. |

## Picking substitutes

    tmp/dance-entries example/rules.json example/team.json example/changes.json --standbys example/standbys.json

The **standbys** are a list, favorite first, which may be empty. Each has a `dancer`, and the `routines`? that they can take if that isn't all of them. A dancer who isn't on the team or is listed twice is refused, and so is an unknown title or an empty list of routines.

Your changes are made first. A routine is then *short* if it has fewer dancers than its paid cast, but at least one. Each short routine gets nobody, one standby or two, and never more than it's short by. Anyone in its cast is passed over, and so is anyone whom your changes take out of any routine, even if they then put that dancer back. A choice is dropped if it would withdraw any routine, or lose any routine an award, that picking nobody wouldn't. That protects only the awards that a routine had as it was paid for, and not one that your changes newly made it eligible for. Of the rest, the best is found by these tests in turn:

1. The routine goes on.
2. It goes on in the size and division that were paid for.
3. The team has the fewest lines under "No longer eligible".
4. The fewest standbys join.
5. They come earliest in your list, by the first and then the second.

The routines are taken once each, in the entries' order, so **an earlier routine can use up a standby whom a later one needed.** To keep a standby for the later one, give them a list of `routines`. After the deadline for substitutes, nobody is picked.

The result is that of your changes followed by the picks, as joins. The report's first section is "Substitutes", where each short routine's line says who joins, or else:

| | |
|-|-|
| `needs nobody` | It ends up in its paid size and division, and loses no award. |
| `too late for substitutes` | It doesn't, and the deadline has passed. |
| `no standby helps` | It doesn't, and no choice was better than nobody. |

The JSON gains `substitutes`, which has the names picked for each short routine, and `request`, which is your changes with the joins added, ready to save as a changes file.

## The library

In your own project, run `stet add DIR studio/dance_entries`, where DIR is this folder. Then call `amend`, which uses no files and no clock. Its arguments are plain records with the fields above, and dance_entries.stet lists their types.

```stet
import studio/dance_entries { Leave, Request, Rules, Team, amend }
import time { Date }

pub fn print_cost_of_injury(rules: Rules, team: Team, dancer: Text, today: Date) {
  request = Request { submitted: today, changes: [:leave(Leave { dancer })] }
  for family, adjustment in amend(rules, team, request).families {
    Console.print("{family}: {adjustment}")  // A negative amount comes back.
  }
}
```

It fails with a `RulesError`, a `TeamError`, a `ChangeError`, a `LateSubstitute` or `TooLarge`, each of which prints as a sentence.

`pick_substitutes(rules, team, request, standbys)` returns a `Substitution`, with the `picks` by title, the `request` that has their joins, and its `amendment`. It can also fail with a `StandbyError`.

`latest_deadline_passed(rules, submitted)` returns the deadline that the report's first line gives, or none. `limits_exceeded_as_paid(rules, amendment)` returns the set of limits that the paid entries were already over.

## What's proved

For every result that `amend` returns:

- **Casts.** Each cast is what you get by making the changes in order. A dancer who leaves or is swapped out stays out unless a later change brings them back, and nobody else moves. No cast has a dancer twice, or one who isn't on the team. Nobody joins after the deadline for substitutes.
- **Entries.** Every paid entry is accounted for, and the amended entries are exactly those that still qualify. One that didn't change comes back as it was given, and one that did has its new cast, with its new fee as `paid`.
- **Categories.** Each routine that goes on fits exactly one size and one division, by its dancers' average age, rounded the organizer's way. The category that it had before the changes is right too. An age turns over on the birthday, and an exact age adds the part of a year since then.
- **Limits.** No dancer or division is over a limit.
- **Withdrawals.** Each reason is true: there are no dancers, no size or division fits, or the routines that go on fill a limit that applies to this one. Which routine gives way at a full limit is only tested.
- **Awards.** Every award that a routine was eligible for as paid, and no longer is, is listed with a true reason. Nothing else is listed. No award has an empty list of sizes or divisions.
- **Charges.** There's one for each routine that changed or was withdrawn, and no other. Each follows the price list and the strictest terms of the deadlines that have passed. None refunds more than was paid, and a withdrawal never costs extra.
- **Dancers.** Nobody gets back more than their equal part of an entry's `paid`, or is charged for a routine that they left, that was withdrawn or that didn't change.
- **Shares.** The new cast shares the new fee equally, and the paid cast is credited equally with what was paid, both to the cent. A forfeit only comes out of refunds, but how it's divided among them is only tested. The change fee is then added as "Who pays a change fee" says, to the cent.
- **Families.** No dancer's family is blank, or begins or ends with white space. Each family's adjustment is the sum of its own dancers' shares. The families add up to the team's adjustment, which is the sum of the charges.

For any request that gets a result both with `leavers_pay_change_fee` and without it:

- **Only who pays changes.** The two results are the same in everything but the dancers' shares and the families' amounts.
- **The new cast.** Nobody in a routine's new cast pays more for that routine with it.

When `amend` refuses:

- **Rules** are refused if their categories overlap, or an award has an empty list or names a category that doesn't exist, and for nothing else.
- **A team** is refused only for a repeated title, a birth after the age date, a family that's blank or begins or ends with white space, or a cast that's empty or has a stranger or a dancer twice.
- **A substitute** is refused as late only if someone does join after the deadline.

For every result that `pick_substitutes` returns:

- **The request.** It's yours, with the same date and the same `leavers_pay_change_fee`, followed only by joins. The amendment is what `amend` returns for that request, so all that's proved of such a result holds.
- **No harm.** Every routine that would go on without the picks still goes on. Any award that it was eligible for as paid, and would have kept, it still keeps. An award that your changes newly made it eligible for isn't protected.
- **Who joins.** Each dancer whom those joins add is on standby for that routine, and isn't one whom your changes take out of any routine. After the deadline, no join is added.
- **The standbys.** The list is refused for an unknown or repeated dancer, an unknown title or an empty list of routines, and for nothing else.

Picking nobody would meet all of that. It's only tested that the best choice is found, that `leavers_pay_change_fee` doesn't alter it, and that the names under "Substitutes" (the `picks`) match the joins.

Of what the report adds to a result:

- **The deadline.** `latest_deadline_passed` returns the latest `after` that's before the date submitted. It returns none only if there's no such deadline, and then no deadline's terms apply.
- **Limits already exceeded.** `limits_exceeded_as_paid` returns just the limits that more paid entries count toward than are allowed, by their paid casts and categories.

The proofs don't promise that valid input gets a result. They don't rule out a panic, a call that never ends, a good change being refused, or amounts being wrongly refused as too large. They're about one request at a time, and don't cover reading the files or printing the report or the JSON.

## What's only tested

- Against plain restatements of the rules, on generated competitions. These vary the organizer's age date, categories, prices, limits, deadlines and awards, and who pays the change fee, and have dropouts from all routines and changes that build on each other. They check:
  - that valid input gets a result, and that a senseless change or a late substitute is refused
  - which routine gives way at a limit: one that asks for a new place, and then by the coach's order, unless it's in a ring (see NOTES.md)
  - that the limit given as the reason is one where the routine lost its place
  - that a forfeit is divided in proportion to the refunds
  - that nobody gets back more than they paid over several requests in a row
- Against trying every choice with `amend`, on generated competitions: which routines are short, that each gets the best choice or the right reason for none, and that picking causes no refusal. The program skips the choices that can't win, as src/prospects.stet explains. The `request` is also saved as JSON, read back and sent in.
- By reading the printed report back, on generated competitions and on the large one below: that it shows every withdrawal and every lost award, and every family's amount and dancer's share to the cent, so that its families add up to its team line.
- By reading it back in the same way: that a withdrawal says that it didn't qualify as paid for, or that its limit was already exceeded, exactly when that's true.
- Through the command, on generated dates and deadlines: the report's first line. On generated names: that a refusal says whose details are wrong.
- By examples: the order among routines that want each other's places, that the first dancer with a bad family name, or the first bad standby, is the one named, the wording of refusals, the report and the JSON.
- Through the built program: 5,000 routines with 500 dropouts, which take under a second. The time grows with the square of the number of routines that all wait for each other's places.
- Through the built program: picking for 80 short routines from 60 standbys, which takes under five seconds on four teams, and usually under one. It's slowest when many routines are over a limit. The time grows with the square of the number of routines, so 2,000 take about a minute.
- From another project, which adds the library and builds the command on it.

A `Charge` is also checked at run time, so that its figures add up even when it's read from JSON.
