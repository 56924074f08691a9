# Dance entries after dropouts

When a dancer drops out after a team's competition entries are paid, a large group can become a small one, fall into another age division, or stop qualifying at all. This program tells the coach what becomes of each routine, which overall awards are no longer open to it, what the organizer charges or refunds, and what each family owes or gets back. It can also pick substitutes from a list of standbys.

It's a library with a small command. A coach needs the sections up to "Picking substitutes". After those come [the library](#the-library), [what's proved](#whats-proved) and [what's only tested](#whats-only-tested).

## An example

In the example, Mia is injured. Zoe takes her place in Tides, and she leaves her other routines. To build the command and run it, type this in the project's folder:

    stet build src/dance-entries/main.stet -o tmp/dance-entries
    tmp/dance-entries example/rules.json example/team.json example/changes.json

It prints this report. The lines marked `...` are left out here, and [example/report.txt](example/report.txt) has them all.

```text
Submitted on 2027-01-20, after the deadline of 2027-01-15.

Withdrawn
  Echo: Dev would be over the limit of 1 entry in Solo
    was: Teen Duet/Trio, age 14
    out: Mia
    cast: Dev

Amended
  Storm: Junior Small Group, age 11
    was: Teen Large Group, age 12
    out: Mia
    cast: Ava, Bea, Cleo, Dev, Elin
...

No longer eligible
  Storm, for Top Large Group: it's now in Small Group
  Storm, for Teen Team Cup: it's now in Junior
  Neon, for Teen Team Cup: the team has fewer than 2 routines that count

Organizer's charges
  Routine  New fee  Forfeited  Change fee    Paid  Adjustment
  Storm     275.00      12.50       10.00  300.00       -2.50
  Echo        0.00      75.00        0.00  150.00      -75.00
  Tides     225.00       0.00       10.00  225.00       10.00

Families
  Lee gets back 143.00
    Ava owes 7.00 for Storm
    Mia gets back 37.50 for Storm
    Mia gets back 37.50 for Echo
    Mia gets back 75.00 for Tides
...
  Silva owes 78.33
    Zoe owes 78.33 for Tides

The team gets back 67.50.
```

So one injury ends a duet, turns a Teen large group into a Junior small one, and costs Neon an award though nobody left it.

## Handling a dropout

1. Copy the files in example/, and fill in the organizer's rules and your team. You do this once for each competition.
2. Write who leaves, swaps or joins in the changes file. Changes that go to the organizer together are one *request*.
3. Run the command on the three files, as above. To have substitutes picked for you, add `--standbys FILE`.
4. Read the report, and go through the list below before you send the request to the organizer. The command sends nothing and changes no file, so you can try other changes as often as you like.
5. Once you've sent it in, run the same command with `--json`, which prints the whole result as JSON. Put its `entries` in place of those in your team's file, ready for the next dropout.

### Before you send in a request

The cases here have the example's rules and team, and only the changes that they name.

- **Check the date on the report's first line.** It's taken on trust and never compared with today's, so a wrong year can skip the deadlines.
- **Read every withdrawal.** A join that breaks a limit isn't refused. The routine is withdrawn. If Dev joins Tides, that's a fifth entry where four are allowed, so Tides is lost.
- **Take a dancer who dropped out earlier off the standbys, or she can be picked again.** The program only knows of the dropouts in this request.
- **No discount survives a change, so a dropout can raise the bill.** Had Storm been paid at 240.00, Ava's leaving it would cost the team 35.00, even before any deadline.
- **Changes to one routine can cost more in two requests than in one,** because each request has its own forfeit and change fee. On 2027-01-20, Mia's leaving Storm and Zoe's joining it cost 10.00 together, and 32.50 apart.
- **After refunds have ended, teammates can still pay a leaver's refund.** If Mia leaves Storm on 2027-02-16, the organizer returns nothing. She still gets back 25.00, and each of the other five owes 5.00 for that and 2.00 of the change fee.

## Writing the files

The files are JSON. Fields marked ? may be left out, and unknown fields are refused. Amounts have at most two decimal places. Names are compared exactly, so "Lee" and "lee" are two families.

The **rules** are the organizer's.

| Field | What it holds |
|-|-|
| `age` | `on` is the day when ages are taken. `rounding` of the average is `down`, `half_up` or `up`. `basis`? is `exact` (the default), or `whole_years` to average ages at the last birthday. |
| `sizes` | By name: a range of `dancers`, a `fee` that's `per_dancer` or `per_routine`, and `max_entries_per_dancer`? of that size. A range has `min`? and `max`?, and includes both. |
| `divisions` | By name: a range of `ages`, and the team's `max_entries`? there. |
| `max_entries_per_dancer`? | Over all sizes. |
| `deadlines`? | Each applies from the day following its `after`, and sets `refund_percent`?, `change_fee`? or `allows_substitutes`?. The strictest terms that apply win. |
| `awards`? | By name: the `sizes`?, `divisions`? and `min_dancers`? that a routine needs, and `min_routines`?, how many such routines the team needs. To allow any size or division, leave its list out. An empty list is refused. |

The **team** has `dancers` by name, substitutes included, each with a `family` and the date when they were `born`. Dancers with the same `family` share a bill, so give unrelated families different names. A `family` that's empty, or begins or ends with white space, is refused. The team's `entries` each have a `title`, a `cast` and the total `paid`. List the ones that matter most first.

The **changes** have the date when they're `submitted`, and a list of `changes`, which are made in order. Each has a `dancer` and one of three values of `type`:

- A `leave` takes the dancer out of the `routine`? that it names, or else out of all of theirs.
- A `swap` does the same, and puts a `substitute` in their place.
- A `join` puts the dancer at the end of the cast of its `routine`, which may grow beyond what was paid for. Fees, limits and the deadline for substitutes apply as they do to a swap's substitute.

Beside `submitted`, the changes may have `leavers_pay_change_fee`?, which is explained under "Who pays what". It has to be `true` or `false`, and leaving it out is the same as `false`.

The **standbys** are a list, favorite first, which may be empty. Each has a `dancer`, and the `routines`? that they can take if that isn't all of them. A dancer who isn't on the team or is listed twice is refused, and so is an unknown title or an empty list of routines.

If a file is refused, the command says why and prints no report. A mistake in the details of a dancer, size, division or award is given with that name, as in `dancers.Cleo.born`.

The exit code is 0 for a result (even one with withdrawals), 1 if the input is refused, 2 for a wrong option or an unreadable file, and 3 if output was lost. Giving `--standbys` twice is a wrong option, but giving `--json` twice is the same as giving it once.

## Reading the report

The first line gives the date submitted, and the latest deadline that has passed, if any has. Each routine is then listed as withdrawn, amended or unchanged, and the lost awards and the money follow.

### Why a routine is withdrawn

A routine is withdrawn if it has no dancers left, if no size or no division fits it, or if it would be over one of the organizer's limits on entries. The report gives the reason.

When a limit is full, the routine that newly asks for a place gives way, and among those the one that you listed last. Routines can also wait for each other's places, as when two duets each borrow a dancer from the other. **Then one of them may lose a place that it paid for, or lose to a routine that you listed later,** even where another choice would have avoided that. Such a request isn't refused. To try for another outcome, reorder the entries or alter the changes, and run it again.

An entry can be withdrawn though nobody left it, as after a mistyped birth date. These lines below a withdrawal say that something was wrong before your changes:

| Line | What it means |
|-|-|
| `didn't qualify as paid for:` | Its paid cast had no size or no division, for the reason given. |
| `the paid entries were already over this limit` | That's the limit that the withdrawal names. Each paid entry that had a size and a division counts, with its paid cast. |

### Who pays what

A routine whose cast changes is priced again from the organizer's fees, less what was paid. If that leaves an overpayment, the deadlines say how much comes back, and the rest is *forfeited*. They also set the *change fee*, which is charged once for each routine that goes on with a different cast, and never for a withdrawal.

The paid cast is taken to have paid equally, and the new cast shares the new fee equally. A forfeit comes out of the refunds, so it falls on the dancers who would have had that money back. Wherever an amount is shared equally, the odd cents go to those listed first.

The new cast also shares the change fee, unless you put `"leavers_pay_change_fee": true` in the changes. That only changes who pays, and doesn't alter who is picked from the standbys. In the example, Mia then gets back 10.00 less for each of Storm and Tides. It works like this:

- A leaver is in the paid cast and not in the new one, whether by a leave or a swap. If nobody left, the new cast shares the fee.
- The new fee and any forfeit are divided first. The leavers then share the change fee equally, in the order of the paid cast.
- **A leaver never ends up owing for the routine.** If their refund for it is less than their part of the fee, they lose that refund, and the new cast shares the rest. So once refunds have ended, those who stay may still pay all of it.

## Picking substitutes

    tmp/dance-entries example/rules.json example/team.json example/changes.json --standbys example/standbys.json

The result is that of your changes followed by the picks, as joins. Here Zoe keeps Storm a large group and saves Echo, and the report begins:

```text
Submitted on 2027-01-20, after the deadline of 2027-01-15.

Substitutes
  Storm: Zoe joins
  Echo: Zoe joins
```

Your changes are made first. A routine is then *short* if it has fewer dancers than its paid cast, but at least one. Each short routine gets nobody, one standby or two, and never more than it's short by. Anyone in its cast is passed over, and so is anyone whom your changes take out of any routine, even if they then put that dancer back. A choice is dropped if it would withdraw any routine, or lose any routine an award, that picking nobody wouldn't. That protects only the awards that a routine had as it was paid for, and not one that your changes newly made it eligible for. Of the rest, the best is found by these tests in turn:

1. The routine goes on.
2. It goes on in the size and division that were paid for.
3. The team has the fewest lines under "No longer eligible".
4. The fewest standbys join.
5. They come earliest in your list, by the first and then the second.

The routines are taken once each, in the entries' order, so **an earlier routine can use up a standby whom a later one needed.** To keep a standby for the later one, give them a list of `routines`. After the deadline for substitutes, nobody is picked.

Under "Substitutes", each short routine's line says who joins, or else one of these:

| Line | What it means |
|-|-|
| `needs nobody` | It ends up in its paid size and division, and loses no award. |
| `too late for substitutes` | It doesn't, and the deadline has passed. |
| `no standby helps` | It doesn't, and no choice was better than nobody. |

The JSON gains `substitutes`, which has the names picked for each short routine, and `request`, which is your changes with the joins added, ready to save as a changes file.

## The library

In your own project, run `stet add DIR studio/dance_entries`, where DIR is this folder. Then call `amend`, which uses no files and no clock. Its arguments are plain records with the fields above, and dance_entries.stet lists their types.

```stet
import studio/dance_entries { Leave, Request, Rules, Team, amend }
import time { Date }

pub fn print_cost_of_injury(rules: Rules, team: Team, dancer: Text, today: Date) {
  request = Request { submitted: today, changes: [:leave(Leave { dancer })] }
  for family, adjustment in amend(rules, team, request).families {
    Console.print("{family}: {adjustment}")  // A negative amount comes back.
  }
}
```

It fails with a `RulesError`, a `TeamError`, a `ChangeError`, a `LateSubstitute` or `TooLarge`, each of which prints as a sentence.

`pick_substitutes(rules, team, request, standbys)` returns a `Substitution`, with the `picks` by title, the `request` that has their joins, and its `amendment`. It can also fail with a `StandbyError`.

`latest_deadline_passed(rules, submitted)` returns the deadline that the report's first line gives, or none. `limits_exceeded_as_paid(rules, amendment)` returns the set of limits that the paid entries were already over.

## What's proved

What's proved holds for every input, and not just for those that were tried.

For every result that `amend` returns:

- **Casts.** Each cast is what you get by making the changes in order. A dancer who leaves or is swapped out stays out unless a later change brings them back, and nobody else moves. No cast has a dancer twice, or one who isn't on the team. Nobody joins after the deadline for substitutes.
- **Entries.** Every paid entry is accounted for, and the amended entries are exactly those that still qualify. One that didn't change comes back as it was given, and one that did has its new cast, with its new fee as `paid`.
- **Categories.** Each routine that goes on fits exactly one size and one division, by its dancers' average age, rounded the organizer's way. The category that it had before the changes is right too. An age turns over on the birthday, and an exact age adds the part of a year since then.
- **Limits.** No dancer or division is over a limit.
- **Withdrawals.** Each reason is true: there are no dancers, no size or division fits, or the routines that go on fill a limit that applies to this one. Which routine gives way at a full limit is only tested.
- **Awards.** Every award that a routine was eligible for as paid, and no longer is, is listed with a true reason. Nothing else is listed. No award has an empty list of sizes or divisions.
- **Charges.** There's one for each routine that changed or was withdrawn, and no other. Each follows the price list and the strictest terms of the deadlines that have passed. None refunds more than was paid, and a withdrawal never costs extra.
- **Dancers.** Nobody gets back more than their equal part of an entry's `paid`, or is charged for a routine that they left, that was withdrawn or that didn't change.
- **Shares.** The new cast shares the new fee equally, and the paid cast is credited equally with what was paid, both to the cent. A forfeit only comes out of refunds, but how it's divided among them is only tested. The change fee is then added as "Who pays what" says, to the cent.
- **Families.** No dancer's family is blank, or begins or ends with white space. Each family's adjustment is the sum of its own dancers' shares. The families add up to the team's adjustment, which is the sum of the charges.

For any request that gets a result both with `leavers_pay_change_fee` and without it:

- **Only who pays changes.** The two results are the same in everything but the dancers' shares and the families' amounts.
- **The new cast.** Nobody in a routine's new cast pays more for that routine with it.

When `amend` refuses:

- **Rules** are refused if their categories overlap, or an award has an empty list or names a category that doesn't exist, and for nothing else.
- **A team** is refused only for a repeated title, a birth after the age date, a family that's blank or begins or ends with white space, or a cast that's empty or has a stranger or a dancer twice.
- **A substitute** is refused as late only if someone does join after the deadline.

For every result that `pick_substitutes` returns:

- **The request.** It's yours, with the same date and the same `leavers_pay_change_fee`, followed only by joins. The amendment is what `amend` returns for that request, so all that's proved of such a result holds.
- **No harm.** Every routine that would go on without the picks still goes on. Any award that it was eligible for as paid, and would have kept, it still keeps. An award that your changes newly made it eligible for isn't protected.
- **Who joins.** Each dancer whom those joins add is on standby for that routine, and isn't one whom your changes take out of any routine. After the deadline, no join is added.
- **The names.** Each of the `picks` names just the dancers whom those joins add to its routine, in the same order.
- **The standbys.** The list is refused for an unknown or repeated dancer, an unknown title or an empty list of routines, and for nothing else.

Picking nobody would meet all of that. It's only tested that the best choice is found, that `leavers_pay_change_fee` doesn't alter it, and that each short routine has one of the `picks`.

Of what the report adds to a result:

- **The deadline.** `latest_deadline_passed` returns the latest `after` that's before the date submitted. It returns none only if there's no such deadline, and then no deadline's terms apply.
- **Limits already exceeded.** `limits_exceeded_as_paid` returns just the limits that more paid entries count toward than are allowed, by their paid casts and categories.

The proofs don't promise that valid input gets a result. They don't rule out a panic, a call that never ends, a good change being refused, or amounts being wrongly refused as too large. They're about one request at a time, and don't cover reading the files or printing the report or the JSON.

## What's only tested

These are tried on many inputs, but not proved for all of them.

- `amend` is compared with plain restatements of the rules, on generated competitions. These vary the organizer's age date, categories, prices, limits, deadlines and awards, and who pays the change fee, and have dropouts from all routines and changes that build on each other. The tests check:
  - that valid input gets a result, and that a senseless change or a late substitute is refused
  - which routine gives way at a limit: one that asks for a new place, and then by the coach's order, unless it's in a ring, which NOTES.md describes
  - that the limit given as the reason is one where the routine lost its place
  - that a forfeit is divided in proportion to the refunds
  - that nobody gets back more than they paid over several requests in a row
- Picking is compared with trying every choice by `amend`, on generated competitions. That checks which routines are short, that each gets the best choice or the right reason for none, and that picking causes no refusal. The program skips the choices that can't win, as src/prospects.stet explains. The `request` is also saved as JSON, read back and sent in.
- The printed report is read back, on generated competitions and on the large one below. That checks that it shows every withdrawal and every lost award, and every family's amount and dancer's share to the cent, so that its families add up to its team line. It also checks that a withdrawal says that it didn't qualify as paid for, or that its limit was already exceeded, exactly when that's true.
- The command is run on generated dates and deadlines to check the report's first line, and on generated names to check that a refusal says whose details are wrong.
- Examples check the order among routines that want each other's places, that the first dancer with a bad family name, or the first bad standby, is the one named, the wording of refusals, the report and the JSON.
- The built program is run on 5,000 routines with 500 dropouts, which take under a second. The time grows with the square of the number of routines that all wait for each other's places.
- The built program picks for 80 short routines from 60 standbys, which takes under five seconds on the four teams that are tested, and usually under one. It's slowest when many routines are over a limit, and a team far over its limits has taken 7 to 8 seconds. The time grows with the square of the number of routines, so 2,000 take about a minute.
- Another project adds the library, and builds the command on it.

A `Charge` is also checked at run time, so that its figures add up even when it's read from JSON.
