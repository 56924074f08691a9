# Dance entries after dropouts

A library, and a small command, for a coach whose dancers leave or swap after the competition entries are paid. It reclassifies the routines, withdraws and reports any that no longer qualify, notices lost eligibility for overall awards, and works out the organizer's charges and each family's difference.

## The command

    stet build
    tmp/main example/rules.json example/team.json example/changes.json

That prints [example/report.txt](example/report.txt), where one injury turns a Teen large group into a Junior small one, ends a duet, and costs an untouched routine its award. Add `--json` for the whole result as JSON. Its `entries` can replace the team's, ready for the next dropout.

The exit code is 0 for a result (even one with withdrawals), 1 if the input is refused, 2 for a wrong option or an unreadable file, and 3 if output was lost.

## The input

Start from the files in example/. Fields marked ? may be left out, and unknown fields are refused. Amounts have at most two decimal places.

| Rules | |
|-|-|
| `age` | `on` is the day when ages are taken. `rounding` of the average is `down`, `half_up` or `up`. `basis`? is `exact` (the default), or `whole_years` to average ages at the last birthday. |
| `sizes` | By name: a range of `dancers`, a `fee` that's `per_dancer` or `per_routine`, and `max_entries_per_dancer`? of that size. A range has `min`? and `max`?, and includes both. |
| `divisions` | By name: a range of `ages`, and the team's `max_entries`? there. |
| `max_entries_per_dancer`? | Over all sizes. |
| `deadlines`? | Each applies from the day following its `after`, and sets `refund_percent`?, `change_fee`? or `allows_substitutes`?. The strictest terms that apply win. |
| `awards`? | By name: the `sizes`?, `divisions`? and `min_dancers`? that a routine needs, and `min_routines`?, how many such routines the team needs. |

The **team** has `dancers` by name, substitutes included, each with a `family` and the date when they were `born`. Its `entries` each have a `title`, a `cast` and the total `paid`. List the ones that matter most first.

The **changes** have the date when they're `submitted`, and a list of `changes`, made in order. Each has a `type` (`leave` or `swap`), a `dancer`, a `substitute` if it's a swap, and a `routine`? if it doesn't apply to all of that dancer's routines.

## The library

Call `amend`, in src/amendments.stet, which uses no files and no clock. Its arguments are plain records with the fields above. From another module in src/:

```stet
import time { Date }
import ./amendments { Request, amend }
import ./organizer { Rules }
import ./roster { Leave }
import ./teams { Team }

pub fn print_cost_of_injury(rules: Rules, team: Team, dancer: Text, today: Date) {
  request = Request { submitted: today, changes: [:leave(Leave { dancer })] }
  for family, adjustment in amend(rules, team, request).families {
    Console.print("{family}: {adjustment}")  // A negative amount comes back.
  }
}
```

It fails with a `RulesError`, a `TeamError`, a `ChangeError`, a `LateSubstitute` or `TooLarge`, each of which prints as a sentence.

## What's proved

For every result that `amend` returns:

- Every paid entry is accounted for, and the amended entries are just those that still qualify.
- Each of those fits exactly one size and one division, by its dancers' average age, rounded the organizer's way. A dancer's age turns over on their birthday.
- No dancer or division is over a limit.
- Each withdrawal's reason is true: there are no dancers, no size or division fits, or the surviving routines fill a limit.
- The families' adjustments add up to the team's, which is the sum of the organizer's charges. No charge refunds more than was paid for its routine, and a withdrawal never costs extra.
- Every routine that loses its eligibility for an award is listed. A routine's category before the changes, and whether it meets an award's sizes, divisions and number of dancers, are only tested.

## What's only tested

- Against plain restatements of the rules, on generated competitions: that valid input gets a result, the casts that the changes leave, the part of a year in an exact age, which routine gives way at a limit, that no award is wrongly listed as lost, the amounts of fees and refunds, and each dancer's share and family. That includes that nobody gets back more than they paid, or is charged for a routine that they left or that didn't change.
- By examples: deadlines, refusals of bad input, the report and the JSON.
- Through the built program: 5,000 routines with 500 dropouts, which take under a second.
