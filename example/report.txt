Submitted on 2027-01-20, after the deadline of 2027-01-15.

Withdrawn
  Echo: Dev would be over the limit of 1 entry in Solo
    was: Teen Duet/Trio, age 14
    out: Mia
    cast: Dev

Amended
  Storm: Junior Small Group, age 11
    was: Teen Large Group, age 12
    out: Mia
    cast: Ava, Bea, Cleo, Dev, Elin
  Tides: Teen Duet/Trio, age 12
    was: Teen Duet/Trio, age 13
    out: Mia
    in: Zoe
    cast: Bea, Cleo, Zoe

Unchanged
  Neon: Teen Small Group, age 12
  Wren: Teen Solo, age 12

No longer eligible
  Storm, for Top Large Group: it's now in Small Group
  Storm, for Teen Team Cup: it's now in Junior
  Neon, for Teen Team Cup: the team has fewer than 2 routines that count

Organizer's charges
  Routine  New fee  Forfeited  Change fee    Paid  Adjustment
  Storm     275.00      12.50       10.00  300.00       -2.50
  Echo        0.00      75.00        0.00  150.00      -75.00
  Tides     225.00       0.00       10.00  225.00       10.00

Families
  Lee gets back 143.00
    Ava owes 7.00 for Storm
    Mia gets back 37.50 for Storm
    Mia gets back 37.50 for Echo
    Mia gets back 75.00 for Tides
  Okafor owes 10.34
    Bea owes 7.00 for Storm
    Bea owes 3.34 for Tides
  Novak owes 10.33
    Cleo owes 7.00 for Storm
    Cleo owes 3.33 for Tides
  Rao gets back 30.50
    Dev owes 7.00 for Storm
    Dev gets back 37.50 for Echo
  Berg owes 7.00
    Elin owes 7.00 for Storm
  Silva owes 78.33
    Zoe owes 78.33 for Tides

The team gets back 67.50.
