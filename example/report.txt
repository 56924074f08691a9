Withdrawn
  Echo: Dev would be over the limit of 1 entry in Solo
    was: Teen Duet/Trio, age 14
    out: Mia
    cast: Dev

Amended
  Storm: Junior Small Group, age 11
    was: Teen Large Group, age 12
    out: Mia
    cast: Ava, Bea, Cleo, Dev, Elin
  Tides: Teen Duet/Trio, age 12
    was: Teen Duet/Trio, age 13
    out: Mia
    in: Zoe
    cast: Bea, Cleo, Zoe

Unchanged
  Neon: Teen Small Group, age 12
  Wren: Teen Solo, age 12

Organizer's charges
  Routine  New fee  Forfeited  Change fee    Paid  Adjustment
  Storm     275.00      12.50       10.00  300.00       -2.50
  Echo        0.00      75.00        0.00  150.00      -75.00
  Tides     225.00       0.00       10.00  225.00       10.00

The team gets back 67.50.
