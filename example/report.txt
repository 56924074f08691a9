Withdrawn
  Echo: Dev would be over the limit of 1 entry in Solo
    was: Teen Duet/Trio, age 14
    out: Mia
    cast: Dev

Amended
  Storm: Junior Small Group, age 11
    was: Teen Large Group, age 12
    out: Mia
    cast: Ava, Bea, Cleo, Dev, Elin
  Tides: Teen Duet/Trio, age 12
    was: Teen Duet/Trio, age 13
    out: Mia
    in: Zoe
    cast: Bea, Cleo, Zoe

Unchanged
  Neon: Teen Small Group, age 12
  Wren: Teen Solo, age 12
