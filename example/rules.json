{
  "age": {"on": "2027-01-01", "rounding": "down"},
  "sizes": {
    "Solo": {"dancers": {"min": 1, "max": 1}, "fee": {"per_routine": 125}, "max_entries_per_dancer": 1},
    "Duet/Trio": {"dancers": {"min": 2, "max": 3}, "fee": {"per_dancer": 75}},
    "Small Group": {"dancers": {"min": 4, "max": 5}, "fee": {"per_dancer": 55}},
    "Large Group": {"dancers": {"min": 6}, "fee": {"per_dancer": 50}}
  },
  "divisions": {
    "Junior": {"ages": {"min": 9, "max": 11}},
    "Teen": {"ages": {"min": 12, "max": 14}, "max_entries": 5},
    "Senior": {"ages": {"min": 15, "max": 19}}
  },
  "max_entries_per_dancer": 4,
  "deadlines": [
    {"after": "2027-01-15", "refund_percent": 50, "change_fee": 10},
    {"after": "2027-02-15", "refund_percent": 0, "allows_substitutes": false}
  ],
  "awards": {
    "Top Large Group": {"sizes": ["Large Group"]},
    "Teen Team Cup": {"divisions": ["Teen"], "min_dancers": 4, "min_routines": 2}
  }
}
