{
  "dancers": {
    "Ava": {"family": "Lee", "born": "2016-05-14"},
    "Bea": {"family": "Okafor", "born": "2015-09-02"},
    "Cleo": {"family": "Novak", "born": "2015-03-21"},
    "Dev": {"family": "Rao", "born": "2014-11-30"},
    "Elin": {"family": "Berg", "born": "2016-02-29"},
    "Mia": {"family": "Lee", "born": "2010-06-08"},
    "Zoe": {"family": "Silva", "born": "2013-04-17"}
  },
  "entries": [
    {"title": "Storm", "cast": ["Ava", "Bea", "Cleo", "Dev", "Elin", "Mia"], "paid": 300},
    {"title": "Echo", "cast": ["Dev", "Mia"], "paid": 150},
    {"title": "Tides", "cast": ["Bea", "Cleo", "Mia"], "paid": 225},
    {"title": "Neon", "cast": ["Bea", "Cleo", "Dev", "Zoe"], "paid": 220},
    {"title": "Wren", "cast": ["Dev"], "paid": 125}
  ]
}
