[
  {"dancer": "Zoe"},
  {"dancer": "Elin", "routines": ["Echo", "Tides"]}
]
