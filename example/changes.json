{
  "submitted": "2027-01-20",
  "changes": [
    {"type": "swap", "dancer": "Mia", "substitute": "Zoe", "routine": "Tides"},
    {"type": "leave", "dancer": "Mia"}
  ]
}
