{
  "changes": [
    {"type": "swap", "dancer": "Mia", "substitute": "Zoe", "routine": "Tides"},
    {"type": "leave", "dancer": "Mia"}
  ]
}
