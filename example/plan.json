{
  "extensions_per_year": 2,
  "zones": {
    "commercial": { "day": 65, "night": 55, "extension": 75 },
    "residential": { "day": 55, "night": 45 },
    "silence": { "day": 50, "night": 40 }
  },
  "sites": {
    "Lalbaug Market": "commercial",
    "Shivaji Park": "residential",
    "KEM Hospital": "silence"
  },
  "extensions": [
    { "name": "Gauri Visarjan", "zones": ["commercial", "residential"],
      "from": "2026-09-19 22:00", "until": "2026-09-19 24:00" },
    { "name": "Anant Chaturdashi", "zones": ["residential"],
      "from": "2026-09-25 22:00", "until": "2026-09-25 24:00" },
    { "name": "Anant Chaturdashi", "zones": ["commercial"],
      "from": "2026-09-25 22:00", "until": "2026-09-26 01:00" },
    { "name": "Diwali", "zones": ["commercial", "residential"],
      "from": "2026-11-08 22:00", "until": "2026-11-08 24:00" }
  ]
}
