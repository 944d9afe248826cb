{
  "title": "Tides",
  "terms": {
    "pool_percent": 35,
    "cycle_weeks": 4,
    "participants": [
      {
        "name": "Ann Okafor", "points": 6, "weekly_minimum": 3000, "weekly_cap": 4000,
        "consents": [
          {
            "from": "2027-01-03", "through": "2027-02-28", "weekly_limit": 1500,
            "signed": "2026-12-15", "record": "winter deferral letter"
          }
        ]
      },
      {
        "name": "Bo Lindqvist", "points": 2.5, "weekly_minimum": 1000, "matches": ["Ann Okafor"],
        "consents": [
          {
            "from": "2027-01-03", "through": "2027-02-28", "weekly_limit": 1250,
            "signed": "2026-12-18", "record": "e-mail from agent"
          }
        ]
      },
      { "name": "Cy Marsh", "points": 0.75, "weekly_minimum": 300, "matches": ["Di Reyes"] },
      { "name": "Di Reyes", "points": 0.5, "weekly_minimum": 225, "matches": ["Cy Marsh"] }
    ]
  },
  "weeks": [
    { "ending": "2027-01-03", "receipts": 231400.50, "running_costs": 210000 },
    { "ending": "2027-01-10", "receipts": 188250.00, "running_costs": 208500 },
    { "ending": "2027-01-17", "receipts": 212100.25, "running_costs": 209000 },
    { "ending": "2027-01-24", "receipts": 196700.00, "running_costs": 208000 },
    { "ending": "2027-01-31", "receipts": 254900.75, "running_costs": 211000 },
    { "ending": "2027-02-07", "receipts": 201300.00, "running_costs": 209500 },
    { "ending": "2027-02-14", "receipts": 288650.40, "running_costs": 213000 },
    { "ending": "2027-02-21", "receipts": 247800.00, "running_costs": 210500 },
    { "ending": "2027-02-28", "receipts": 239000.00, "running_costs": 210000 }
  ]
}
