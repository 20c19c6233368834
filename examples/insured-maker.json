{
  "damages": 2000000,
  "defense_costs": 300000,
  "rules": {"liability": "joint_and_several", "settlement_credit": "dollar_for_dollar"},
  "companies": [
    {"name": "Maker", "fault": 100},
    {"name": "Primary", "fault": 0},
    {"name": "Excess", "fault": 0}
  ],
  "indemnities": [
    {"indemnitor": "Primary", "covers": "Maker", "priority": 1, "applies_to": "damages",
     "retention": 250000, "cap": 1000000},
    {"indemnitor": "Primary", "covers": "Maker", "priority": 2, "applies_to": "defense_costs"},
    {"indemnitor": "Excess", "covers": "Maker", "priority": 3, "applies_to": "damages",
     "retention": 1250000, "cap": 5000000}
  ]
}
