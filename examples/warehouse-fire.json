{
  "damages": 10000000,
  "defense_costs": 900000,
  "rules": {"liability": "joint_and_several", "settlement_credit": "dollar_for_dollar"},
  "companies": [
    {"name": "Acme", "fault": 35},
    {"name": "Bolt", "fault": 25, "means": 400000},
    {"name": "Crane", "fault": 15, "means": 1800000},
    {"name": "Delta", "fault": 10, "settlement": 700000},
    {"name": "Ember", "fault": 10},
    {"name": "Forge", "fault": 5}
  ],
  "indemnities": [
    {"indemnitor": "Acme", "covers": "Forge", "priority": 1, "cap": 500000},
    {"indemnitor": "Ember", "covers": "Forge", "priority": 2},
    {"indemnitor": "Acme", "covers": "Ember", "priority": 3, "cap": 750000},
    {"indemnitor": "Ember", "covers": "Acme", "priority": 4, "cap": 250000}
  ]
}
