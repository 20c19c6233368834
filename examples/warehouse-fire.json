{
  "damages": 10000000,
  "rules": {"liability": "joint_and_several"},
  "companies": [
    {"name": "Acme", "fault": 35},
    {"name": "Bolt", "fault": 25, "means": 400000},
    {"name": "Crane", "fault": 15, "means": 1800000},
    {"name": "Delta", "fault": 10},
    {"name": "Ember", "fault": 10},
    {"name": "Forge", "fault": 5}
  ]
}
