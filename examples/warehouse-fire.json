{
  "damages": 10000000,
  "companies": [
    {"name": "Acme", "fault": 35},
    {"name": "Bolt", "fault": 25},
    {"name": "Crane", "fault": 15},
    {"name": "Delta", "fault": 10},
    {"name": "Ember", "fault": 10},
    {"name": "Forge", "fault": 5}
  ]
}
