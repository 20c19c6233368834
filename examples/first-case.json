{
  "damages": 1000000,
  "rules": {"liability": "joint_and_several", "settlement_credit": "dollar_for_dollar"},
  "companies": [
    {"name": "Maker", "fault": 60, "means": 200000},
    {"name": "Shop", "fault": 40},
    {"name": "Insurer", "fault": 0}
  ],
  "indemnities": [{"indemnitor": "Insurer", "covers": "Maker", "priority": 1, "cap": 300000}]
}
