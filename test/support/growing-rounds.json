{
  "damages": 1500,
  "rules": {"liability": "joint_and_several", "settlement_credit": "dollar_for_dollar"},
  "companies": [
    {"name": "Sub", "fault": 40, "means": 0},
    {"name": "Parent", "fault": 0, "means": 300.01},
    {"name": "Other Sub", "fault": 40, "means": 0},
    {"name": "Other Parent", "fault": 0, "means": 300.01},
    {"name": "Shop", "fault": 20},
    {"name": "Insurer", "fault": 0}
  ],
  "indemnities": [
    {"indemnitor": "Insurer", "covers": "Sub", "priority": 1, "retention": 300},
    {"indemnitor": "Parent", "covers": "Sub", "priority": 2, "cap": 300},
    {"indemnitor": "Sub", "covers": "Parent", "priority": 3},
    {"indemnitor": "Insurer", "covers": "Other Sub", "priority": 4, "retention": 300},
    {"indemnitor": "Other Parent", "covers": "Other Sub", "priority": 5, "cap": 300},
    {"indemnitor": "Other Sub", "covers": "Other Parent", "priority": 6},
    {"indemnitor": "Other Parent", "covers": "Parent", "priority": 7, "retention": 300.01},
    {"indemnitor": "Parent", "covers": "Shop", "priority": 8}
  ]
}
