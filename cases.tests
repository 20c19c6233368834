const rules_json = `{"liability": {"joint_from_fault": 50}, "settlement_credit": "fault_share"}`

fn with_companies(companies: Str) -> Case {
  from_json("\{\"damages\": 100, \"rules\": {rules_json}, \"companies\": [{companies}]}")
}

test "a case is read with exact amounts" {
  case = with_companies(`{"name": "Acme", "fault": 100, "means": 0.10}`)
  expect case.damages == 100 and case.rules.liability == :joint_from_fault(50)
  expect case.companies == [Company { name: "Acme", fault: 100, means: 0.10 }]
  case.validate()
}

test "an amount is refused if it's negative, too large or finer than a cent" {
  damages = each("-1", "1000000000000000.01", "1e30", "0.001")
  expect from_json("\{\"damages\": {damages}, \"companies\": []}") fails json.Error {
    path: "damages",
    ..,
  }
}

test "a company is refused for a bad name, a bad percentage or a misspelled field" {
  company = each(
    `{"name": " ", "fault": 100}`,
    `{"name": "A\nB", "fault": 100}`,
    `{"name": "A", "fault": 100.0001}`,
    `{"name": "A", "fault": -1}`,
    `{"name": "A", "fault": 100, "meens": 5}`,
  )
  expect with_companies(company) fails json.Error { .. }
}

test "fault has to total 100%" {
  expect with_companies(`{"name": "A", "fault": 99.9999}`).validate() fails :faults_total(99.9999)
  expect with_companies("").validate() fails :faults_total(0)
}

test "the claimant's fault is refused if it isn't a percentage" {
  fault = each("-1", "100.0001", "0.00001")
  expect from_json("\{\"claimant_fault\": {fault}}") fails json.Error { path: "claimant_fault", .. }
}

test "names that differ only in case are the same name" {
  case = with_companies(`{"name": "Acme", "fault": 50}, {"name": "ACME", "fault": 50}`)
  expect case.validate() fails :repeated_name("ACME")
}

test "amounts that are too large together are refused" {
  case = with_companies(`{"name": "A", "fault": 100, "settlement": 999999999999900.01}`)
  expect case.validate() fails :too_large
}

test "defense costs need someone to share them" {
  var case = with_companies(`{"name": "A", "fault": 100, "settlement": 5}`)
  case.defense_costs = 10
  expect case.validate() fails :nobody_shares_defense_costs

  case.companies[0].shares_defense_costs = true
  case.validate()
}

test "a negative retention or an unknown bill is refused" {
  (field, value) = each(("retention", "-1"), ("applies_to", `"costs"`))
  terms = "\{\"indemnitor\": \"A\", \"covers\": \"B\", \"priority\": 1, \"{field}\": {value}}"
  _ = from_json("\{\"indemnities\": [{terms}]}") catch e {
    expect e.path == "indemnities[0].{field}"
    return
  }

  expect false
}
