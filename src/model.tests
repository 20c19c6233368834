// Compares the library with two slow models, which share none of its code.
import random { Rng }
import ./by_the_cent
import ../cases { Case }
import ../joint_bill
import ./samples

// What each company pays the claimant when there are no indemnities, in unrounded dollars. Everyone
// who's jointly liable pays the same amount for each point of fault, or else all that it has.
fn exact_payments(case: Case) -> List<F64> {
  damages = F64(case.damages)
  var owed = damages * F64(100 - case.claimant_fault) / 100.0
  for company in case.companies {
    if company.settlement is some(paid) {
      is_by_dollar = case.rules.settlement_credit == :dollar_for_dollar
      owed -= if is_by_dollar { F64(paid) } else { damages * F64(company.fault) / 100.0 }
    }
  }

  // Credits above the settlers' shares lower everyone's own share, whoever else then fails to pay.
  unreleased = case.companies.filter(company => company.settlement is none)
  points = unreleased.sum(company => F64(company.fault))
  if owed <= 0.0 or points == 0.0 { return List.filled(case.companies.size, 0.0) }
  own_rate = min(damages / 100.0, owed / points)

  // The rate is found by bisection. A company with any fault has at least 0.0001 points.
  var low = 0.0, high = damages * 10_000.0
  for _ in 0..80 {
    rate = (low + high) / 2.0
    if payments_at(case, rate, own_rate).sum() < owed { low = rate } else { high = rate }
  }

  payments_at(case, low, own_rate)
}

fn payments_at(case: Case, dollars_per_point: F64, own_rate: F64) -> List<F64> {
  case.companies.map(company => {
    if company.settlement is not none { return 0.0 }
    is_joint = case.rules.liability == :joint_and_several
      or (case.rules.liability is :joint_from_fault(least) and company.fault >= least)
    asked = F64(company.fault)
      * if is_joint { dollars_per_point } else { min(dollars_per_point, own_rate) }
    if company.means is some(means) { min(asked, F64(means)) } else { asked }
  })
}

test "shares are within rounding of the exact ones" (seed: u64) {
  var rng = random.new(seed)
  for _ in 0..40 {
    case = Case { ..samples.case(edit rng), indemnities: [] }
    accounts = joint_bill.divide(case).accounts
    for i, exact in exact_payments(case) {
      // Each split can be a cent out for each company.
      expect (F64(accounts[i].to_claimant) - exact).abs() <= 0.01 * F64(accounts.size)
    }
  }
}

fn expect_same_by_the_cent(seed: u64, count: Size, draw: fn(edit Rng) -> Case) {
  var rng = random.new(seed)
  for _ in 0..count {
    case = draw(edit rng)
    expect joint_bill.divide(case) == by_the_cent.divide(case)
  }
}

test "the whole outcome is the one that moving a cent at a time gives" (seed: u64) {
  expect_same_by_the_cent(seed, 40, (edit rng) => {
    scale = [10, 40, 200][rng.below(3)]
    samples.case_below(edit rng, scale)
  })
}

test "indemnities move money as they would a cent at a time" (seed: u64) {
  expect_same_by_the_cent(seed, 10, samples.competing_chains)
}

test "what was set off moves money as it would a cent at a time" (seed: u64) {
  expect_same_by_the_cent(seed, 10, (edit rng) => samples.circle_through_everyone(edit rng, 40))
}

test "policies move money as they would a cent at a time" (seed: u64) {
  expect_same_by_the_cent(seed, 15, (edit rng) => samples.case_with_policies(edit rng, 40))
}

test "a retention is reached at the cent that it would be a cent at a time" (seed: u64) {
  expect_same_by_the_cent(seed, 10, samples.chains_with_retentions)
}

test "repayments around a circle stop where they would a cent at a time" (seed: u64) {
  expect_same_by_the_cent(seed, 20, (edit rng) => samples.circle_that_holds_back(edit rng, 40))
}

test "costs that share a turn move as they would a cent at a time" (seed: u64) {
  expect_same_by_the_cent(seed, 10, samples.costs_that_share_a_turn)
}

test "rounds that are skipped move money as they would a cent at a time" (seed: u64) {
  expect_same_by_the_cent(seed, 1, (edit rng) => samples.case_with_little_to_spare(edit rng, 0.1))
}

// What's repaid around the first circle lets the other parent repay a cent more in each round.
const growing_rounds: Str = embed "../test/support/growing-rounds.json"

test "hundreds of rounds that differ move money as they would a cent at a time" {
  case = cases.from_json(growing_rounds)
  expect joint_bill.divide(case) == by_the_cent.divide(case)
}
