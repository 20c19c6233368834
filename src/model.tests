// Compares the library with two slow models, which share none of its code.
import random
import ./cases { Case, Company, Fault, Indemnity, Rules }
import ./division
import ./money { Money }
import ./samples

// What each company pays the claimant when there are no indemnities, in unrounded dollars. Everyone
// who's jointly liable pays the same amount for each point of fault, or else all that it has.
fn exact_payments(case: Case) -> List<F64> {
  damages = F64(case.damages)
  var owed = damages
  for company in case.companies {
    if company.settlement is some(paid) {
      is_by_dollar = case.rules.settlement_credit == :dollar_for_dollar
      owed -= if is_by_dollar { F64(paid) } else { damages * F64(company.fault) / 100.0 }
    }
  }

  // Credits above the settlers' shares lower everyone's own share, whoever else then fails to pay.
  unreleased = case.companies.filter(company => company.settlement is none)
  points = unreleased.sum(company => F64(company.fault))
  if owed <= 0.0 or points == 0.0 { return List.filled(case.companies.size, 0.0) }
  own_rate = min(damages / 100.0, owed / points)

  // The rate is found by bisection. A company with any fault has at least 0.0001 points.
  var low = 0.0, high = damages * 10_000.0
  for _ in 0..80 {
    rate = (low + high) / 2.0
    if payments_at(case, rate, own_rate).sum() < owed { low = rate } else { high = rate }
  }

  payments_at(case, low, own_rate)
}

fn payments_at(case: Case, dollars_per_point: F64, own_rate: F64) -> List<F64> {
  case.companies.map(company => {
    if company.settlement is not none { return 0.0 }
    is_joint = case.rules.liability == :joint_and_several
      or (case.rules.liability is :joint_from_fault(least) and company.fault >= least)
    asked = F64(company.fault)
      * if is_joint { dollars_per_point } else { min(dollars_per_point, own_rate) }
    if company.means is some(means) { min(asked, F64(means)) } else { asked }
  })
}

test "shares are within rounding of the exact ones" (seed: u64) {
  var rng = random.new(seed)
  for _ in 0..40 {
    case = Case { ..samples.case(edit rng), indemnities: [] }
    accounts = division.divide(case).accounts
    for i, exact in exact_payments(case) {
      // Each split can be a cent out for each company.
      expect (F64(accounts[i].to_claimant) - exact).abs() <= 0.01 * F64(accounts.size)
    }
  }
}

data Promise { covered: Int, indemnitor: Int, cents_left: Int }

// Every chain of promises that starts at a company, as lists of positions. There's no circle.
fn chains_from(company: Int, promises: [Promise]) -> List<List<Int>> {
  var found = List<List<Int>>()
  for at, promise in promises {
    if promise.covered != company or promise.cents_left == 0 { continue }
    found.push([at])
    for rest in chains_from(promise.indemnitor, promises) { found.push([at] + rest) }
  }

  found
}

data Books { promises: List<Promise>, needs: List<Int>, spare: List<Int>, costs: List<Int> }

// The chains from a company that needs money to one that can spare some. The best comes first: it's
// the one whose lowest priority is highest, then its next lowest, and so on.
fn Books.usable_chains(self) -> List<List<Int>> {
  var usable = List<List<Int>>()
  for company, need in @needs {
    for chain in chains_from(company, @promises) {
      if need > 0 and @spare[@payer(chain)] > 0 { usable.push(chain) }
    }
  }

  usable.sorted_by(chain => chain.sorted().reversed())
}

fn Books.payer(self, chain: [Int]) -> Int { @promises[chain[chain.size - 1]].indemnitor }

// The best chain's lowest-priority promise has the turn, and keeps it until it can pay no more.
fn Books.follow_promises(edit self, is_repaying: Bool) {
  while @usable_chains().first() is some(best) {
    turn = best.max()
    while @usable_chains().first_where(chain => chain.max() == turn) is some(chain) {
      payer = @payer(chain)
      payee = @promises[chain[0]].covered
      for at in chain { @promises[at].cents_left -= 1 }
      @costs[payer] += 1
      @spare[payer] -= 1
      @needs[payee] -= 1
      if is_repaying {
        @costs[payee] -= 1
        @spare[payee] += 1
        @needs[payer] += 1
      }
    }
  }
}

// What each company is out of pocket in the end, when each owes only its own share.
fn costs_cent_by_cent(shares: [Int], means: [Int], promises: [Promise]) -> List<Int> {
  own = List.filled_by(shares.size, i => min(shares[i], means[i]))
  var books = Books {
    promises,
    needs: List.filled_by(shares.size, i => shares[i] - own[i]),
    spare: List.filled_by(shares.size, i => means[i] - own[i]),
    costs: own,
  }

  books.follow_promises(is_repaying: false)
  books.needs = books.costs
  books.follow_promises(is_repaying: true)
  books.costs
}

test "indemnities move money as they would a cent at a time" (seed: u64) {
  var rng = random.new(seed)
  for _ in 0..10 {
    count = 2 + rng.below(5)
    shares = samples.parts_of(edit rng, 100, count)  // A point of a dollar's damages is a cent.
    means = List.filled_by(count, _ => rng.below(80) * rng.below(3))
    promises = List.filled_by(rng.below(8), _ => {
      indemnitor = 1 + rng.below(count - 1)
      Promise { covered: rng.below(indemnitor), indemnitor, cents_left: rng.below(60) }
    })

    case = Case {
      damages: 1,
      rules: Rules { liability: :several, settlement_credit: :fault_share },
      companies: List.filled_by(count, i => {
        Company { name: samples.name_of(i), fault: Fault(shares[i]), means: Money.units(means[i]) }
      }),
      indemnities: List.filled_by(promises.size, i => Indemnity {
        indemnitor: samples.name_of(promises[i].indemnitor),
        covers: samples.name_of(promises[i].covered),
        priority: i,
        cap: Money.units(promises[i].cents_left),
      }),
    }

    costs = division.divide(case).accounts.map(account => account.total_cost.units)
    expect costs == costs_cent_by_cent(shares, means, promises)
  }
}
