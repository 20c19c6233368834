// A slow model of the whole division, which follows README.md and NOTES.md. It shares only its
// types with the library. It lists every chain and circle, and moves money a cent at a time.
import ../cases { BillKind, Case, Company, Indemnity, Name }
import ../joint_bill { Account, Circle, IndemnityResult, Outcome, Payment }
import ../money { Money }

// Rounds each part down, and then gives each odd cent to the part that's furthest below exact.
fn apportion(cents: Int, weights: [Int]) -> List<Int> {
  if cents == 0 { return List.filled(weights.size, 0) }
  whole = weights.sum()
  var parts = weights.map(weight => cents * weight / whole)
  while parts.sum() < cents {
    gaps = List.filled_by(parts.size, i => cents * weights[i] - parts[i] * whole)
    parts[gaps.find_where(gap => gap == gaps.max()) else panic("there's a part")] += 1
  }

  parts
}

data Promise {
  terms: Indemnity,
  covered: Int,
  indemnitor: Int,
  cents_left: Int?,         // none if there's no limit
  cents_set_off: Int? = 0,  // none if a promise with no limit was canceled
  is_circular: Bool = false,
  paid: Int = 0,
  outlay: Int = 0,  // the covered company's, in the bills that the promise applies to
}

fn Promise.above_retention(self) -> Int { @outlay - @terms.retention.units }

fn promises_by_priority(case: Case) -> List<Promise> {
  names = case.companies.map(company => company.name)
  var promises = List<Promise>()
  for terms in case.indemnities {
    promises.insert(promises.count(earlier => earlier.terms.priority <= terms.priority), Promise {
      terms,
      covered: names.find(terms.covers) else panic("the case is valid"),
      indemnitor: names.find(terms.indemnitor) else panic("the case is valid"),
      cents_left: terms.cap.map(cap => cap.units),
    })
  }

  promises
}

// Every chain of promises that starts at a company and leaves no company twice, as their positions.
fn chains_from(company: Int, promises: [Promise], passed: [Int] = []) -> List<List<Int>> {
  var found = List<List<Int>>()
  if passed.has(company) { return found }
  for at, promise in promises {
    if promise.covered != company or promise.cents_left == 0 { continue }
    found.push([at])
    for rest in chains_from(promise.indemnitor, promises, passed + [company]) {
      found.push([at] + rest)
    }
  }

  found
}

// The lists of numbers have the cents for each company.
data Books {
  promises: List<Promise>,
  bill: BillKind = :damages,  // the one that's being collected or repaid
  needs: List<Int> = [],
  spare: List<Int>,
  costs: List<Int>,                // of that bill alone
  reached_by_set_offs: List<Int>,  // likewise
}

// The chains whose payee and payer will do. The best comes first: it's the one whose lowest
// priority is highest, then its next lowest, and so on.
fn Books.chains_where(self, will_do: fn(Int, Int) -> Bool) -> List<List<Int>> {
  var found = List<List<Int>>()
  for payee in 0..@costs.size {
    found += chains_from(payee, @promises).filter(chain => will_do(payee, @payer(chain)))
  }

  found.sorted_by(chain => chain.sorted().reversed())
}

fn Books.payer(self, chain: [Int]) -> Int { @promises[chain[chain.size - 1]].indemnitor }

fn Books.carries(self, chain: [Int], bill: BillKind) -> Bool {
  chain.all(at => ["both", bill.name].has(@promises[at].terms.applies_to.name))
}

// A circle is written from its lowest-priority promise.
fn Books.best_circle(self) -> List<Int>? {
  @chains_where((payee, payer) => payee == payer).first_where(chain => {
    chain[0] == chain.max() and BillKind.all.any(bill => @carries(chain, bill))
  })
}

// A promise is circular whatever the caps are.
fn Books.mark_circles(edit self) {
  uncapped = @promises.map(promise => Promise { ..promise, cents_left: none })
  for at, promise in uncapped {
    @promises[at].is_circular = chains_from(promise.indemnitor, uncapped)
      .filter(chain => @payer(chain) == promise.covered)
      .any(chain => BillKind.all.any(bill => @carries([at] + chain, bill)))
  }
}

fn Books.set_off_circles(edit self) -> List<Circle> {
  var circles = List<Circle>()
  while @best_circle() is some(circle) {
    smallest = circle.filter_map(at => @promises[at].cents_left).min()
    var companies = List<Name>()
    for at in circle {
      edit promise = @promises[at]
      companies.insert(0, promise.terms.indemnitor)
      promise.cents_left = match smallest {
        some(cents) => promise.cents_left.map(left => left - cents)
        none => 0
      }

      promise.cents_set_off = smallest.map(cents => {
        cents + (promise.cents_set_off else panic("a canceled promise is on no circle"))
      })
    }

    circles.push(Circle { companies, set_off: smallest.map(cents => Money.units(cents)) })
  }

  circles
}

// The chains that could pay a cent, if all their retentions had been reached. `claims` is how much
// each promise may pay as the first of a chain.
fn Books.ready_chains(self, claims: [Int], is_repaying: Bool) -> List<List<Int>> {
  @chains_where((payee, payer) => @needs[payee] > 0 and @spare[payer] > 0)
    .filter(chain => @carries(chain, @bill) and claims[chain[0]] > 0)
    .filter(chain => not (is_repaying and @has_to_stop(chain)))
}

fn Books.has_to_stop(self, repayment: [Int]) -> Bool {
  cost = @costs[@promises[repayment[0]].covered]
  repayment.any(at => {
    @promises[at].is_circular and cost <= @reached_by_set_offs[@promises[at].indemnitor]
  })
}

fn Books.is_open(self, chain: [Int]) -> Bool {
  chain.all(at => @promises[at].above_retention() >= 0)
}

fn Books.spend(edit self, company: Int, cents: Int) {
  @costs[company] += cents
  @spare[company] -= cents
}

// Counts a company's payment toward the retentions of the promises that cover it.
fn Books.lay_out(edit self, company: Int, cents: Int) {
  for at in 0..@promises.size {
    if @promises[at].covered == company and @carries([at], @bill) { @promises[at].outlay += cents }
  }
}

// The best chain's lowest-priority promise has the turn. It keeps it until it can pay no more, or a
// higher priority that was only waiting for a retention can. Outlay is only repaid in a later turn.
fn Books.follow_promises(edit self, is_repaying: Bool) {
  loop {
    var claims =
      @promises.map(it => if is_repaying { it.above_retention() - it.paid } else { 1 << 62 })
    ready = @ready_chains(claims, is_repaying)
    best = ready.first_where(chain => @is_open(chain)) else return
    turn = best.max() else panic("a chain has a promise")
    waiting = ready.filter(chain => chain.all(at => at < turn))
    while @ready_chains(claims, is_repaying)
          .first_where(it => @is_open(it) and (it.max() == turn or waiting.has(it)))
        is some(chain) {
      if waiting.has(chain) { break }
      claims[chain[0]] -= 1
      @move_a_cent(chain, is_repaying)
    }
  }
}

fn Books.move_a_cent(edit self, chain: [Int], is_repaying: Bool) {
  payer = @payer(chain)
  payee = @promises[chain[0]].covered
  for at in chain {
    @lay_out(@promises[at].indemnitor, 1)
    edit promise = @promises[at]
    promise.cents_left = promise.cents_left.map(left => left - 1)
    promise.paid += 1
  }

  @spend(payer, 1)
  @needs[payee] -= 1
  if is_repaying {
    @spend(payee, -1)
    @needs[payer] += 1
  } else {
    @lay_out(payee, 1)
    @follow_the_cent(chain)
  }
}

// The cent goes from the payer to the payee. The second half of the promises were set off.
fn Books.follow_the_cent(edit self, chain: [Int]) {
  var is_despite_a_set_off = false
  for at in reverse chain {
    if at >= @promises.size / 2 { is_despite_a_set_off = true }
    if is_despite_a_set_off { @reached_by_set_offs[@promises[at].covered] += 1 }
  }
}

// Asks for the shares, and then for what's missing from those who have a weight and haven't failed
// to pay. Returns what each company paid.
fn Books.collect(
  edit self,
  bill: Int,
  take asked: List<Int>,
  take weights: List<Int>,
) -> List<Int> {
  var paid = List.filled(asked.size, 0)
  loop {
    @needs = asked.map(_ => 0)
    for i, cents in asked {
      own = min(cents, @spare[i])
      @spend(i, own)
      @lay_out(i, own)
      @needs[i] = cents - own
    }

    @follow_promises(is_repaying: false)
    for i, cents in asked {
      paid[i] += cents - @needs[i]
      if @needs[i] > 0 { weights[i] = 0 }
    }

    if paid.sum() == bill or weights.sum() == 0 { return paid }
    asked = apportion(bill - paid.sum(), weights)
  }
}

// Repays the costs in the books. Only the first `standing` promises do that, since the rest were
// set off.
fn Books.repay(edit self, standing: Int) {
  set_off_parts = @promises.split_off(standing)
  @needs = @costs
  @follow_promises(is_repaying: true)
  @promises += set_off_parts
}

// What both parts of each promise have paid so far.
fn Books.paid_so_far(self) -> List<Int> {
  count = @promises.size / 2
  List.filled_by(count, at => @promises[at].paid + @promises[count + at].paid)
}

fn is_joint(case: Case, company: Company) -> Bool {
  case.rules.liability == :joint_and_several
    or (case.rules.liability is :joint_from_fault(least) and company.fault >= least)
}

// The companies' numbers, with zeros for those that don't count.
fn only(case: Case, numbers: [Int], counts: fn(Company) -> Bool) -> List<Int> {
  List.filled_by(numbers.size, i => if counts(case.companies[i]) { numbers[i] } else { 0 })
}

fn defense_weight(case: Case, company: Company) -> Int {
  if company.shares_defense_costs == false { return 0 }
  if company.shares_defense_costs is none
      and (company.fault == 0 or company.settlement is not none) {
    return 0
  }

  if case.rules.defense_split == :equally { 1 } else { company.fault.units }
}

fn who_pays_whom(accounts: [Account], indemnities: [IndemnityResult]) -> List<Payment> {
  lines = accounts.map(it => Payment { from: it.name, to: :claimant, amount: it.to_claimant })
    + accounts.map(it => Payment { from: it.name, to: :defense_counsel, amount: it.to_counsel })
    + indemnities.map(it => {
      Payment { from: it.terms.indemnitor, to: :company(it.terms.covers), amount: it.paid }
    })

  lines.filter(payment => payment.amount > 0)
}

// The case has to be valid.
pub fn divide(case: Case) -> Outcome {
  defense = case.defense_costs.units
  faults = case.companies.map(company => company.fault.units)
  settled = case.companies.map(company => company.settlement.map(paid => paid.units) else 0)
  promises = promises_by_priority(case)
  var books = Books {
    promises,
    spare: case.companies.map(company => company.means.map(means => means.units) else (1 << 62)),
    costs: settled,
    reached_by_set_offs: faults.map(_ => 0),
  }

  for company, cents in settled { books.lay_out(company, cents) }

  books.mark_circles()
  circles = books.set_off_circles()

  // For the two bills, the parts that were set off are further promises, below all the others.
  books.promises += books.promises.map(it => Promise { ..it, cents_left: it.cents_set_off })

  all_shares = apportion(case.damages.units, faults + [case.claimant_fault.units])
  fault_shares = all_shares[..faults.size]
  claimant_share = all_shares[faults.size]
  damages = case.damages.units - claimant_share
  credits = match case.rules.settlement_credit {
    :dollar_for_dollar => if settled.sum() > damages {
      apportion(damages, settled)
    } else {
      settled
    }
    :fault_share => only(case, fault_shares, it => it.settlement is not none)
  }

  owed = damages - credits.sum()
  own_shares = only(case, fault_shares, it => it.settlement is none)
  to_claimant = books.collect(
    owed,
    if own_shares.sum() > owed { apportion(owed, own_shares) } else { own_shares },
    only(case, faults, it => it.settlement is none and is_joint(case, it)),
  )

  books.repay(promises.size)
  damages_costs = replace(edit books.costs, faults.map(_ => 0))
  paid_for_damages = books.paid_so_far()

  books.bill = :defense_costs
  books.reached_by_set_offs = faults.map(_ => 0)
  weights = case.companies.map(company => defense_weight(case, company))
  defense_shares = apportion(defense, weights)
  to_counsel = books.collect(defense, defense_shares, only(case, weights, it => is_joint(case, it)))

  books.repay(promises.size)
  paid = books.paid_so_far()

  accounts = List.filled_by(case.companies.size, i => Account {
    name: case.companies[i].name,
    fault: case.companies[i].fault,
    damages_share: Money.units(fault_shares[i]),
    defense_share: Money.units(defense_shares[i]),
    settlement: case.companies[i].settlement,
    settlement_credit: Money.units(credits[i]),
    to_claimant: Money.units(to_claimant[i]),
    to_counsel: Money.units(to_counsel[i]),
    indemnity_paid: Money.units(books.promises.filter(it => it.indemnitor == i).sum(it => it.paid)),
    indemnity_received: Money.units(
      books.promises.filter(it => it.covered == i).sum(it => it.paid)
    ),
    total_cost: Money.units(damages_costs[i] + books.costs[i]),
    damages_cost: Money.units(damages_costs[i]),
    defense_cost: Money.units(books.costs[i]),
  })

  indemnities = List.filled_by(promises.size, at => IndemnityResult {
    terms: promises[at].terms,
    is_circular: books.promises[at].is_circular,
    paid: Money.units(paid[at]),
    paid_despite_set_off: Money.units(books.promises[promises.size + at].paid),
    paid_for_damages: Money.units(paid_for_damages[at]),
    paid_for_defense: Money.units(paid[at] - paid_for_damages[at]),
    retention_unmet: Money.units(max(0, -books.promises[at].above_retention())),
  })

  Outcome {
    total: Money.units(damages + defense),
    claimant_share: Money.units(claimant_share),
    payments: who_pays_whom(accounts, indemnities),
    accounts,
    indemnities,
    circles,
    uncollected_damages: Money.units(owed - to_claimant.sum()),
    uncollected_defense_costs: Money.units(defense - to_counsel.sum()),
  }
}
