// Tracks what each company and each indemnity has paid. Companies are known by their position in
// the case.
import ./chains { Chain, Link }
import ./money { Money }

pub data Purse {
  limit: Money,  // the most that the company can be out of pocket
  cost: Money,   // what it's out of pocket so far
}

fn Purse.spare(self) -> Money { @limit - @cost }

pub type Ledger {
  pub readonly purses: List<Purse>,
  pub readonly links: List<Link>,  // in priority order
}
  claim every purse in @purses { 0 <= purse.cost <= purse.limit }

pub fn Ledger.new(take purses: List<Purse>, take links: List<Link>) -> Ledger {
  proved require every purse in purses { 0 <= purse.cost <= purse.limit }

  Ledger { purses, links }
}

// Has each company pay as much as it can of what's due from it, first from its own means and then
// from its indemnitors'. Returns what's left unpaid.
pub fn Ledger.pay(edit self, due: [Money]) -> List<Money> {
  proved require due.size == @purses.size and due.all(amount => amount >= 0)
  claim result.size == due.size == @purses.size
  claim every i, unpaid in result { 0 <= unpaid <= due[i] }

  var unpaid = copy due
  for i in 0..due.size {
    amount = min(due[i], @purses[i].spare())
    @purses[i].cost += amount
    unpaid[i] -= amount
  }

  while @take_turn(edit unpaid, :to_pay_a_bill) {}
  unpaid
}

// Has indemnitors repay the companies that they cover. What an indemnitor pays in one turn is its
// own cost in the next, so it may be repaid too.
pub fn Ledger.repay(edit self) {
  loop {
    var costs = @purses.map(purse => purse.cost)
    if not @take_turn(edit costs, :to_be_repaid) { return }
  }
}

// Money to pay a bill goes straight on to the creditor, so it leaves the company no better off.
type Purpose = to_pay_a_bill | to_be_repaid

// Has the highest-priority indemnity that can pay any of what's wanted pay all that it can, in
// chains with those above it. Takes that off `wanted`, and returns whether anything was paid.
fn Ledger.take_turn(edit self, edit wanted: List<Money>, purpose: Purpose) -> Bool {
  // Money that's repaid isn't spent again until the next turn. If it were, a company with one cent
  // to spare would pass a large bill along a cent at a time.
  var spare = @purses.map(purse => purse.spare())
  var open = @links.size, has_paid = false
  loop {
    is_wanting = wanted.map(amount => amount > 0)
    can_pay = spare.map(amount => amount > 0)
    chain = chains.find(@links[..open], is_wanting, can_pay) else return has_paid
    open = 1 + (chain.steps.max() else panic("a chain has a link"))
    amount = min(min(wanted[chain.start], spare[chain.end]), chain.room(@links))
    wanted[chain.start] -= amount
    spare[chain.end] -= amount
    @transfer(chain, amount, purpose)
    has_paid = true
  }
}

// The companies in the middle of the chain pass on just what they receive.
fn Ledger.transfer(edit self, chain: Chain, amount: Money, purpose: Purpose) {
  for step in chain.steps { @links[step].paid += amount }
  @purses[chain.end].cost += amount
  if purpose == :to_be_repaid { @purses[chain.start].cost -= amount }
}

test "a company pays until its means run out" {
  var ledger = Ledger([Purse { limit: 50, cost: 0 }, Purse { limit: 50, cost: 0 }], [])
  expect ledger.pay([30, 10]) == [0, 0]
  expect ledger.pay([30, 10]) == [10, 0]
  expect ledger.purses.map(purse => purse.cost) == [50, 20]
}
