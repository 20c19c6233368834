// Tracks what each company and each indemnity has paid. Companies are known by their position in
// the case.
import ./chains { Link }
import ./money { Money }

pub data Purse {
  limit: Money,  // the most that the company can be out of pocket
  cost: Money,   // what it's out of pocket so far
}

fn Purse.spare(self) -> Money { @limit - @cost }

pub type Ledger {
  pub readonly purses: List<Purse>,
  pub readonly links: List<Link>,  // in priority order
}
  claim every purse in @purses { 0 <= purse.cost <= purse.limit }

pub fn Ledger.new(take purses: List<Purse>, take links: List<Link>) -> Ledger {
  proved require every purse in purses { 0 <= purse.cost <= purse.limit }

  Ledger { purses, links }
}

// Has each company pay as much as it can of what's due from it, first from its own means and then
// from its indemnitors'. Returns what's left unpaid.
pub fn Ledger.pay(edit self, due: [Money]) -> List<Money> {
  proved require due.size == @purses.size and due.all(amount => amount >= 0)
  claim result.size == due.size == @purses.size
  claim every i, unpaid in result { 0 <= unpaid <= due[i] }

  var unpaid = copy due
  for i in 0..due.size {
    amount = min(due[i], @purses[i].spare())
    @purses[i].cost += amount
    unpaid[i] -= amount
  }

  @call_on_indemnitors(@links.size, unpaid, :to_pay_a_bill)
}

// Has indemnitors repay the companies that they cover. Each indemnity does all that it can, with
// the help of those above it, before the next one is used.
pub fn Ledger.repay(edit self) {
  for open in 1..=@links.size {
    _ = @call_on_indemnitors(open, @purses.map(purse => purse.cost), :to_be_repaid)
  }
}

// Money to pay a bill goes straight on to the creditor, so it leaves the company no better off.
type Purpose = to_pay_a_bill | to_be_repaid

// Gets what each company wants from its indemnitors, through the first `open` links, and returns
// what it couldn't get. An indemnitor that has nothing to spare calls on its own indemnitors.
fn Ledger.call_on_indemnitors(
  edit self,
  open: Size,
  wanted: [Money],
  purpose: Purpose,
) -> List<Money> {
  var left = copy wanted
  loop {
    is_wanting = left.map(amount => amount > 0)
    can_pay = @purses.map(purse => purse.spare() > 0)
    var chain = chains.find(@links[..open], is_wanting, can_pay) else return left

    // An indemnitor that would be repaid in turn is passed over, so that the cost moves in one
    // step. While a bill is open, its own indemnitors' means are kept for that.
    if purpose == :to_be_repaid { chain = chain.extended(@links[..open], can_pay) }

    amount = min(min(left[chain.start], @purses[chain.end].spare()), chain.room(@links))
    for step in chain.steps { @links[step].paid += amount }
    @purses[chain.end].cost += amount
    if purpose == :to_be_repaid { @purses[chain.start].cost -= amount }
    left[chain.start] -= amount
  }
}

test "a company pays until its means run out" {
  var ledger = Ledger([Purse { limit: 50, cost: 0 }, Purse { limit: 50, cost: 0 }], [])
  expect ledger.pay([30, 10]) == [0, 0]
  expect ledger.pay([30, 10]) == [10, 0]
  expect ledger.purses.map(purse => purse.cost) == [50, 20]
}
