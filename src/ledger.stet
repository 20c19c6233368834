// Tracks what each company has paid. Companies are known by their position in the case.
import ./money { Money }

pub data Purse {
  limit: Money,  // the most that the company can be out of pocket
  cost: Money,   // what it's out of pocket so far
}

fn Purse.spare(self) -> Money { @limit - @cost }

pub type Ledger { pub readonly purses: List<Purse> }
  claim every purse in @purses { 0 <= purse.cost <= purse.limit }

pub fn Ledger.new(take purses: List<Purse>) -> Ledger {
  proved require every purse in purses { 0 <= purse.cost <= purse.limit }

  Ledger { purses }
}

// Has each company pay as much as it can of what's due from it, and returns what's left unpaid.
pub fn Ledger.pay(edit self, due: [Money]) -> List<Money> {
  proved require due.size == @purses.size and due.all(amount => amount >= 0)
  claim result.size == due.size == @purses.size
  claim every i, unpaid in result { 0 <= unpaid <= due[i] }

  var unpaid = copy due
  for i in 0..due.size {
    amount = min(due[i], @purses[i].spare())
    @purses[i].cost += amount
    unpaid[i] -= amount
  }

  unpaid
}

test "a company pays until its means run out" {
  var ledger = Ledger([Purse { limit: 50, cost: 0 }, Purse { limit: 50, cost: 0 }])
  expect ledger.pay([30, 10]) == [0, 0]
  expect ledger.pay([30, 10]) == [10, 0]
  expect ledger.purses.map(purse => purse.cost) == [50, 20]
}
