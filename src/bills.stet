// Collects a bill from the companies, and passes what one can't pay on to the others.
import ./ledger { Ledger }
import ./money { Amount, Money }

// The lists have an entry for each company.
pub data Bill {
  amount: Amount,
  shares: List<Money>,  // any part of the amount that these leave out is a shortfall
  // How any shortfall is divided. A company with no weight answers only for its own share.
  shortfall_weights: List<Int>,
}

pub data Collection { paid: List<Money>, uncollected: Money }

pub fn Bill.collect(self, edit ledger: Ledger) -> Collection {
  var paid = List.filled(@shares.size, Money(0))
  var due = @shares, weights = @shortfall_weights, shortfall = Money(@amount)

  // After the first round, a round either collects the whole shortfall or exhausts a company.
  loop {
    unpaid = ledger.pay(due)
    for i in 0..due.size {
      paid[i] += due[i] - unpaid[i]
      shortfall -= due[i] - unpaid[i]
      if unpaid[i] > 0 { weights[i] = 0 }
    }

    if shortfall == 0 or weights.all(weight => weight == 0) {
      return Collection { paid, uncollected: shortfall }
    }

    due = money.split(shortfall, weights)
  }
}
