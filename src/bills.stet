// Collects a bill from the companies, and passes what one can't pay on to the others.
import ./ledger { Ledger }
import ../money { Amount, Money }

// The lists have an entry for each company.
pub data Bill {
  amount: Amount,
  shares: List<Money>,  // any part of the amount that these leave out is a shortfall
  // How any shortfall is divided. A company with no weight answers only for its own share.
  shortfall_weights: List<Int>,
}

pub data Collection { paid: List<Money>, uncollected: Money }

pub spec fn Bill.is_for(self, company_count: Int) -> Bool {
  @shares.size == @shortfall_weights.size == company_count
    and @shares.all(share => share >= 0)
    and @shares.sum() <= @amount
    and @shortfall_weights.all(weight => weight >= 0)
}

// Nobody has paid more than they're liable for, or less unless they're exhausted.
pub spec fn Bill.is_collected(self, collection: Collection, ledger: Ledger) -> Bool {
  collection.paid.size == @shares.size == @shortfall_weights.size
    and collection.paid.sum() + collection.uncollected == @amount
    and collection.uncollected >= 0
    and (every i, paid in collection.paid { @shortfall_weights[i] > 0 or paid <= @shares[i] })
    and every i, paid in collection.paid {
      if paid < @shares[i] or (collection.uncollected > 0 and @shortfall_weights[i] > 0) {
        ledger.is_exhausted(i, :to_pay_a_bill)
      }
    }
}

pub fn Bill.collect(self, edit ledger: Ledger) -> Collection {
  proved require @is_for(ledger.purses.size)
  claim terminates
  claim never panics
  claim @is_collected(result, ledger)
  claim is_recorded(result.paid, old ledger, ledger)

  unpaid_shares = ledger.pay(@shares)
  var paid = money.minus(@shares, unpaid_shares)
  var weights = without_defaulters(@shortfall_weights, unpaid_shares)

  // Each round either collects the whole shortfall or finds a company that has no more to give.
  while paid.sum() < @amount and weights.any(weight => weight > 0) {
    decreases weights.count(weight => weight > 0) + if paid.sum() < @amount { 1 } else { 0 }
    invariant is_recorded(paid, old ledger, ledger) and paid.sum() <= @amount
    invariant every i in 0..paid.size {
      @shortfall_weights[i] > 0 or (weights[i] <= 0 and paid[i] <= @shares[i])
    }

    invariant every i in 0..paid.size {
      if paid[i] < @shares[i] or weights[i] != @shortfall_weights[i] {
        ledger.is_exhausted(i, :to_pay_a_bill)
      }
    }

    due = money.split(@amount - paid.sum(), weights)
    unpaid = ledger.pay(due)
    prove if unpaid.all(amount => amount == 0) { unpaid.sum() == 0 }
    prove every i, amount in unpaid { amount == 0 or (amount > 0 and weights[i] > 0) }
    paid = money.plus(paid, money.minus(due, unpaid))
    prove paid.sum() == @amount - unpaid.sum()
    prove paid.sum() == @amount or any i in 0..weights.size { unpaid[i] > 0 and weights[i] > 0 }
    weights = without_defaulters(weights, unpaid)
  }

  Collection { uncollected: @amount - paid.sum(), paid }
}

fn without_defaulters(weights: [Int], unpaid: [Money]) -> List<Int> {
  require weights.size == unpaid.size
  claim result.size == weights.size and every i, weight in result {
    weight == if unpaid[i] > 0 { 0 } else { weights[i] }
  }

  claim result.count(weight => weight > 0) <= weights.count(weight => weight > 0)
  claim if any i in 0..weights.size { unpaid[i] > 0 and weights[i] > 0 } {
    result.count(weight => weight > 0) < weights.count(weight => weight > 0)
  }

  var left = copy weights
  for i, amount in unpaid {
    if amount > 0 { left[i] = 0 }
  }

  left
}

// The ledger shows these payments and no others.
pub spec fn is_recorded(paid: [Money], before: Ledger, after: Ledger) -> Bool {
  after.has_terms_of(before)
    and after.stays_exhausted(before, :to_pay_a_bill)
    and (if before.is_sound() { after.is_sound() })
    and after.repays_nobody_since(before)
    and paid.size == after.purses.size
    and every i, amount in paid {
      amount >= 0 and after.paid_out(i) == before.paid_out(i) + amount.units
    }
}
