// Exact amounts of money, and ways to divide them without losing a cent.
pub module

pub type Money = Decimal(2)

// A round number that leaves room to add amounts together in a 64-bit count of cents.
pub const max_amount: Money = 1_000_000_000_000_000

pub type Amount = Money where 0 <= it <= max_amount

// Stands for no limit at all. It's more than any case can ask anyone to pay.
internal const unlimited: Money = 5 * max_amount

pub fn figure(amount: Money) -> Text { amount.text().with_commas() }

internal fn plus(amounts: [Money], others: [Money]) -> List<Money> {
  require amounts.size == others.size
  claim result.size == amounts.size and result.sum() == amounts.sum() + others.sum()
  claim every i, amount in result { amount == amounts[i] + others[i] }

  List.filled_by(amounts.size, i => amounts[i] + others[i])
}

internal fn minus(amounts: [Money], others: [Money]) -> List<Money> {
  require amounts.size == others.size
  claim result.size == amounts.size and result.sum() == amounts.sum() - others.sum()
  claim every i, amount in result { amount == amounts[i] - others[i] }

  List.filled_by(amounts.size, i => amounts[i] - others[i])
}

// The part is less than a cent from `weight / whole` of the amount.
internal spec fn is_in_proportion(part: Money, amount: Money, weight: Int, whole: Int) -> Bool {
  opaque
  if amount == 0 { part == 0 } else { -whole < part.units * whole - amount.units * weight < whole }
}

// Divides an amount in proportion to the weights. Odd cents go to the parts that rounding cut the
// most, and then to the earliest.
internal fn split(amount: Amount, weights: [Int]) -> List<Money> {
  proved require weights.all(weight => weight >= 0) and (amount == 0 or weights.sum() > 0)
  claim never panics
  claim result.size == weights.size and result.sum() == amount
  claim every i, part in result { 0 <= part and (weights[i] > 0 or part == 0) }
  claim every i, part in result { is_in_proportion(part, amount, weights[i], weights.sum()) }

  if amount == 0 { return List.filled(weights.size, Money(0)) }
  amount.split_by_weights(weights) else panic("an amount is split only if someone has a weight")
}

// Shrinks the amounts in proportion, if that's needed to keep their total within the limit.
internal fn scale_down(amounts: [Money], limit: Amount) -> List<Money> {
  proved require amounts.all(amount => amount >= 0) and amounts.sum() <= max_amount
  claim never panics
  claim result.size == amounts.size and result.sum() == min(amounts.sum(), limit)
  claim every i, part in result { 0 <= part <= amounts[i] }
  claim every i, part in result {
    is_in_proportion(part, result.sum(), amounts[i].units, amounts.sum().units)
  }

  split(min(amounts.sum(), limit), amounts.map(amount => amount.units))
}

expect split(1, [1, 1, 1]) == [0.34, 0.33, 0.33]
expect split(0.05, [0, 1, 3]) == [0, 0.01, 0.04]
expect split(0, [0, 0]) == [0, 0]
expect split(max_amount, [999_999, 1]) == [999_999_000_000_000, 1_000_000_000]
expect scale_down([30, 10], 100) == [30, 10]
expect scale_down([30, 10], 20) == [15, 5]
