// Random valid cases. Amounts are a few cents or dollars, so that caps and means often bind.
import random { Rng }
import ./cases { Case, Company, Fault, Indemnity, Liability, Name, Rules }
import ./money { Amount, Money }

pub fn name_of(position: Int) -> Name { "C{position}" }

pub fn cents_below(edit rng: Rng, limit: Int) -> Amount { Money.units(rng.below(limit)) }

// Whole percentages that total 100, of which some may be zero.
pub fn faults(edit rng: Rng, count: Size) -> List<Int> {
  var percentages = List.filled(count, 0), left = 100
  while left > 0 {
    part = min(left, 1 + rng.below(40))
    percentages[rng.below(count)] += part
    left -= part
  }

  percentages
}

fn company(edit rng: Rng, position: Int, fault: Fault, scale: Int) -> Company {
  var sample = Company { name: name_of(position), fault }
  if rng.below(3) > 0 {
    sample.means = cents_below(edit rng, scale / 2) * rng.below(2)
  }

  if rng.below(4) == 0 { sample.settlement = cents_below(edit rng, scale) }
  if rng.below(4) == 0 { sample.shares_defense_costs = rng.below(2) == 0 }
  sample
}

// Any two companies may be linked, so circles are common.
pub fn case(edit rng: Rng) -> Case {
  scale = [10, 1_000, 1_000_000_000_000_000][rng.below(3)]
  count = 1 + rng.below(6)
  percentages = faults(edit rng, count)
  liabilities: List<Liability> = [:joint_and_several, :several, :joint_from_fault(30)]
  var sample = Case {
    damages: cents_below(edit rng, scale),
    rules: Rules {
      liability: liabilities[rng.below(3)],
      settlement_credit: if rng.below(2) == 0 { :dollar_for_dollar } else { :fault_share },
      defense_split: if rng.below(2) == 0 { :by_fault } else { :equally },
    },
    companies: List.filled_by(count, i => company(edit rng, i, Fault(percentages[i]), scale)),
  }

  if sample.defense_weights().sum() > 0 { sample.defense_costs = cents_below(edit rng, scale / 2) }
  for _ in 0..rng.below(9) {
    sample.indemnities.push(Indemnity {
      indemnitor: name_of(rng.below(count)),
      covers: name_of(rng.below(count)),
      priority: rng.below(5),
      cap: if rng.below(3) == 0 { none } else { cents_below(edit rng, scale / 2) },
    })
  }

  sample
}
