// Random valid cases. Amounts are often a few cents or dollars, so that caps and means bind.
//
// To try                                              use
// any rule but retentions and cover for one bill      case, or case_below for small amounts
// those two as well                                   case_with_policies
// who gets an indemnitor's last means                 competing_chains
// a retention that's reached along a chain            chains_with_retentions
// the limit on turns                                  chains_with_many_turns
// payments despite a set-off                          circle_through_everyone
// repayments that are held back                       circle_that_holds_back
// several costs that meet a floor in one turn         costs_that_share_a_turn
// rounds of repayments                                case_with_little_to_spare
import random { Rng }
import ../cases { AppliesTo, Case, Company, Fault, Indemnity, Liability, Name, Percentage, Rules }
import ../money { Amount, Money }

fn name_of(position: Int) -> Name { "C{position}" }

// One amount in eight is a few cents whatever the limit, so that tiny and huge ones meet.
fn cents_below(edit rng: Rng, limit: Int) -> Amount {
  is_tiny = rng.below(8) == 0
  Money.units(rng.below(if is_tiny { min(limit, 4) } else { limit }))
}

// Numbers that add up to the whole, of which some may be zero.
fn parts_of(edit rng: Rng, whole: Int, count: Size) -> List<Int> {
  var parts = List.filled(count, 0), left = whole
  while left > 0 {
    part = min(left, 1 + rng.below(whole * 2 / 5))
    parts[rng.below(count)] += part
    left -= part
  }

  parts
}

// They come in steps of 10%, which often tie, or 1%, or 0.0001%.
fn faults(edit rng: Rng, count: Size) -> List<Fault> {
  step = [100_000, 10_000, 1][rng.below(3)]
  var units = parts_of(edit rng, 1_000_000 / step, count).map(steps => steps * step)

  // This breaks a tie, or leaves a company with too little fault for its share to be a cent.
  giver = rng.below(count)
  if units[giver] > 0 and rng.below(4) == 0 {
    units[giver] -= 1
    units[rng.below(count)] += 1
  }

  units.map(each => Fault(Percentage.units(each)))
}

// A threshold is often a company's exact fault, or as close to it as can be.
fn liability(edit rng: Rng, percentages: [Fault]) -> Liability {
  near = percentages[rng.below(percentages.size)].units + rng.below(3) - 1
  match rng.below(6) {
    0 | 1 => :joint_and_several
    2 | 3 => :several
    4 => :joint_from_fault(Percentage.units(near.clamp(0, 1_000_000)))
    else => :joint_from_fault(Percentage(rng.below(101)))
  }
}

fn company(edit rng: Rng, position: Int, fault: Fault, scale: Int) -> Company {
  var sample = Company { name: name_of(position), fault }
  if rng.below(3) > 0 {
    sample.means = cents_below(edit rng, scale / 2) * rng.below(2)
  }

  if rng.below(4) == 0 { sample.settlement = cents_below(edit rng, scale) }
  if rng.below(4) == 0 { sample.shares_defense_costs = rng.below(2) == 0 }
  sample
}

pub fn case(edit rng: Rng) -> Case {
  scale = [10, 1_000, 1_000_000_000_000_000][rng.below(3)]
  case_below(edit rng, scale)
}

// Every amount is under `scale` cents. Any two companies may be linked, so circles are common.
pub fn case_below(edit rng: Rng, scale: Int) -> Case {
  count = 1 + rng.below(6)
  is_claimant_at_fault = rng.below(3) == 0
  percentages = faults(edit rng, if is_claimant_at_fault { count + 1 } else { count })
  var sample = Case {
    damages: cents_below(edit rng, scale),
    claimant_fault: if is_claimant_at_fault { percentages[count] } else { 0 },
    rules: Rules {
      liability: liability(edit rng, percentages),
      settlement_credit: if rng.below(2) == 0 { :dollar_for_dollar } else { :fault_share },
      defense_split: if rng.below(2) == 0 { :by_fault } else { :equally },
    },
    companies: List.filled_by(count, i => company(edit rng, i, percentages[i], scale)),
  }

  if sample.defense_weights().sum() > 0 { sample.defense_costs = cents_below(edit rng, scale / 2) }
  for _ in 0..rng.below(9) {
    sample.indemnities.push(Indemnity {
      indemnitor: name_of(rng.below(count)),
      covers: name_of(rng.below(count)),
      priority: rng.below(5),
      cap: if rng.below(3) == 0 { none } else { cents_below(edit rng, scale / 2) },
    })
  }

  sample
}

// A circle of promises goes through all the companies, which have little money. So bills often have
// to pass along what was set off.
pub fn circle_through_everyone(edit rng: Rng, scale: Int) -> Case {
  var sample = case_below(edit rng, scale)
  count = sample.companies.size
  for i in 0..count {
    if rng.below(2) == 0 {
      sample.companies[i].means = cents_below(edit rng, scale / 10)
    }

    sample.indemnities.push(Indemnity {
      indemnitor: name_of((i + 1) % count),
      covers: name_of(i),
      priority: rng.below(5),
      cap: if rng.below(2) == 0 { none } else { cents_below(edit rng, scale / 2) },
    })
  }

  sample
}

// The company, its indemnitors, their indemnitors and so on.
pub fn backers(name: Name, indemnities: [Indemnity]) -> Set<Name> {
  var reached = Set.of([name])
  var done = 0
  while done < reached.size {
    done = reached.size
    for terms in indemnities {
      if reached.has(terms.covers) { reached.add(terms.indemnitor) }
    }
  }

  reached
}

pub fn is_circular(terms: Indemnity, indemnities: [Indemnity]) -> Bool {
  [AppliesTo.damages, :defense_costs].any(other_bill => {
    passable = indemnities.filter(it => it.applies_to != other_bill)
    terms.applies_to != other_bill and backers(terms.indemnitor, passable).has(terms.covers)
  })
}

// Adds an insurer and its policies, and restricts some of the indemnities. Those may be on a
// circle, so the case may not be valid.
pub fn with_any_policies(edit rng: Rng, take sample: Case, scale: Int) -> Case {
  count = sample.companies.size
  var insurer = Company { name: name_of(count), fault: 0 }
  if rng.below(3) == 0 { insurer.means = cents_below(edit rng, scale) }
  sample.companies.push(insurer)
  for _ in 0..rng.below(4) {
    sample.indemnities.push(Indemnity {
      indemnitor: name_of(count),
      covers: name_of(rng.below(count)),
      priority: rng.below(5) - 1,
      cap: if rng.below(2) == 0 { none } else { cents_below(edit rng, scale / 2) },
    })
  }

  for edit terms in sample.indemnities {
    if rng.below(3) == 0 { terms.applies_to = AppliesTo.all[rng.below(2)] }
    if rng.below(2) == 0 { terms.retention = cents_below(edit rng, scale / 4) }
  }

  sample
}

// Adds policies as `with_any_policies` does, and then makes the case valid. Lifting one indemnity's
// restrictions can put another on a circle.
pub fn with_policies(edit rng: Rng, plain: Case, scale: Int) -> Case {
  var sample = with_any_policies(edit rng, plain, scale)
  while sample.indemnities.find_where(it => is_refused(it, sample.indemnities)) is some(at) {
    sample.indemnities[at].applies_to = :both
    sample.indemnities[at].retention = 0
  }

  sample
}

pub fn is_refused(terms: Indemnity, indemnities: [Indemnity]) -> Bool {
  (terms.applies_to != :both or terms.retention > 0) and is_circular(terms, indemnities)
}

pub fn case_with_policies(edit rng: Rng, scale: Int) -> Case {
  plain = if rng.below(3) == 0 {
    circle_through_everyone(edit rng, scale)
  } else {
    case_below(edit rng, scale)
  }

  with_policies(edit rng, plain, scale)
}

// A circle whose promises mostly outlast the set-off, among companies that often have nothing. Each
// policy has a retention, so payments despite the set-off often reach one, and could come back.
pub fn circle_that_holds_back(edit rng: Rng, scale: Int) -> Case {
  var sample = case_below(edit rng, scale)
  count = sample.companies.size
  sample.indemnities.truncate(rng.below(4))
  sample.companies.push(Company { name: name_of(count), fault: 0 })
  if rng.below(3) == 0 { sample.companies[count].means = cents_below(edit rng, scale) }

  // Any companies beyond the circle are covered by those on it.
  circle_size = max(1, count - rng.below(3))
  for i in 0..count {
    is_poor = rng.below(2) == 0
    sample.companies[i].means = if is_poor { 0 } else { cents_below(edit rng, scale) }
    sample.indemnities.push(Indemnity {
      indemnitor: name_of((i + 1) % circle_size),
      covers: name_of(i),
      priority: rng.below(5),
      cap: if i == 0 or rng.below(4) == 0 { cents_below(edit rng, scale / 2) } else { none },
    })

    if is_poor {
      sample.indemnities.push(Indemnity {
        indemnitor: name_of(count),
        covers: name_of(i),
        priority: rng.below(5),
        retention: sample.companies[i].paid_to_settle() + 0.01 + cents_below(edit rng, scale / 10),
      })
    }
  }

  sample
}

// A multiple of the unit, or a cent or two more.
fn near_multiple(edit rng: Rng, unit: Amount, least: Int, most: Int) -> Amount {
  unit * (least + rng.below(most - least + 1)) + Money.units(rng.below(3))
}

fn promise(edit rng: Rng, indemnitor: Int, covered: Int) -> Indemnity {
  Indemnity { indemnitor: name_of(indemnitor), covers: name_of(covered), priority: rng.below(10) }
}

// If the subsidiary has no money, its parent pays it just the retention, despite the set-off.
fn insured_circle(
  edit rng: Rng,
  sub: Int,
  parent: Int,
  insurer: Int,
  retention: Amount,
) -> List<Indemnity> {
  [
    Indemnity { ..promise(edit rng, insurer, sub), retention },
    Indemnity { ..promise(edit rng, parent, sub), cap: retention },
    promise(edit rng, sub, parent),
  ]
}

// One or two subsidiaries have no money. A parent pays each a few units despite a set-off, which
// meets an insurer's retention. The other companies want settlements of a few units repaid, and
// most can spend just a few cents above what's held back. So costs pass through them in rounds.
pub fn case_with_little_to_spare(edit rng: Rng, unit: Amount) -> Case {
  others = 3 + rng.below(3)
  subs = 1 + rng.below(2)
  insurer = others + subs
  var sample = Case {
    damages: 4 * unit * subs,
    rules: Rules { liability: :several, settlement_credit: :fault_share },
    companies: List.filled_by(insurer + 2, i => Company { name: name_of(i), fault: 0 }),
  }

  for i in 0..others {
    sample.companies[i].settlement = near_multiple(edit rng, unit, 2, 2 + rng.below(3))
    sample.companies[i].means = Money.units(rng.below(3))
  }

  for sub in others..insurer {
    parent = 1 + rng.below(others - 1)
    held = near_multiple(edit rng, unit, 2, 2 + rng.below(2))
    sample.companies[sub] = Company { name: name_of(sub), fault: Fault(100 / subs), means: 0 }
    sample.companies[parent].settlement = none
    sample.companies[parent].means = held + Money.units(rng.below(3))
    sample.indemnities += insured_circle(edit rng, sub, parent, insurer, held)
  }

  for _ in 0..others + rng.below(others) {
    covered = rng.below(others)
    last = if covered + 1 < others and rng.below(4) > 0 { others - 1 } else { insurer + 1 }
    var terms = promise(edit rng, covered + 1 + rng.below(last - covered), covered)
    if rng.below(5) == 0 { terms.cap = near_multiple(edit rng, unit, 0, 2) }
    if last > insurer or rng.below(4) == 0 { terms.retention = near_multiple(edit rng, unit, 2, 4) }

    sample.indemnities.push(terms)
  }

  for i in 0..sample.indemnities.size {
    if is_refused(sample.indemnities[i], sample.indemnities) { sample.indemnities[i].retention = 0 }
  }

  sample
}

// A line of companies leads to a parent, which has paid its subsidiary despite a set-off. So one
// turn carries several costs, first as far as the floor lets it, and then to a guarantor.
pub fn costs_that_share_a_turn(edit rng: Rng) -> Case {
  parent = 2 + rng.below(2)
  (sub, insurer, guarantor) = (parent + 1, parent + 2, parent + 3)
  held = Money.units(1 + rng.below(4))
  var sample = Case {
    damages: held,
    rules: Rules { liability: :several, settlement_credit: :fault_share },
    companies: List.filled_by(guarantor + 1, i => Company { name: name_of(i), fault: 0 }),
    indemnities: insured_circle(edit rng, sub, parent, insurer, held) + [
      Indemnity { ..promise(edit rng, guarantor, parent), retention: Money.units(rng.below(16)) },
    ],
  }

  sample.companies[sub] = Company { name: name_of(sub), fault: 100, means: 0 }
  sample.companies[parent].means = held + Money.units(rng.below(3))
  for i in 0..parent {
    sample.companies[i].settlement = Money.units(rng.below(10))
    sample.companies[i].means = Money.units(rng.below(2))
    sample.indemnities.push(Indemnity { ..promise(edit rng, i + 1, i), priority: rng.below(15) })
  }

  sample
}

// With no circles to cancel them, these cases have longer chains that compete for the same means.
pub fn competing_chains(edit rng: Rng) -> Case {
  count = 2 + rng.below(5)
  percentages = parts_of(edit rng, 100, count)
  Case {
    damages: 1,
    rules: Rules { liability: :several, settlement_credit: :fault_share },
    companies: List.filled_by(count, i => {
      means = Money.units(rng.below(80) * rng.below(3))
      Company { name: name_of(i), fault: Fault(percentages[i]), means }
    }),
    indemnities: List.filled_by(rng.below(8), priority => {
      indemnitor = 1 + rng.below(count - 1)
      Indemnity {
        indemnitor: name_of(indemnitor),
        covers: name_of(rng.below(indemnitor)),
        priority,
        cap: Money.units(rng.below(60)),
      }
    }),
  }
}

// Long chains with no circles, through companies with a few cents each. So retentions are often
// reached by money that's passing through.
pub fn chains_with_retentions(edit rng: Rng) -> Case {
  var sample = case_below(edit rng, 60)
  count = sample.companies.size
  sample.indemnities.clear()
  for i in 1..count {
    sample.companies[i].means = cents_below(edit rng, if i == count - 1 { 60 } else { 10 })
    for _ in 0..1 + rng.below(2) {
      sample.indemnities.push(Indemnity {
        indemnitor: name_of(i),
        covers: name_of(rng.below(i)),
        priority: rng.below(5),
        cap: if rng.below(2) == 0 { none } else { cents_below(edit rng, 40) },
      })
    }
  }

  with_policies(edit rng, sample, 60)
}

// Up to 50 companies in tiers, each covered by some in the next. Their means rise or fall steeply
// from tier to tier, so money that's repaid can be passed on again and again.
pub fn chains_with_many_turns(edit rng: Rng) -> Case {
  count = 30 + rng.below(21)
  width = 1 + rng.below(2)
  is_rising = rng.below(3) > 0
  var sample = Case {
    damages: 100_000_000_000_000,
    rules: Rules { liability: :several, settlement_credit: :fault_share },
    companies: [Company { name: name_of(0), fault: 100 }],
  }

  for i in 1..count {
    least = 2.pow(if is_rising { i } else { count - i })
    means = Money.units(least + rng.below(least))
    sample.companies.push(Company { name: name_of(i), fault: 0, means })
    for covered in max(0, i - width)..i {
      sample.indemnities.push(Indemnity {
        indemnitor: name_of(i),
        covers: name_of(covered),
        priority: if rng.below(20) == 0 { rng.below(count) } else { i },
      })
    }
  }

  // Sometimes a small promise closes the tiers into a circle.
  if rng.below(3) == 0 {
    last = name_of(count - 1)
    sample.indemnities.push(Indemnity { indemnitor: name_of(0), covers: last, priority: 0, cap: 5 })
  }

  sample
}
