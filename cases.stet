// A case as a lawyer enters it, and the reasons for which one is refused.
pub module

import json { Json }
import unicode
import ./src/guarantees { is_circular }
import ./money { Amount, Money }

pub type Percentage = Decimal(4)
pub type Fault = Percentage where 0 <= it <= 100

pub const all_fault: Percentage = 100

pub type Name = Text where is_name(it), "can't be blank or have control characters"

fn is_name(text: Str) -> Bool {
  not unicode.trim(text).is_empty() and not text.chars.any(char => char.is_unsafe_to_print())
}

pub data Company {
  name: Name,
  fault: Fault,
  means: Amount? = none,  // the most that it can still pay, or none if it can pay anything
  settlement: Amount? = none,  // what it has already paid the claimant for a release
  shares_defense_costs: Bool? = none,  // by default, it does if it's at fault and hasn't settled
}

pub fn Company.has_settled(self) -> Bool { @settlement is not none }

pub fn Company.paid_to_settle(self) -> Money { @settlement else 0 }

// Says who has to make up what others don't pay.
pub type Liability =
  | joint_and_several        // everyone
  | several                  // nobody
  | joint_from_fault(Fault)  // those with at least this much of the fault

// Says how much a settlement takes off the damages.
pub type SettlementCredit =
  | dollar_for_dollar  // what the settler paid
  | fault_share        // the settler's share, whatever it paid

pub type DefenseSplit = by_fault | equally

pub data Rules {
  liability: Liability,
  settlement_credit: SettlementCredit,
  defense_split: DefenseSplit = :by_fault,
}

// A settlement counts as damages.
pub type BillKind = damages | defense_costs

pub type AppliesTo = damages | defense_costs | both

pub table includes(applies_to: AppliesTo, bill: BillKind) -> Bool {
  :both          | _              => true
  :damages       | :damages       => true
  :defense_costs | :defense_costs => true
  _              | _              => false
}

// A contractual promise by one company to cover another's bill.
pub data Indemnity {
  indemnitor: Name,
  covers: Name,
  priority: Int,  // a lower number goes first, and ties go in the order that they're listed
  cap: Amount? = none,
  applies_to: AppliesTo = :both,
  retention: Amount = 0,  // it only covers the company's outlay above this
}

// Such a promise covers other costs than one in return would, so it can't be set off on a circle.
pub fn Indemnity.is_restricted(self) -> Bool { @applies_to != :both or @retention > 0 }

pub data Case {
  damages: Amount,
  defense_costs: Amount = 0,
  claimant_fault: Fault = 0,
  rules: Rules,
  companies: List<Company>,
  indemnities: List<Indemnity> = [],
}

Case is Json
Indemnity is Json

pub spec fn Case.has_company(self, name: Str) -> Bool {
  any company in @companies { company.name == name }
}

// Fails with a Refusal if no company has this name.
pub fn Case.position_of(self, name: Str) -> Size fails Refusal {
  claim succeeds == @has_company(name)
  claim if succeeds { result < @companies.size and @companies[result].name == name }

  @companies.find_where(company => company.name == name) else fail Refusal.unknown_company(name)
}

pub spec fn Company.defense_weight(self, split: DefenseSplit) -> Int {
  if @shares_defense_costs == false { return 0 }
  if @shares_defense_costs is none and (@fault == 0 or @settlement is not none) { return 0 }
  if split == :equally { 1 } else { @fault.units }
}

// The proportions in which the companies share the defense costs.
pub fn Case.defense_weights(self) -> List<Int> {
  claim result == @companies.map(company => company.defense_weight(@rules.defense_split))

  @companies.map(company => {
    is_sharing = company.shares_defense_costs else (company.fault > 0 and not company.has_settled())
    if not is_sharing { return 0 }
    match @rules.defense_split {
      :by_fault => company.fault.units
      :equally => 1
    }
  })
}

pub type Refusal =
  | repeated_name(Text)
  | faults_total(Percentage)
  | unknown_company(Text)
  | too_large
  | nobody_shares_defense_costs
  | restricted_on_circle(indemnitor: Text, covers: Text)

pub Refusal is Shown {
  fn text(self) -> Text {
    match self {
      :repeated_name(name) => "two companies are named \"{name}\""
      :faults_total(total) => "the fault percentages total {percent_text(total)}, not 100%"
      :unknown_company(name) => "an indemnity names \"{name}\", which isn't one of the companies"
      :too_large => {
        "the damages, defense costs and settlements total more than {money.figure(money.max_amount)}"
      }
      :nobody_shares_defense_costs => {
        "nobody shares the defense costs: set shares_defense_costs on a company that's at fault"
      }
      :restricted_on_circle(indemnitor, covers) => {
        "{indemnitor}'s indemnity to {covers} is on a circle, "
          + "so it can't have a retention or apply to one bill only"
      }
    }
  }
}

pub fn percent_text(percentage: Percentage) -> Text {
  "{percentage.text().without_trailing_zeros()}%"
}

// An unknown field is refused, since a misspelled one would silently change who pays.
pub fn from_json(source: [u8]) -> Case fails json.Error { json.decode_strict<Case>(source) }

pub spec fn Case.is_valid(self) -> Bool {
  @has_distinct_name_keys() and @has_consistent_amounts() and @has_valid_indemnities()
}

pub spec fn Case.has_valid_indemnities(self) -> Bool {
  every terms in @indemnities {
    @has_company(terms.indemnitor)
      and @has_company(terms.covers)
      and if is_circular(terms, @indemnities) { terms.applies_to == :both and terms.retention == 0 }
  }
}

pub spec fn Case.has_distinct_name_keys(self) -> Bool {
  every j in 0..@companies.size, i in 0..j {
    unicode.name_key(@companies[i].name) != unicode.name_key(@companies[j].name)
  }
}

pub spec fn Case.has_distinct_names(self) -> Bool {
  every j in 0..@companies.size, i in 0..j { @companies[i].name != @companies[j].name }
}

pub spec fn Case.settlements_total(self) -> Money {
  @companies.sum(company => company.settlement else Money(0))
}

pub spec fn Case.has_consistent_amounts(self) -> Bool {
  @companies.sum(company => company.fault.units) + @claimant_fault.units == all_fault.units
    and @damages + @defense_costs + @settlements_total() <= money.max_amount
    and if @defense_costs > 0 {
      any company in @companies { company.defense_weight(@rules.defense_split) > 0 }
    }
}

// Fails with a Refusal if the companies and the amounts don't fit together.
pub fn Case.validate(self) fails Refusal {
  claim succeeds == (@has_distinct_name_keys() and @has_consistent_amounts())
  claim if succeeds { @has_distinct_names() }

  var names = Set<Text>()
  for at, company in @companies {
    invariant every i in 0..at { names.has(unicode.name_key(@companies[i].name)) }
    invariant every key in names {
      any i in 0..at { key == unicode.name_key(@companies[i].name) }
    }

    invariant every j in 0..at, i in 0..j {
      unicode.name_key(@companies[i].name) != unicode.name_key(@companies[j].name)
    }

    if not names.add(unicode.name_key(company.name)) { fail Refusal.repeated_name(company.name) }
  }

  total_fault = @companies.sum(company => Percentage(company.fault)) + @claimant_fault
  if total_fault != 100 { fail Refusal.faults_total(total_fault) }

  if @defense_costs > 0 and @defense_weights().all(weight => weight == 0) {
    fail Refusal.nobody_shares_defense_costs
  }

  var at_stake = @damages + @defense_costs
  for at, company in @companies {
    invariant at_stake
      == @damages + @defense_costs + @companies[..at].sum(each => each.settlement else Money(0))
    invariant at == 0 or at_stake <= money.max_amount

    at_stake += company.paid_to_settle()
    if at_stake > money.max_amount { fail Refusal.too_large }
  }
}
