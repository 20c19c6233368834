// A case as a lawyer enters it, and the reasons for which one is refused.
import json { Json }
import unicode
import ./money { Amount, Money }

pub type Percentage = Decimal(4)
pub type Fault = Percentage where 0 <= it <= 100

pub type Name = Text where is_name(it), "can't be blank or have control characters"

fn is_name(text: Str) -> Bool {
  not unicode.trim(text).is_empty() and not text.chars.any(char => char.is_unsafe_to_print())
}

pub data Company {
  name: Name,
  fault: Fault,
  means: Amount? = none,  // the most that it can still pay, or none if it can pay anything
  settlement: Amount? = none,  // what it has already paid the claimant for a release
  shares_defense_costs: Bool? = none,  // by default, it does if it's at fault and hasn't settled
}

pub fn Company.has_settled(self) -> Bool { @settlement is not none }

pub fn Company.paid_to_settle(self) -> Money { @settlement else 0 }

// Says who has to make up what others don't pay.
pub type Liability =
  | joint_and_several        // everyone
  | several                  // nobody
  | joint_from_fault(Fault)  // those with at least this much of the fault

// Says how much a settlement takes off the damages.
pub type SettlementCredit =
  | dollar_for_dollar  // what the settler paid
  | fault_share        // the settler's share, whatever it paid

pub type DefenseSplit = by_fault | equally

pub data Rules {
  liability: Liability,
  settlement_credit: SettlementCredit,
  defense_split: DefenseSplit = :by_fault,
}

// A contractual promise by one company to cover another's bill.
pub data Indemnity {
  indemnitor: Name,
  covers: Name,
  priority: Int,  // a lower number goes first, and ties go in the order that they're listed
  cap: Amount? = none,
}

pub data Case {
  damages: Amount,
  defense_costs: Amount = 0,
  rules: Rules,
  companies: List<Company>,
  indemnities: List<Indemnity> = [],
}

Case is Json
Indemnity is Json

// Fails with a Refusal if no company has this name.
pub fn Case.position_of(self, name: Str) -> Size {
  @companies.find_where(company => company.name == name) else fail Refusal.unknown_company(name)
}

// The proportions in which the companies share the defense costs.
pub fn Case.defense_weights(self) -> List<Int> {
  @companies.map(company => {
    is_sharing = company.shares_defense_costs else (company.fault > 0 and not company.has_settled())
    if not is_sharing { return 0 }
    match @rules.defense_split {
      :by_fault => company.fault.units
      :equally => 1
    }
  })
}

pub type Refusal =
  | repeated_name(Text)
  | faults_total(Percentage)
  | unknown_company(Text)
  | too_large
  | nobody_shares_defense_costs

pub Refusal is Shown {
  fn text(self) -> Text {
    match self {
      :repeated_name(name) => "two companies are named \"{name}\""
      :faults_total(total) => "the fault percentages total {percent_text(total)}, not 100%"
      :unknown_company(name) => "an indemnity names \"{name}\", which isn't one of the companies"
      :too_large => {
        "the damages, defense costs and settlements total more than {money.figure(money.max_amount)}"
      }
      :nobody_shares_defense_costs => {
        "nobody shares the defense costs: set shares_defense_costs on a company that's at fault"
      }
    }
  }
}

pub fn percent_text(percentage: Percentage) -> Text {
  "{percentage.text().without_trailing_zeros()}%"
}

// An unknown field is refused, since a misspelled one would silently change who pays.
pub fn from_json(source: [u8]) -> Case { json.decode_strict<Case>(source) }

// Fails with a Refusal if the companies and the amounts don't fit together.
pub fn Case.validate(self) {
  var names = Set<Text>()
  for company in @companies {
    if not names.add(unicode.name_key(company.name)) { fail Refusal.repeated_name(company.name) }
  }

  total_fault = @companies.sum(company => Percentage(company.fault))
  if total_fault != 100 { fail Refusal.faults_total(total_fault) }

  if @defense_costs > 0 and @defense_weights().all(weight => weight == 0) {
    fail Refusal.nobody_shares_defense_costs
  }

  var at_stake = @damages + @defense_costs
  for company in @companies {
    at_stake += company.paid_to_settle()
    if at_stake > money.max_amount { fail Refusal.too_large }
  }
}
