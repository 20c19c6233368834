// A case as a lawyer enters it, and the reasons for which one is refused.
import json { Json }
import unicode
import ./money { Amount, Money }

pub type Percentage = Decimal(4)
pub type Fault = Percentage where 0 <= it <= 100

pub type Name = Text where is_name(it), "can't be blank or have control characters"

fn is_name(text: Str) -> Bool {
  not unicode.trim(text).is_empty() and not text.chars.any(char => char.is_unsafe_to_print())
}

pub data Company {
  name: Name,
  fault: Fault,
  means: Amount? = none,       // the most that it can still pay, or none if it can pay anything
  settlement: Amount? = none,  // what it has already paid the claimant for a release
}

pub fn Company.has_settled(self) -> Bool { @settlement is not none }

pub fn Company.paid_to_settle(self) -> Money { @settlement else 0 }

// Says who has to make up what others don't pay.
pub type Liability =
  | joint_and_several        // everyone
  | several                  // nobody
  | joint_from_fault(Fault)  // those with at least this much of the fault

// Says how much a settlement takes off the damages.
pub type SettlementCredit =
  | dollar_for_dollar  // what the settler paid
  | fault_share        // the settler's share, whatever it paid

pub data Rules { liability: Liability, settlement_credit: SettlementCredit }

pub data Case { damages: Amount, rules: Rules, companies: List<Company> }

Case is Json

pub type Refusal = repeated_name(Text) | faults_total(Percentage) | too_large

pub Refusal is Shown {
  fn text(self) -> Text {
    match self {
      :repeated_name(name) => "two companies are named \"{name}\""
      :faults_total(total) => "the fault percentages total {percent_text(total)}, not 100%"
      :too_large => "the damages and settlements total more than {money.figure(money.max_amount)}"
    }
  }
}

pub fn percent_text(percentage: Percentage) -> Text {
  "{percentage.text().without_trailing_zeros()}%"
}

// An unknown field is refused, since a misspelled one would silently change who pays.
pub fn from_json(source: [u8]) -> Case { json.decode_strict<Case>(source) }

// Fails with a Refusal if the parts of the case don't fit together.
pub fn Case.validate(self) {
  var names = Set<Text>()
  for company in @companies {
    if not names.add(unicode.name_key(company.name)) { fail Refusal.repeated_name(company.name) }
  }

  total_fault = @companies.sum(company => Percentage(company.fault))
  if total_fault != 100 { fail Refusal.faults_total(total_fault) }

  var at_stake = Money(@damages)
  for company in @companies {
    at_stake += company.paid_to_settle()
    if at_stake > money.max_amount { fail Refusal.too_large }
  }
}
