// Applies a case's sharing rules, to say what each company is asked for.
import ./bills { Bill }
import ./cases { Case, Company, Liability }
import ./money

// Whether a company has to make up what others don't pay.
fn is_jointly_liable(company: Company, liability: Liability) -> Bool {
  match liability {
    :joint_and_several => true
    :several => false
    :joint_from_fault(threshold) => company.fault >= threshold
  }
}

pub fn judgment(case: Case) -> Bill {
  Bill {
    amount: case.damages,
    shares: money.split(case.damages, case.companies.map(company => company.fault.units)),
    shortfall_weights: case.companies.map(company => {
      if is_jointly_liable(company, case.rules.liability) { company.fault.units } else { 0 }
    }),
  }
}
