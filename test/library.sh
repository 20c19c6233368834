#!/bin/sh
# Adds the library to another project, as a user would, and divides a case there.
set -eu

library=$PWD
work=$(mktemp -d)
trap 'rm -rf "$work"' EXIT

cd "$work"
stet new user tool empty
cd user
stet add "$library" law/joint_bill

cat > src/main.stet <<'END'
import law/joint_bill
import law/joint_bill/cases { Case, Company, Rules }

fn main() {
  case = Case {
    damages: 100,
    rules: Rules { liability: :several, settlement_credit: :fault_share },
    companies: [Company { name: "A", fault: 60, means: 20 }, Company { name: "B", fault: 40 }],
  }

  Console.print("{joint_bill.divide(case).uncollected_damages}")
}
END

[ "$(stet run src/main.stet)" = 40.00 ]
