#!/bin/sh
# Runs the largest amounts through 200 companies, with a cent each, that indemnify each other in a
# line. If money moved along it a cent at a time, this would never finish.
set -eu

support=$PWD/test/support
. test/support/command.sh

# Prints the case. $1 is put after its last indemnity.
line_of_companies() {
  echo '{"damages": 900000000000000, "defense_costs": 100000000000000,'
  echo '"rules": {"liability": "joint_and_several", "settlement_credit": "fault_share"},'
  echo '"companies": ['
  for i in $(seq 199); do echo "{\"name\": \"C$i\", \"fault\": 0.5, \"means\": 0.01},"; done
  echo '{"name": "C200", "fault": 0.5}], "indemnities": ['
  for i in $(seq 198); do
    echo "{\"indemnitor\": \"C$((i + 1))\", \"covers\": \"C$i\", \"priority\": -$i},"
  done
  echo "{\"indemnitor\": \"C200\", \"covers\": \"C199\", \"priority\": -199}$1]}"
}

line_of_companies '' | timeout 60 "$PROGRAM" - > line.txt
grep -q '^  C200 .*%.* 1,000,000,000,000,000.00$' line.txt
[ "$(grep -c '^  C.*%.* 0.00$' line.txt)" = 199 ]

# Closing the line into a circle cancels it, so the others aren't repaid their cent. The rest of
# their shares goes all the way along what was set off.
line_of_companies ', {"indemnitor": "C1", "covers": "C200", "priority": 0}' |
  timeout 60 "$PROGRAM" - > circle.txt
grep -q 'cancel out entirely' circle.txt
grep -q '^  C200 .*%.* 999,999,999,999,998.01$' circle.txt
[ "$(grep -c ' still pays ' circle.txt)" = 199 ]
grep -q '^  C200 still pays C199 994,999,999,999,998.01 of what was set off' circle.txt

# With a retention of one cent on every promise, each company bears its cent and passes on the rest.
line_of_companies '' | sed 's/"priority"/"retention": 0.01, &/' |
  timeout 60 "$PROGRAM" - > retained.txt
grep -q '^  C200 .*%.* 999,999,999,999,998.01$' retained.txt
[ "$(grep -c '^  C.*%.* 0.01$' retained.txt)" = 199 ]

# Nobody can reach the largest retention, so C200 makes up the shortfall itself.
line_of_companies '' | sed 's/"priority"/"retention": 1000000000000000, &/' |
  timeout 60 "$PROGRAM" - > unmet.txt
grep -q '^  C200 .*%.* 999,999,999,999,998.01$' unmet.txt
[ "$(grep -c ': 999,999,999,999,999.99 of the retention' unmet.txt)" = 199 ]

# C1's promise in return outlasts the set-off. The first half of the damages is paid despite that,
# and reaches the retention of C199's insurer. C200 is repaid its own share, but none of that half.
# The others' own cents are held back too.
line_of_companies ', {"indemnitor": "C1", "covers": "C200", "priority": 0},
  {"indemnitor": "Insurer", "covers": "C199", "priority": 0, "retention": 450000000000000.01}' |
  sed -e 's/"priority": -199/"cap": 450000000000000, &/' \
    -e 's/"companies": \[/&{"name": "Insurer", "fault": 0},/' |
  timeout 60 "$PROGRAM" - > held.txt
grep -q '^  C200 .*%.* 450,000,000,000,000.00$' held.txt
grep -q '^  Insurer .*%.* 549,999,999,999,998.01$' held.txt
[ "$(grep -c '^  C.*%.* 0.01$' held.txt)" = 199 ]

# The claimant takes over C200's fault, and C200 still pays for everyone else.
line_of_companies '' |
  sed -e 's/"C200", "fault": 0.5/"C200", "fault": 0/' -e 's/"rules"/"claimant_fault": 0.5, &/' |
  timeout 60 "$PROGRAM" - > claimant.txt
grep -q "^The claimant's own fault of 0.5% takes 4,500,000,000,000.00 off" claimant.txt
grep -q '^  C200 .*%.* 995,500,000,000,000.00$' claimant.txt

# Each round passes on a cent more than the last, so there are too many, and none can be skipped.
sed -e 's/1500/&00000000000/' -e 's/300/&00000000000/' "$support/growing-rounds.json" |
  timeout 60 "$PROGRAM" - > growing.txt
tail -n 1 growing.txt | grep -q 'so who bears what is approximate.$'
grep -q '^  Shop .*%.* 0.00$' growing.txt
grep -q '^  Paid to the claimant  *150,000,000,000,000.00$' growing.txt
