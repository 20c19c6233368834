#!/bin/sh
# Parent repays 100 shops under 1,000 indemnities, with little to spare above what's held back. If
# it took a turn for each little amount, this would never finish.
set -eu
. test/support/command.sh

# Prints the case. $1 is Parent's means.
parent_and_shops() {
  echo '{"damages": 20000000,'
  echo '"rules": {"liability": "joint_and_several", "settlement_credit": "dollar_for_dollar"},'
  echo '"companies": [{"name": "Sub", "fault": 50, "means": 0},'
  for i in $(seq 100); do echo "{\"name\": \"Shop$i\", \"fault\": 0.5},"; done
  echo "{\"name\": \"Parent\", \"fault\": 0, \"means\": $1},"
  echo '{"name": "Insurer", "fault": 0}], "indemnities": ['
  for i in $(seq 0 999); do
    echo "{\"indemnitor\": \"Parent\", \"covers\": \"Shop$((i / 10 + 1))\","
    echo "\"priority\": $((i + 4)), \"cap\": 10000},"
  done
  echo '{"indemnitor": "Insurer", "covers": "Sub", "priority": 1, "retention": 100000},'
  echo '{"indemnitor": "Parent", "covers": "Sub", "priority": 2, "cap": 100000},'
  echo '{"indemnitor": "Sub", "covers": "Parent", "priority": 3}]}'
}

for means in 100010 100000.01 110000; do
  parent_and_shops $means | timeout 30 "$PROGRAM" - > shops.txt
  grep -q '^  Parent .*%.* 100,000.00$' shops.txt
  grep -q '^  Insurer .*%.* 19,900,000.00$' shops.txt
  [ "$(grep -c '^  S.*%.* 0.00$' shops.txt)" = 101 ]
  [ "$(grep -c approximate shops.txt)" = 0 ]
done
