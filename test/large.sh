#!/bin/sh
# Runs the built program, $PROGRAM, on many accounts and on a very long history.
set -eu

# Writes accounts.json, and a history for each of $1 accounts with 336 days in each of $2 years.
# The flows are mostly within $5,000, with a payroll of about $90,000 on the 14th and the 28th.
# The dates after the 28th are left out, so they're quiet days, except in the last month.
make_input() {
  rm -rf flows
  mkdir flows
  awk -v accounts="$1" -v years="$2" 'BEGIN {
    tiers = "[{\"fee_cents\":3500},{\"over_cents\":1000000,\"fee_cents\":15000}]"
    for (a = 0; a < accounts; a++) {
      printf "%s{\"name\":\"a%d\",\"floor_cents\":%d,", a ? "," : "[", a, a * 100001
      printf "\"overdraft\":{\"interest_percent\":18,\"tiers\":%s}}", tiers
      file = "flows/a" a ".csv"
      for (y = 0; y < years; y++) for (m = 1; m <= 12; m++) for (d = 1; d <= 28; d++) {
        flow = (rand() - 0.5) * 1000000 - (d % 14 ? 0 : 9000000)
        printf "%04d-%02d-%02d,%d\n", y, m, d, flow > file
      }
      close(file)
    }
    print "]"
  }' > accounts.json
}

# Checks that there are $1 rows, each with $2 days, and that each keeps to the rules.
check_report() {
  "$PROGRAM" accounts.json flows --rate 4.5 > out
  tr -d ',.' < out | awk -v accounts="$1" -v days="$2" '
    NR > 1 && !($2 == days && $4 >= (NR - 2) * 100001 && $7 <= $8) { print "bad row: " $0; bad = 1 }
    END { exit bad || NR != accounts + 1 }'
}

# Checks that a limit of one overdraft a year is kept in each of $1 rows, that it lowers no floor or
# target of the report before, and that the last line has the totals.
check_limited_report() {
  "$PROGRAM" accounts.json flows --rate 4.5 --max-overdrafts 1 > limited
  tr -d ',.' < out > before
  tr -d ',.$' < limited | awk -v accounts="$1" '
    NR == FNR { floor[$1] = $3; target[$1] = $4; next }
    /^a[0-9]/ {
      if ($9 > 100 || $3 < floor[$1] || $4 < $11 || $11 != target[$1]) { print "bad row: " $0; bad = 1 }
      rows++; held += $4 - $11; cost += $12
    }
    /^Limits/ { adds_up = $3 == held && $7 == cost && held > 0 }
    END { exit bad || rows != accounts || !adds_up }' before -
}

# Checks that with a step and that limit, each of $1 rows keeps to the rules, and has a round
# target or else its mandated floor.
check_rounded_report() {
  "$PROGRAM" accounts.json flows --rate 4.5 --max-overdrafts 1 --step-cents 10000 > rounded
  tr -d ',.' < rounded | awk -v accounts="$1" '
    /^a[0-9]/ {
      floor = rows++ * 100001
      is_round = $4 % 10000 == 0 || $4 == floor
      if (!is_round || $4 < $11 || $11 < floor || $7 > $8 || $9 > 100) { print "bad row: " $0; bad = 1 }
    }
    END { exit bad || rows != accounts }'
}

make_input 200 10
check_report 200 3650
check_limited_report 200
check_rounded_report 200

make_input 1 1000
check_report 1 365240
