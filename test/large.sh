#!/bin/sh
# Runs the built program, $PROGRAM, on many accounts and on a very long history.
set -eu

# Account number N has a mandated floor of N times this many cents. The odd cent keeps all but the
# first floor from being a multiple of the step that's tried below.
floor_spacing=100001

# Writes accounts.json, and a history for each of $1 accounts with 336 days in each of $2 years.
# The flows are mostly within $5,000, with a payroll of about $90,000 on the 14th and the 28th.
# The dates after the 28th are left out, so they're quiet days, except in the last month.
make_input() {
  rm -rf flows
  mkdir flows
  awk -v accounts="$1" -v years="$2" -v floor_spacing="$floor_spacing" 'BEGIN {
    tiers = "[{\"fee_cents\":3500},{\"over_cents\":1000000,\"fee_cents\":15000}]"
    for (a = 0; a < accounts; a++) {
      printf "%s{\"name\":\"a%d\",\"floor_cents\":%d,", a ? "," : "[", a, a * floor_spacing
      printf "\"overdraft\":{\"interest_percent\":18,\"tiers\":%s}}", tiers
      file = "flows/a" a ".csv"
      for (y = 0; y < years; y++) for (m = 1; m <= 12; m++) for (d = 1; d <= 28; d++) {
        flow = (rand() - 0.5) * 1000000 - (d % 14 ? 0 : 9000000)
        printf "%04d-%02d-%02d,%d\n", y, m, d, flow > file
      }
      close(file)
    }
    print "]"
  }' > accounts.json
}

# Checks that the report has $1 rows of $2 days, and that each keeps to the rules. $3 is a limit in
# whole overdrafts a year and $4 is a step, if they're given. A run with no limit leaves its figures
# in the file plain, and a run with only a limit is compared with those.
check_report() {
  limit=${3:-} step=${4:-}
  "$PROGRAM" accounts.json flows --rate 4.5 \
    ${limit:+--max-overdrafts "$limit"} ${step:+--step-cents "$step"} > out

  # Each figure becomes a whole number of its last digit, such as cents.
  tr -d ',.$' < out > figures
  [ -n "$limit" ] || cp figures plain

  awk -v accounts="$1" -v expected_days="$2" -v limit="$limit" -v step="$step" \
    -v floor_spacing="$floor_spacing" '
    function expect(holds, rule) { if (!holds) { print "expected " rule ": " $0; bad = 1 } }

    FNR == 1 || (limit != "" && NF == 0) { next }

    limit != "" && /^Limits hold/ {
      said_held = $3; said_cost = $7
      expect(said_held == total_held && said_cost == total_cost, "the sums of the rows")
      has_totals = 1
      next
    }

    {
      name = $1; days = $2; floor = $3; target = $4; cost = $7; floor_cost = $8; overdrafts = $9
      unlimited = $11; limit_cost = $12
    }

    FILENAME == "plain" { plain_floor[name] = floor; plain_target[name] = target; next }

    {
      mandated = rows++ * floor_spacing
      expect(days == expected_days, expected_days " days")
      expect(target >= mandated, "a target that keeps to the mandated floor")
      expect(cost <= floor_cost, "a target that costs no more than the floor")
    }

    limit != "" {
      expect(overdrafts <= 100 * limit, "the limit to be met")
      expect(target >= unlimited && unlimited >= mandated, "the limit not to lower the target")
      total_held += target - unlimited; total_cost += limit_cost
    }

    limit != "" && step == "" {
      expect(floor >= plain_floor[name], "the limit not to lower the floor")
      expect(unlimited == plain_target[name], "the target of the run with no limit")
    }

    step != "" { expect(target % step == 0 || target == mandated, "a multiple, or else the floor") }

    END {
      expect(rows == accounts, accounts " rows")
      if (limit != "") expect(has_totals && total_held > 0, "limits that hold some cash")
      exit bad
    }' plain figures
}

make_input 200 10
check_report 200 3650
check_report 200 3650 1
check_report 200 3650 1 10000

make_input 1 1000
check_report 1 365240
