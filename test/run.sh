#!/bin/sh
# Tests the output and exit codes of the built program, $PROGRAM. It runs in an empty folder.
set -eu

# Runs a command, saves what it prints in the files out and err, and checks its exit code.
expect_exit() {
  expected_code=$1
  shift
  code=0
  "$@" > out 2> err || code=$?
  if [ "$code" != "$expected_code" ]; then
    echo "$*: expected exit code $expected_code, but got $code: $(cat err)"
    exit 1
  fi
}

expect_text() {
  grep -qF -- "$2" "$1" || { echo "expected '$2' in $1, but got: $(cat "$1")"; exit 1; }
}

mkdir flows
echo '[{"name":"ops","floor_cents":10000,"overdraft":{"tiers":[{"fee_cents":3500}]}}]' > accounts.json
printf '2026-03-02,-100000\n2026-03-03,100000\n' > flows/ops.csv
cat > expected <<'END'
account  days  floor $  target $  fees $/day  idle $/day  cost $/day  at floor $/day  overdrafts/yr
ops         2   100.00  1,361.90      0.0026      0.1362      0.1388         17.5100           0.03
END
expect_exit 0 "$PROGRAM" accounts.json flows --rate 3.65
diff expected out

# The option's value isn't taken for one of the two paths that may be read.
expect_exit 0 "$PROGRAM" --max-overdrafts 0.02 accounts.json flows --rate 3.65
expect_text out 'Limits hold $1.98 more'
expect_text err 'ops: the history is too short'

expect_exit 0 "$PROGRAM" --step-cents 10000 accounts.json flows --rate 3.65
expect_text out ' 1,400.00 '

# The accounts may come from a pipe, which can't be read twice.
expect_exit 0 sh -c 'cat accounts.json | "$PROGRAM" /dev/stdin flows --rate 3.65'
diff expected out

echo '2026-03-04,-12.50' >> flows/ops.csv
expect_exit 1 "$PROGRAM" accounts.json flows --rate 3.65
diff expected out
expect_text err 'flows/ops.csv:3: skipped'

# A link is followed within the folder, but not out of it.
mkdir linked
head -n 2 flows/ops.csv > linked/copy.csv
ln -s copy.csv linked/ops.csv
expect_exit 0 "$PROGRAM" accounts.json linked --rate 3.65
diff expected out

for target in ../flows/ops.csv "$PWD/flows/ops.csv" ../accounts.json; do
  ln -sf "$target" linked/ops.csv
  expect_exit 1 "$PROGRAM" accounts.json linked --rate 3.65
  expect_text err 'no target for ops: linked/ops.csv: access is denied'
  [ "$(wc -l < out)" -eq 1 ] || { echo "a link to $target got a row: $(cat out)"; exit 1; }
done

expect_exit 2 "$PROGRAM" missing.json flows --rate 3.65
expect_text err 'no such file or folder'

if [ -c /dev/full ]; then
  expect_exit 3 sh -c '"$PROGRAM" accounts.json flows --rate 3.65 > /dev/full'
  expect_text err 'the report is incomplete'
fi

expect_exit 0 "$PROGRAM" --help
expect_text out usage
