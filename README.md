# Target Balance Tuner

Chooses the balance to leave in each account after the nightly sweep, so that expected overdraft
fees plus forgone interest are least. No target is below its account's mandated floor.

## Running it

    stet build
    tmp/main example/accounts.json example/flows --rate 4.5

```
account   days    floor $   target $  fees $/day  idle $/day  cost $/day  at floor $/day
payables    10   5,000.00  26,112.30      0.1230      3.2193      3.3423         35.5145
payroll     10       0.00     814.28      3.5022      0.1004      3.6026         14.0000
escrow      10  25,000.00  25,000.00      0.0000      3.0822      3.0822          3.0822
```

`--rate` is what cash earns elsewhere, in percent a year. Amounts go in as cents, and are reported
in dollars. `cost` is the expected daily cost at the target, which is `fees` plus `idle` interest,
and `at floor` is the cost of holding the floor instead. The cheapest target may accept some
overdrafts: here one $35 fee is less than the interest on covering payroll all the time.

**The accounts file** is a JSON list, like [example/accounts.json](example/accounts.json).

| Field | Meaning |
|-|-|
| `name` | The account's history is the file NAME.csv in the folder that you give. |
| `floor_cents` | The mandated minimum balance. It's 0 if left out. |
| `overdraft.tiers` | A list of `fee_cents` and `over_cents` (0 if left out), in rising order of `over_cents`. A day that ends overdrawn by more than `over_cents` pays that fee, for the deepest such tier only. |
| `overdraft.interest_percent` | Yearly interest on the whole overdraft. It's 0 if left out. |

**A history** has a line such as `2026-03-02,-412550` for each day's net flow, which is negative
when more went out than came in. List quiet days and weekends with 0, since only listed days count.
A line that can't be read is reported on standard error with its number, and skipped.

| Exit code | Meaning |
|-|-|
| 0 | Every account was tuned, and no line was skipped. |
| 1 | The report was printed, but a line was skipped, or an account had no usable history and got no target. |
| 2 | The command line or the accounts file was refused. |
| 3 | The report couldn't be written. |

## The model

Every day starts at the target, which forgoes a 365th of the yearly rate. The day's flow is like one
of the history's days, with its amount varying normally by 10%, so a short history knows nothing of
payments much larger than those in it. The cost curve can have several dips. The search walks up
from the floor, and finds the bottom of each dip by Newton's method, on whole cents.

## What's proved, and what's only tested

Proved, for every input:
- The target chosen for an account is a whole number of cents, and is never below its floor.
- Its cost, rounded as in the report, is never greater than the floor's, and the two are priced in
  the same way. They're compared on every run, and the floor is kept unless the target is cheaper.
- A history line that's refused changes nothing in the history, and has a message of its own. An
  entry that's accepted is added to its own day and no other.

Only tested:
- That the costs and slopes are right, against worked cases, numerical integration and differences.
- That the target is the cheapest, against trying every cent on small accounts, and against sampled
  balances on large ones.
- Which history lines are refused and how the rest are read, reading the accounts file, printing
  the table, and the exit codes.

Overflow is checked at run time. 200 accounts with ten years of history each take a few seconds.
