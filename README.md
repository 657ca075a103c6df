# Target Balance Tuner

Chooses the balance to leave in each account after the nightly sweep, so that expected overdraft
fees plus forgone interest are least. No target is below its account's mandated floor.

## Running it

    stet build
    tmp/main example/accounts.json example/flows --rate 4.5

```
account   days    floor $   target $  fees $/day  idle $/day  cost $/day  at floor $/day  overdrafts/yr
payables    12   5,000.00  25,884.61      0.1282      3.1913      3.3195         29.6981           1.32
payroll     12       0.00     810.77      2.9189      0.1000      3.0189         11.6667          30.44
escrow      12  25,000.00  25,000.00      0.0000      3.0822      3.0822          3.0822           0.00
```

`--rate` is what cash earns elsewhere, in percent a year. Amounts go in as cents, and are reported
in dollars. `cost` is the expected daily cost at the target, which is `fees` plus `idle` interest,
and `at floor` is the cost of holding the floor instead. The cheapest target may accept some
overdrafts: here one $35 fee is less than the interest on covering payroll all the time.
`overdrafts/yr` is 365 times the chance that a day which starts at the target ends below zero. Quiet
days count as days, and an overdraft counts even if it pays no fee.

**The accounts file** is a JSON list, like [example/accounts.json](example/accounts.json).

| Field | Meaning |
|-|-|
| `name` | The account's history is the file NAME.csv in the folder that you give. |
| `floor_cents` | The mandated minimum balance. It's 0 if left out. |
| `max_overdrafts_per_year` | A limit on `overdrafts/yr`, from 0 to 365 with up to two decimal places. Null counts as left out. |
| `overdraft.tiers` | A list of `fee_cents` and `over_cents` (0 if left out), in rising order of `over_cents`. A day that ends overdrawn by more than `over_cents` pays that fee, for the deepest such tier only. |
| `overdraft.interest_percent` | Yearly interest on the whole overdraft. It's 0 if left out. |

**A history** has a line such as `2026-03-02,-412550` for each day's net flow, which is negative
when more went out than came in.
A line that can't be read is reported on standard error with its number, and skipped.

Lines with one date and different amounts are added up. A line that repeats the date and amount of
one that was counted is reported and skipped, so exports that overlap don't count it twice. That
means that **two equal payments on one day need to be written as one line.**

The lines can't show whether they're two payments or two versions of one day, so **a corrected day
is added to the old figure, unless the old line is removed.** An account in which any date has
several counted lines gets one notice on standard error, with the number of such dates and the
earliest. A line of 0 is a counted line, and a skipped one isn't. The notice changes neither the row
nor the exit code.

    tuner: payroll: lines were added up on 2 dates (earliest 2026-03-04)

Banks list only business days, but idle cash forgoes interest on every day. So between two dates
that have a counted line, a run of one to four missing dates counts as quiet days with a flow of 0,
which are included in `days`. None of a longer run is counted, and nothing before the first date or
after the last. That means that **a quiet spell of five days or more needs its zeros.** An account
with such runs gets one notice on standard error, with the number of dates that are uncounted. The
notice doesn't change the exit code.

**Write an export under another name, and then rename it.** A run then reads all of the old file or
all of the new one. A history that's seen to change while it's read is either read again or refused.
If it's refused, its account gets a message and no target, and the other accounts keep their rows.
The accounts file is checked in the same way, and refusing it stops the run. The check has two
limits, and either can give a wrong target with no message:
- **Some changes leave no trace.** Each file is read twice and compared, so a writer that stalls
  halfway through overwriting one can leave a mix that reads the same both times.
- **A history that's only partly written looks whole,** if it stops at a line's end or in the middle
  of an amount.

| Exit code | Meaning |
|-|-|
| 0 | Every account was tuned, and no line was skipped. |
| 1 | The report was printed, but a line was skipped, or an account had no usable history and got no target. |
| 2 | The command line or the accounts file was refused. |
| 3 | The report couldn't be written. |

## Limiting overdrafts

An account's `max_overdrafts_per_year` limits its `overdrafts/yr`. `--max-overdrafts N` gives a
limit to each account that has none. An account's own wins, even if it's looser.

    tmp/main example/accounts.json example/flows --rate 4.5 --max-overdrafts 2

```
account   days     floor $    target $  fees $/day  idle $/day  cost $/day  at floor $/day  overdrafts/yr  limit  unlimited $  limit $/yr
payables    12    5,000.00   25,884.61      0.1282      3.1913      3.3195         29.6981           1.32   2.00    25,884.61        0.00
payroll     12  212,302.36  212,302.36      0.1923     26.1743     26.3666         26.3666           2.00   2.00       810.77    8,521.91
escrow      12   25,000.00   25,000.00      0.0000      3.0822      3.0822          3.0822           0.00   2.00    25,000.00        0.00

Limits hold $211,491.59 more, and cost $8,521.91 a year.
```

**A limit is on the expected number of overdrafts, and is no guarantee.** A year can have more, even
at a limit of 0, and the model knows only the days in the history. So an account that has a limit
and under 180 `days` gets a notice on standard error that its history is too short, as all three do
here. The notice changes neither the row nor the exit code.

A balance meets a limit if its overdrafts a year, rounded as in the report, are no more than the
limit. If the target that the account would get anyway meets it, that target and its floor stand.
Otherwise the floor is raised to the least balance that meets it, and the account is tuned as if
that were its mandated floor. `floor $` and `at floor $/day` then show the raised floor, and the
target may be higher still, if that's cheaper.

The last three columns and the last line appear if the option is given or any account has a limit.
`unlimited $` is the target that the account would get without one. `limit $/yr` is 365 times the
rise in `cost $/day` over that target's, and is never below 0.00. An account with no limit has `-`
in all three. The last line adds up the extra cash that the limits hold, and what they cost.

## Round amounts

`--step-cents N` gives targets in multiples of N cents. N is a whole number from 1 to 100000000, and
a step of 1 changes nothing.

    tmp/main example/accounts.json example/flows --rate 4.5 --step-cents 10000

```
account   days    floor $   target $  fees $/day  idle $/day  cost $/day  at floor $/day  overdrafts/yr
payables    12   5,000.00  25,900.00      0.1263      3.1932      3.3195         29.6981           1.30
payroll     12       0.00     800.00      2.9206      0.0986      3.0192         11.6667          30.46
escrow      12  25,000.00  25,000.00      0.0000      3.0822      3.0822          3.0822           0.00
```

The exact target is found first. Unless it's a multiple, it's rounded down or up, whichever shows
the lower `cost $/day`, and down on a tie. The row's costs and overdrafts are those of the rounded
target. With a large step, it can cost much more than the exact one, and overdraw far more often.

**The floor comes before a round amount.** A target is never rounded to below the floor, or to a
multiple that costs more than the floor. If that rules out both multiples, the target is the floor,
even if it isn't a multiple. So an account that needs no more than its floor of $50,000.01 stays
there with a step of 10000, since $50,100.00 would cost more.

With a limit, `unlimited $` is rounded in the same way, and it's that figure which meets the limit
or doesn't. If it doesn't, the floor is raised to the least multiple that does, and the account is
tuned and rounded from there. `limit $/yr` and the last line go by the rounded figures.

## The model

Every day starts at the target, which forgoes a 365th of the yearly rate. The day's flow is like one
of the history's days, with its amount varying normally by 10%, so a short history knows nothing of
payments much larger than those in it. The cost curve can have several dips. The search walks up
from the floor, and looks closer wherever a bound on the curve leaves room for a cheaper balance.
It finds the bottom of each dip by Newton's method, on whole cents.

## How long it takes

The time grows about in proportion to the number of accounts, the days with an outflow in each
history, and the number of fee tiers. It's far less where a floor is well above the outflows, and a
limit or a step adds little. These runs had a drawn payment of $20,000 to $56,000 on every weekday,
18% interest, tiers $5,000 apart and `--rate 4.5`. They were timed on one machine, and another took
10 s, 59 s and 123 s for the first three.

| Accounts | Years | Tiers | Floor | Time |
|-:|-:|-:|-:|-:|
| 200 | 10 | 1 | none | 15 s |
| 200 | 10 | 5 | none | 88 s |
| 200 | 10 | 10 | none | 161 s |
| 100 | 10 | 5 | none | 41 s |
| 200 | 5 | 5 | none | 40 s |
| 200 | 10 | 5 | $100,000 | 0.2 s |

## What's proved, and what's only tested

The rules below are proved for every input, unless the run crashes. **That the costs and overdrafts
are right, and that the target is the cheapest, are only tested.** The rules take those figures as
the model gives them. The *exact target* is the one before any rounding to a step.

Targets:
- A target is a whole number of cents, and is never below the floor that was read for its account.
- It never costs more than the floor that's shown. The two costs are compared on every run, rounded
  as in the report, and the floor is kept if the target would cost more.
- The search always ends. What it finds is the exact target if the saving shows in the report, and
  otherwise the floor is. An exact target above the floor is at most twice the largest outflow.

Round amounts:
- An exact target that's a multiple of the step stands, so a step of 1 rounds nothing.
- Any other goes to the cheaper of the two multiples around it, or the lower on a tie. A multiple is
  ruled out if it's below the floor or costs more than the floor. If both are, the floor is used.
- A target that isn't a multiple is always the mandated floor.

Limits:
- Each row has its account's own limit, or else the option's, and no more overdrafts a year than
  that. For a target above a raised floor, this is checked on every run, and a miss would stop it.
- A row's overdrafts are those of the target that it shows. That its costs are too is only tested.
- A limit never lowers a target or a floor. One that's already met changes neither of them, nor
  their costs and overdrafts.
- Any other limit, even 0, raises the floor to a multiple of the step that meets it. One step less
  would miss the limit, or be below the unlimited target. The account is then tuned as if that were
  its mandated floor.
- The formula for a limit's yearly cost gives 365 times the rise in the daily cost, to the nearest
  cent with halves up, or 0 if there's no rise.

Histories:
- A line with a real date, a comma and signed whole cents is added to its own day and no other,
  unless it repeats a counted line, or it or the day's total would pass 10^15 cents.
- A blank line or the header changes nothing. Every other line that isn't added is skipped, changes
  nothing, and has a message of its own. That includes any later copy of a counted line.
- The days that are priced are each date with a counted line, once, and a 0 for each date in a run
  of one to four missing between two of those. The dates in longer runs are counted exactly, for the
  notice.
- Adding a 0 at the end, for a date that's already quiet, changes none of the days that are priced.
- An account with a row gets one notice of lines that were added up if any date has several counted
  lines, and otherwise none. An account with no target gets none.

The whole run:
- Every file is read by the one function that checks it for changes. That the check works is only
  tested.
- Each account is tuned with the rate and step that were read from the command line.
- No two accounts share a name, and a refused accounts file gives no report.
- If a run that read the accounts exits with 0, no line was skipped, and the table was made from a
  row for every account, in order.

Only tested:
- That the costs and slopes are right, against worked cases, numerical integration and differences,
  and that costs are rounded to the nearest $0.0001.
- That overdrafts a year are right, and are rounded with halves up. That more cash never overdraws
  more often, which is why no multiple below a raised floor meets the limit.
- That no other balance that keeps to the floor and the limit is cheaper than the exact target by
  over 0.01%, before costs are rounded. With a step, that leaves out balances below a raised floor.
  Small accounts are checked by trying every cent, and large ones by bounds that cover every cent.
  The tests include lifelike years at the rates where two dips tie, and dips that are very narrow or
  very close together. The bound that the search relies on is only tested too.
- Which mistakes in the accounts file or the command line are refused, and how the rest is read,
  including that the step is a cent if none is given. That a run with valid input succeeds, and that
  an account with a usable history gets a row.
- That each account is priced with its own fees and the whole of its own history: finding the file,
  reading each line, and passing on what was read. That a file which fails partway, or is a link out
  of its folder, gives no target. It's the runtime that refuses the link.
- That a history which changes during the run is tuned as one version or gets no target, and that an
  accounts file is read as one version or refused. The tests make one change, before each file
  operation in turn.
- That a quiet date's 0 changes nothing when it's written in the middle of a history.
- Printing the table: which figure goes in each column, which two costs `limit $/yr` compares, when
  the limit columns appear, and the totals in the last line.
- The notices of uncounted dates and short histories, the number and the date in the notice of lines
  that were added up, the order and wording of messages, and the other exit codes.

Overflow is checked at run time.
