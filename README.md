# Target Balance Tuner

This command-line tool tells a company's treasurer how much cash to leave in each bank account.

Each night, the treasurer moves the spare cash from the operating accounts into a central account,
where it earns interest. That move is called a *sweep*, and the balance that it leaves behind is the
account's *target*. A target that's too low risks overdraft fees, and one that's too high leaves
cash idle. The tool reads each account's fees and its history of daily flows, and looks for the
target at which the expected fees plus the forgone interest are least. An account may have a
mandated minimum balance, called its *floor*, and no target is ever below that.

## Running it

Build the tool, and give it an accounts file, a folder of histories and the rate that cash earns
elsewhere, in percent a year. This runs it on the files in example/:

    stet build
    tmp/main example/accounts.json example/flows --rate 4.5

```
account   days    floor $   target $  fees $/day  idle $/day  cost $/day  at floor $/day  overdrafts/yr
payables    12   5,000.00  25,884.61      0.1282      3.1913      3.3195         29.6981           1.32
payroll     12       0.00     810.77      2.9189      0.1000      3.0189         11.6667          30.44
escrow      12  25,000.00  25,000.00      0.0000      3.0822      3.0822          3.0822           0.00
```

Amounts go in as cents, and are reported in dollars. `cost` is the expected daily cost at the
target, which is `fees` plus `idle` interest, and `at floor` is the cost of holding the floor
instead. `overdrafts/yr` is 365 times the chance that a day which starts at the target ends below
zero, whether or not that pays a fee. The cheapest target may accept some overdrafts: here one $35
fee is less than the interest on covering payroll all the time.

| Exit code | Meaning |
|-|-|
| 0 | Every account was tuned, and no line was skipped. |
| 1 | The report was printed, but a line was skipped, or an account had no usable history and got no target. |
| 2 | The command line or the accounts file was refused. |
| 3 | The report couldn't be written. |

## The accounts file

The accounts file is a JSON list, like [example/accounts.json](example/accounts.json). Each account
has these fields.

| Field | Meaning |
|-|-|
| `name` | The account's history is the file NAME.csv in the folder that you give. |
| `floor_cents` | The mandated minimum balance. It's 0 if left out. |
| `max_overdrafts_per_year` | A limit on `overdrafts/yr`, from 0 to 365 with up to two decimal places. Null counts as left out. |
| `overdraft.tiers` | A list of `fee_cents` and `over_cents` (0 if left out), in rising order of `over_cents`. A day that ends overdrawn by more than `over_cents` pays that fee, for the deepest such tier only. |
| `overdraft.interest_percent` | Yearly interest on the whole overdraft. It's 0 if left out. |

## The histories

A history has a line such as `2026-03-02,-412550` for each day's net flow, which is negative when
more went out than came in. A line that can't be read is reported on standard error with its number,
and skipped. An account gets a message and no target if its history is missing, has no valid line,
or is a link that leads out of its folder.

Lines with one date and different amounts are added up. A line that repeats the date and amount of
one that was counted is reported and skipped, so exports that overlap don't count it twice. That
means that **two equal payments on one day need to be written as one line.**

The lines can't show whether they're two payments or two versions of one day, so **a corrected day
is added to the old figure, unless the old line is removed.** An account in which any date has
several counted lines gets one notice on standard error, with the number of such dates and the
earliest. A line of 0 is a counted line, and a skipped one isn't. The notice changes neither the row
nor the exit code.

    tuner: payroll: lines were added up on 2 dates (earliest 2026-03-04)

Banks list only business days, but idle cash forgoes interest on every day. So between two dates
that have a counted line, a run of one to four missing dates counts as quiet days with a flow of 0,
which are included in `days` and in every figure. None of a longer run is counted, and nothing
before the first date or after the last. That means that **a quiet spell of five days or more needs
its zeros.** An account with such runs gets one notice on standard error, with the number of dates
that are uncounted. The notice doesn't change the exit code.

**Write an export under another name, and then rename it.** A run then reads all of the old file or
all of the new one. A history that's seen to change while it's read is either read again or refused.
If it's refused, its account gets a message and no target, and the other accounts keep their rows.
The accounts file is checked in the same way, and refusing it stops the run. The check has two
limits, and either can give a wrong target with no message:
- **Some changes leave no trace.** Each file is read twice and compared, so a writer that stalls
  halfway through overwriting one can leave a mix that reads the same both times.
- **A history that's only partly written looks whole,** if it stops at a line's end or in the middle
  of an amount.

## Limiting overdrafts

An account's `max_overdrafts_per_year` limits its `overdrafts/yr`. `--max-overdrafts N` gives a
limit to each account that has none. An account's own wins, even if it's looser.

    tmp/main example/accounts.json example/flows --rate 4.5 --max-overdrafts 2

```
account   days     floor $    target $  fees $/day  idle $/day  cost $/day  at floor $/day  overdrafts/yr  limit  unlimited $  limit $/yr
payables    12    5,000.00   25,884.61      0.1282      3.1913      3.3195         29.6981           1.32   2.00    25,884.61        0.00
payroll     12  212,302.36  212,302.36      0.1923     26.1743     26.3666         26.3666           2.00   2.00       810.77    8,521.91
escrow      12   25,000.00   25,000.00      0.0000      3.0822      3.0822          3.0822           0.00   2.00    25,000.00        0.00

Limits hold $211,491.59 more, and cost $8,521.91 a year.
```

**A limit is on the expected number of overdrafts, and is no guarantee.** A year can have more, even
at a limit of 0, and the model knows only the days in the history. So an account that has a limit
and under 180 `days` gets a notice on standard error that its history is too short, as all three do
here. The notice changes neither the row nor the exit code.

A balance meets a limit if its overdrafts a year, rounded as in the report, are no more than the
limit. If the target that the account would get anyway meets it, that target and its floor stand.
Otherwise the floor is raised to the least balance that meets it, and the account is tuned as if
that were its mandated floor. `floor $` and `at floor $/day` then show the raised floor, and the
target may be higher still, if that's cheaper.

The last three columns and the last line appear if the option is given or any account has a limit.
`unlimited $` is the target that the account would get without one. `limit $/yr` is 365 times the
rise in `cost $/day` over that target's, and is never below 0.00. An account with no limit has `-`
in all three. The last line adds up the extra cash that the limits hold, and what they cost.

## Round amounts

`--step-cents N` gives targets in multiples of N cents. N is a whole number from 1 to 100000000, and
a step of 1 changes nothing.

    tmp/main example/accounts.json example/flows --rate 4.5 --step-cents 10000

```
account   days    floor $   target $  fees $/day  idle $/day  cost $/day  at floor $/day  overdrafts/yr
payables    12   5,000.00  25,900.00      0.1263      3.1932      3.3195         29.6981           1.30
payroll     12       0.00     800.00      2.9206      0.0986      3.0192         11.6667          30.46
escrow      12  25,000.00  25,000.00      0.0000      3.0822      3.0822          3.0822           0.00
```

The tool first finds the *exact target*, which is the one to the cent. Unless that's a multiple,
it's rounded down or up, whichever shows the lower `cost $/day`, and down on a tie. The row's costs
and overdrafts are those of the rounded target. With a large step, it can cost much more than the
exact one, and overdraw far more often.

**The floor comes before a round amount.** A target is never rounded to below the floor, or to a
multiple that costs more than the floor. If that rules out both multiples, the target is the floor,
even if it isn't a multiple. So an account that needs no more than its floor of $50,000.01 stays
there with a step of 10000, since $50,100.00 would cost more.

With a limit, `unlimited $` is rounded in the same way, and it's that figure which meets the limit
or doesn't. If it doesn't, the floor is raised to the least multiple that does, and the account is
tuned and rounded from there. `limit $/yr` and the last line go by the rounded figures.

## The model

Every day starts at the target, which forgoes a 365th of the yearly rate. The day's flow is like one
of the history's days, with its amount varying normally by 10%, so a short history knows nothing of
payments much larger than those in it. The cost curve can have several dips. The search walks up
from the floor, and looks closer wherever a bound on the curve leaves room for a cheaper balance.
It finds the bottom of each dip by Newton's method, on whole cents.

## How long it takes

The time grows about in proportion to the number of accounts, the days with an outflow in each
history, and the number of fee tiers. It's far less where a floor is well above the outflows, and a
limit or a step adds little. These runs had a drawn payment of $20,000 to $56,000 on every weekday,
18% interest, tiers $5,000 apart and `--rate 4.5`. They were timed on one machine, and another took
10 s, 59 s and 123 s for the first three.

| Accounts | Years | Tiers | Floor | Time |
|-:|-:|-:|-:|-:|
| 200 | 10 | 1 | none | 15 s |
| 200 | 10 | 5 | none | 88 s |
| 200 | 10 | 10 | none | 161 s |
| 100 | 10 | 5 | none | 41 s |
| 200 | 5 | 5 | none | 40 s |
| 200 | 10 | 5 | $100,000 | 0.2 s |

## What's proved, and what's only tested

**That the costs and overdrafts are right, and that the target is the cheapest, are only tested.**
The proofs take those figures as the model gives them. These rules are proved for every input,
unless the run crashes, as it would on an overflow:

- A target is a whole number of cents, and is never below the floor that was read for its account.
- A target never costs more than the floor that's shown, because every run compares the two.
- No row has more overdrafts a year than its limit. Where the floor was raised, this is checked on
  every run, and a miss would stop it. A limit never lowers a target or a floor.
- A step gives the cheaper of the two multiples around the exact target, as far as the floor and its
  cost allow. A target that isn't a multiple is always the mandated floor.
- Each history line is added to its own day, or is blank or the header, or is skipped with a message
  and changes nothing. A repeat is never counted.
- The days that are priced are the dates with a counted line, and the quiet days between them.
- An account with a row gets a notice that lines were added up just when some were.
- A refused accounts file gives no report. If a run that read the accounts exits with 0, no line was
  skipped and every account got a row.

These jobs are only tested:

- The costs and overdrafts are compared with worked cases and with numerical integration. The tests
  also check that more cash never overdraws more often, which finding a raised floor relies on.
- The tests look for an allowed balance that's over 0.01% cheaper than the exact target, by trying
  every cent or by bounds that cover every cent.
- Tests cover reading the command line and the accounts file, finding each history and reading all
  of its lines, noticing that a file has changed, and pricing each row with its own account's fees
  and flows at the balances that it shows.
- Tests also cover the printed table and its totals, the other notices, the wording and order of
  messages, the other exit codes, and that valid input gets a report at all.

`stet prove --list-claims` lists every claim. `stet prove --thorough` proves them, and
`stet test --thorough --scripts` runs the tests.
