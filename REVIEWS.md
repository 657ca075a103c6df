# Reviews

## 2027-01-07, after `--step-cents`

**No bug found.**

### What was tried
- 10,000 random accounts, each with and without a step and a limit, against a model written
  separately. Costs, overdrafts, the choice of multiple, raised floors and the last line all agreed,
  and no balance on a grid was noticeably cheaper than an exact target.
- Histories with a byte-order mark, UTF-16, CR alone, NULs, an 80 MB line, odd dates and amounts,
  and the same export twice. Accounts files with repeated, null, quoted and misspelled fields, and
  odd names. Good and bad values of each option. Links, pipes and odd paths.
- The largest amounts, rates and steps, flat cost curves, 200 tiers and a million lines. None
  panicked, and the slowest took 5 s.

### For the owner to decide
README.md or NOTES.md describes each of these, so none is counted as a bug, but each could hurt a
user. Each run has `--rate 4.5` and one fee of $35.

1. **A step can leave an account at a floor that overdraws often, with no warning.** The floor is
   $5,000 and the four days are -1000000, 0, 0 and 0. The exact target is $12,585.87, at $1.5942 a
   day and 0.44 overdrafts a year. With `--step-cents 10000000` it's $5,000.00, at $9.3664 a day and
   91.25 overdrafts a year. That's neither a multiple nor cheap, and nothing marks the row. The
   ticket would give $100,000.00, which costs more than the floor, against SPEC.md. This is the open
   question in NOTES.md.
2. **A history that's cut off in its last amount gives a wrong target, and exits with 0.** After
   `2026-03-02,0`, the line `2026-03-03,-1845000` gives $23,278.13. Cut to `2026-03-03,-1845`, with
   no line ending, it gives $26.84 and 0.00 overdrafts a year.
3. **A day that two exports give differently is counted twice, and the run exits with 0.** In that
   history, a midday `2026-03-03,-1000000` before the final `2026-03-03,-1845000` gives $35,408.26
   and not $23,278.13.
4. **Two equal payments on one day count as one.** Writing that day as `2026-03-03,-922500` twice
   gives $11,872.16, about half. The line is reported, and the exit code is 1.
5. **An account that's used once a week is priced as if it paid every day.** 52 weekly lines of
   -5000000 give $62,490.41, and with the zeros between them, $0.00. There's a notice of uncounted
   dates, but the exit code is 0.
6. **A skipped payment becomes a quiet day, so a limit can look met.** With `2026-03-03,-18450.00`
   between two days of 0, and `--max-overdrafts 0`, the target is $0.00 with 0.00 overdrafts a
   year. The line is reported and the exit code is 1, but nothing marks the row.

### What README.md called proved
Five slips were put into a copy of the program, and all 73 claims were still proved. The program
itself has none of them, and README.md now says that these jobs are only tested.
- Pricing a row's costs at half of the balance that it shows.
- Tuning every account with the first account's fees.
- Forgetting a long history once its lines have been read.
- Working out `limit $/yr` from the floor and not the target, when the table is printed.
- Using a step of 5 when none is given.

## 2027-01-07, a second look

**One bug found.** It needs unlucky timing, but gives a wrong target with no warning.

### Bug: a history that's overwritten during the run can give a row from a mix of both versions
- **Input.** `accounts.json` is `[{"name":"a","overdraft":{"tiers":[{"fee_cents":3500}]}}]`. The
  files `x` and `y` each have a line for each of 3,650 days from 2017-01-01, which is 73,000 bytes.
  `x` has 300 days of -1000000 and then 3,350 of 10000000, and `y` has the 300 last. Run
  `tmp/main accounts.json flows --rate 4.5` repeatedly, while this stands in for an export job:
  `timeout 60 sh -c 'while :; do cp x flows/a.csv; cp y flows/a.csv; done'`.
- **The right answer.** Either file gives a target of $12,112.32, with 0.52 overdrafts a year. So
  it's that row, or else no target, a message and exit code 1, as 810 of the 3,203 runs gave.
  README.md says that an account is priced with the whole of its own history.
- **What it did.** 36 runs showed all 3,650 days and a row that neither file gives, with no message
  and exit code 0. In 17 of them the target was **$0.00, with no cost and 0.00 overdrafts a year**,
  and in 16 it was $12,418.30. No version of the file, even half written, had those 3,650 days.
- **How often.** Another 30 seconds of that loop gave no such row. It was never seen with a history
  of 7,300 bytes, or with one replaced by `mv`. With 146,000 bytes, it was about 45% of the runs.

### What else was tried
- 20,000 accounts full of ties: a few repeated amounts from a cent to 10^15, limits at and a
  hundredth below a level stretch of overdrafts, floors a cent from a step, and falling fees. All
  agreed with a separate model. Each row was also the same as with its raised floor mandated and the
  accounts reversed, and `unlimited $` was the target of a run with no limit.
- The 23 given cases, and a reading of the code against the earlier tickets.
- Numbers that would wrap at 64 bits, huge exponents, escaped field names, JSON of the wrong shape,
  and exports joined with `cat`.
- 200,000 skipped lines with standard error stalled, full or closed, or appended to the history
  (5,000 lines). Accounts from a pipe that stalls for 35 s. A pipe or a folder as a history.
- Times for 60 mixes of flows, fees and rates over ten years, and for 50,000 accounts (5 s).

### For the owner to decide
These aren't counted as bugs. Each run has `--rate 4.5`, and the first three have one fee of $35.

1. **A history that's only partly written looks whole, even if it ends at a line's end.** The first
   3,000 lines of `y` above, with `--max-overdrafts 0`, give $0.00 and exit code 0. The report
   doesn't show a history's last date, and README.md warns only of a cut inside an amount.
2. **A payment that's returned and sent again on one day vanishes.** After `2026-03-02,0`, the lines
   -1845000, 1845000 and -1845000 for 2026-03-03 give $0.00, where the day's net gives $23,278.13.
   The third is reported as a repeat, and the exit code is 1.
3. **Another account's export in the same file is netted against this one, and exits with 0.** Its
   header is passed over. So `2026-03-02,0` and `2026-03-03,-1845000`, then a second `date,cents`,
   `2026-03-02,5` and `2026-03-03,1845000`, give $0.00 and not $23,278.13, with no message.
4. **A run can take ten times README.md's "about ten seconds".** 200 accounts that pay $20,000 to
   $56,000 on every weekday for ten years, with no floor and 18% interest, took 18 s with one tier,
   41 s with five and 104 s with ten.
