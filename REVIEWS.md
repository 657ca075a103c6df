# Reviews

## 2027-01-07, after `--step-cents`

**No bug found.**

### What was tried
- 10,000 random accounts, each with and without a step and a limit, against a model written
  separately. Costs, overdrafts, the choice of multiple, raised floors and the last line all agreed,
  and no balance on a grid was noticeably cheaper than an exact target.
- Histories with a byte-order mark, UTF-16, CR alone, NULs, an 80 MB line, odd dates and amounts,
  and the same export twice. Accounts files with repeated, null, quoted and misspelled fields, and
  odd names. Good and bad values of each option. Links, pipes and odd paths.
- The largest amounts, rates and steps, flat cost curves, 200 tiers and a million lines. None
  panicked, and the slowest took 5 s.

### For the owner to decide
README.md or NOTES.md describes each of these, so none is counted as a bug, but each could hurt a
user. Each run has `--rate 4.5` and one fee of $35.

1. **A step can leave an account at a floor that overdraws often, with no warning.** The floor is
   $5,000 and the four days are -1000000, 0, 0 and 0. The exact target is $12,585.87, at $1.5942 a
   day and 0.44 overdrafts a year. With `--step-cents 10000000` it's $5,000.00, at $9.3664 a day and
   91.25 overdrafts a year. That's neither a multiple nor cheap, and nothing marks the row. The
   ticket would give $100,000.00, which costs more than the floor, against SPEC.md. This is the open
   question in NOTES.md.
2. **A history that's cut off in its last amount gives a wrong target, and exits with 0.** After
   `2026-03-02,0`, the line `2026-03-03,-1845000` gives $23,278.13. Cut to `2026-03-03,-1845`, with
   no line ending, it gives $26.84 and 0.00 overdrafts a year.
3. **A day that two exports give differently is counted twice, and the run exits with 0.** In that
   history, a midday `2026-03-03,-1000000` before the final `2026-03-03,-1845000` gives $35,408.26
   and not $23,278.13.
4. **Two equal payments on one day count as one.** Writing that day as `2026-03-03,-922500` twice
   gives $11,872.16, about half. The line is reported, and the exit code is 1.
5. **An account that's used once a week is priced as if it paid every day.** 52 weekly lines of
   -5000000 give $62,490.41, and with the zeros between them, $0.00. There's a notice of uncounted
   dates, but the exit code is 0.
6. **A skipped payment becomes a quiet day, so a limit can look met.** With `2026-03-03,-18450.00`
   between two days of 0, and `--max-overdrafts 0`, the target is $0.00 with 0.00 overdrafts a
   year. The line is reported and the exit code is 1, but nothing marks the row.

### What README.md called proved
Five slips were put into a copy of the program, and all 73 claims were still proved. The program
itself has none of them, and README.md now says that these jobs are only tested.
- Pricing a row's costs at half of the balance that it shows.
- Tuning every account with the first account's fees.
- Forgetting a long history once its lines have been read.
- Working out `limit $/yr` from the floor and not the target, when the table is printed.
- Using a step of 5 when none is given.
