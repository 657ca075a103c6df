# Notes

## Open questions
None.

## Rules that must always hold
1. No target is below its account's mandated floor.
2. A target is a whole number of cents, and rounding never takes it below the floor.
3. The cost reported at the target is never greater than the cost reported at the floor, which is
   the raised floor if a limit on overdrafts has raised it.
4. No other balance that keeps to the mandated floor and to any limit is noticeably cheaper than the
   target, even where the cost curve has several dips. That means by more than 0.01% of the cost,
   plus $0.0002 a day for the report's rounding. With a step, this is about the exact target and not
   the rounded one, and about the balances from the floor that's shown upward.
5. A history line that isn't a date and a signed amount of cents is reported and skipped, and
   changes no target.
6. A mistake in the accounts file, such as a misspelled floor, is refused and never ignored.
7. Adding at the end of a history a copy of a line that was counted never changes the account's row.
8. Listing with 0 a date that's already counted as quiet never changes the account's row.
9. A skipped line leaves the row just as it would be without that line.
10. No row shows more overdrafts a year than its limit.
11. A limit never lowers a target or a floor. One that's already met changes none of the row's first
    nine columns. With a step, both go by the rounded target.
12. With a step of 1, every report is just as it is without `--step-cents`.
13. A row's costs and overdrafts are those of the balances that it shows.
14. A history that's seen to change while it's read never gives a row from a mix of its versions.
    Nor does an accounts file.
15. An account with a row has the "added up" notice exactly when one of its dates has several
    counted lines.

## Other rules
- Blank lines and a `date,cents` header are passed over without a report, wherever they are.
- A history's lines end in LF or CR LF. A CR alone doesn't end one.
- A history's lines may be in any order. Spaces around a cell are allowed, and quotes aren't.
- A flow, a day's total, a floor, a fee or a tier's depth is at most 10^15 cents, so that floats can
  tell every cent apart. A history line that passes that limit, or would take its day's total so far
  past it, is reported and skipped. Only then can the order of the lines change the row.
- A line with the date and amount of an earlier line that was counted is reported as a repeat and
  skipped, even if it would also pass the day's limit. Amounts are compared as numbers, 0 included.
- Between two dates that have a counted line, a run of one to four missing dates counts as days with
  a flow of 0. A date whose only lines were skipped is missing, so it can be one of those days.
- No date of a longer run is counted. The account gets one notice of how many such dates it has,
  after its skipped lines, unless it gets no target. The notice doesn't change the exit code.
- The "added up" notice comes after an account's skipped lines and its notice of uncounted dates. It
  isn't given if the account gets no target.
- A rate is from 0 to 10,000%, with up to six decimal places. At a negative one no target is best.
- An exact target above the floor is at most twice the largest outflow. At a rate of 0, it's about
  where fees vanish. A step can round it up past that.
- If the saving over the floor doesn't show in the report's four places, the exact target is the
  floor. A step still rounds it to a multiple that costs the same as the floor.
- Floors can't be negative. Names can't be blank, repeated or have a slash.
- Accounts are reported in the order that they're listed. A history with no account is ignored.
- If `--rate`, `--max-overdrafts` or `--step-cents` is given twice, only the last one is read.
- A limit is read by its value, as a rate is, so 1.500 and 15e-1 are both 1.50. One in quotes is
  refused.
- Overdrafts a year are rounded to two places, with halves up.
- The limit columns and the last line are printed even if no account that has a limit gets a row.
- An account's notice of a short history comes after its other messages. It's given even if the
  limit was already met, but not if the account gets no target.
- A history that's refused because it changed has no messages for its lines. One that only grows
  while it's read may be refused too.
- A history file that's a link out of its folder isn't read, and its account gets no target.
