# Notes

## Rules that must always hold
1. A target is a whole number of cents, and is never below its account's mandated floor, however
   it's rounded.
2. The cost reported at the target is never greater than the cost reported at the floor, which is
   the raised floor if a limit on overdrafts has raised it.
3. No other balance that keeps to the mandated floor and to any limit is noticeably cheaper than the
   target, even where the cost curve has several dips. That means by more than 0.01% of the cost,
   plus $0.0002 a day for the report's rounding. With a step, this is about the exact target and not
   the rounded one, and about the balances from the floor that's shown upward.
4. A row's costs and overdrafts are those of the balances that it shows.
5. No row shows more overdrafts a year than its limit, and a limit never lowers a target or a floor.
   One that's already met changes none of the row's first nine columns. With a step, these go by the
   rounded target.
6. A history line that isn't a date and a signed amount of cents is reported and skipped. Whatever a
   line is skipped for, the row is just as it would be without that line.
7. An account's row never changes when a copy of a counted line is added at the end of its history,
   or when a date that's already counted as quiet is listed with 0.
8. An account with a row has the "added up" notice exactly when one of its dates has several counted
   lines.
9. A mistake in the accounts file, such as a misspelled floor, is refused and never ignored.
10. A history or an accounts file that's seen to change while it's read never gives a row from a mix
    of its versions.

## Other rules

### Histories
- A history may begin with a byte-order mark. Its lines end in LF or CR LF, and not in a CR alone.
- Blank lines and a `date,cents` header are passed over without a report, wherever they are.
- The lines may be in any order. Spaces around a cell are allowed, and quotes aren't.
- A line whose flow is beyond 10^15 cents, or would take its day's total so far beyond that, is
  reported and skipped. Only then can the order of the lines change the row.
- In looking for a repeat, amounts are compared as numbers, 0 included. A repeat is reported as one
  even if its day also has no room for it.
- A date whose only lines were skipped is missing, so it can be a quiet day.
- A history that only grows while it's read may be refused as changed.
- A history with no account is ignored.

### Accounts and options
- A floor, a fee or a tier's depth is from 0 to 10^15 cents, so that floats can tell every cent
  apart.
- Names can't be blank, repeated or have a slash.
- A rate is from 0 to 10,000%, with up to six decimal places. At a negative one no target is best.
- A limit is read by its value, as a rate is, so 1.500 and 15e-1 are both 1.50. One in quotes is
  refused.
- If `--rate`, `--max-overdrafts` or `--step-cents` is given twice, only the last one is read.

### Targets and the report
- An exact target above the floor is at most twice the largest outflow. At a rate of 0, it's about
  where fees vanish. A step can round it up past that.
- If the saving over the floor doesn't show in the report's four places, the exact target is the
  floor. A step still rounds it to a multiple that costs the same as the floor.
- Accounts are reported in the order that they're listed.
- Overdrafts a year are rounded to two places, and `limit $/yr` to the cent, both with halves up.
- The limit columns and the last line are printed even if no account that has a limit gets a row.

### Messages
- An account's messages come in this order: its skipped lines, its uncounted dates, its lines that
  were added up, and its short history. An account with no target gets none of those three notices,
  and a history that's refused because it changed has no messages for its lines.
- The notice of a short history is given even if the limit was already met.
