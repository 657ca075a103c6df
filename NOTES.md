# Notes

## Open questions
- **Are two lines with one date parts of that day, or a mistake?** They're added up, with no warning,
  so exports that overlap count days twice. Repeating the example's last week of payables takes its
  target from $26,112 to $50,401. A repeated date could be reported and skipped instead, but then a
  history couldn't list single payments.
- **Should a last line with no line ending be trusted?** It is, since spreadsheets write such files.
  So a file that's cut off inside its last amount gives no warning. Losing three digits of the
  example's payroll takes its cost from $3.60 a day to $0.10. Such a line could be reported instead.
- **How should flows be modeled?** The spec doesn't say. Tomorrow is taken to be like one of the
  history's days, with its amount varying normally by 10%. One bell curve over all days would hide
  payroll days, and would take a large receipt for a risk. The 10% is a judgment and isn't fitted,
  so a payment that's always exactly $1,000 can get a target of $1,356.
- **Is a date that the history leaves out a day with no flow?** It's taken to be unknown, and isn't
  counted. That overstates how often fees come if quiet days are left out, but a mistyped year or a
  gap in the records can't make an account look safe. Without its zeros, the example's payroll
  costs $8.85 a day and not $3.60.
- **How near to the least cost does a target have to be?** The spec gives no figure. The one in
  rule 4 is a judgment: it's ten cents for each $1,000 of cost.

## Rules that must always hold
1. No target is below its account's mandated floor.
2. A target is a whole number of cents, and rounding never takes it below the floor.
3. The cost reported at the target is never greater than the cost reported at the floor.
4. No other target would be noticeably cheaper, even where the cost curve has several dips. That
   means by more than 0.01% of the cost, plus $0.0002 a day for the report's rounding.
5. A history line that isn't a date and a signed amount of cents is reported and skipped, and
   changes no target.
6. A mistake in the accounts file, such as a misspelled floor, is refused and never ignored.

## Other rules
- Blank lines and a `date,cents` header are passed over without a report, wherever they are.
- A history's lines end in LF or CR LF. A CR alone doesn't end one.
- A history's lines may be in any order. Spaces around a cell are allowed, and quotes aren't.
- A flow, a day's total, a floor, a fee or a tier's depth is at most 10^15 cents, so that floats can
  tell every cent apart. A history line that passes that limit, or would take its day's total so far
  past it, is reported and skipped. Only then does the order of the lines matter.
- A rate is from 0 to 10,000%, with up to six decimal places. At a negative one no target is best.
- A target above the floor is at most twice the largest outflow. At a rate of 0, it's about where
  fees vanish.
- If the saving over the floor doesn't show in the report's four places, the target is the floor.
- Floors can't be negative. Names can't be blank, repeated or have a slash.
- Accounts are reported in the order that they're listed. A history with no account is ignored.
- If `--rate` is given twice, the last one counts.
- A history file that's a link out of its folder isn't read, and its account gets no target.
