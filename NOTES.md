# Notes

## Open questions
- **How should flows be modeled?** The spec doesn't say. Tomorrow is taken to be like one of the
  history's days, with its amount varying normally by 10%. One bell curve over all days would hide
  payroll days, and would take a large receipt for a risk. The 10% is a judgment and isn't fitted.
- **Is a date that the history leaves out a day with no flow?** It's taken to be unknown, and isn't
  counted. That overstates how often fees come if quiet days are left out, but a mistyped year or a
  gap in the records can't make an account look safe.
- **Are two lines with one date parts of that day, or a mistake?** They're added up.

## Rules that must always hold
1. No target is below its account's mandated floor.
2. A target is a whole number of cents, and rounding never takes it below the floor.
3. The cost reported at the target is never greater than the cost reported at the floor.
4. No other target would be noticeably cheaper, even where the cost curve has several dips.
5. A history line that isn't a date and a signed amount of cents is reported and skipped, and
   changes no target.
6. A mistake in the accounts file, such as a misspelled floor, is refused and never ignored.
