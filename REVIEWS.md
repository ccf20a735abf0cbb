# Reviews

## 2027-01-09, at d8e0ad7
Each input below is the example survey and pump table, changed as it says.

### Bugs
**1. One shallower reading at the end of pumping hides a steep trend, and gets a borehole approved.**
Replace the pumping readings after minute 120 with 18.5 m at minute 180, 20 m at 210 and 22 m at 240.
That is rightly `unsuitable`, with the water falling to 40.733 m. Now add one more, 19 m at minute 245,
as a test pump that falters, or a reading taken just after the stop, might give.
- The right answer is `unsuitable`, or at best `retest`. README.md carries the drawdown on "along the
  steepest trend in its late pumping". The fall of 3.5 m from minute 180 to 240 is still in the
  readings, and one reading can't show that the borehole is 17 m better.
- The program says `approve`, with no warning, and predicts 23.614 m. It sets the PVC pump's intake at
  29.2 m, where the same test without that reading has the pump draw the water down to 42.748 m.
  With 20 m as the added reading, it still approves, and predicts 28.842 m.

**2. Minor: two pumps' names may differ only in spacing.** Name the first two pumps `India Mk 2` and
`India Mk2`.
- The table should be refused, with exit code 2. NOTES.md says that "names that differ only in case or
  spacing are the same name".
- The program accepts it, approves `India Mk 2`, and says that `India Mk2` would corrode. So the wrong
  one could be bought. Two names that look just the same, as one ends in a zero-width space (U+200B),
  are accepted too.

### For the owner to decide
README.md or NOTES.md allows each of these, and each could hurt a user. The owner has already
accepted the first five.
- **An aquifer that is running out is approved.** Recovery of 12.7 m at minute 60, and 12.5 m at both
  240 and 1,440, gives `approve`, though 4,800 L lowered it by 0.5 m for good.
- **A test pump that sucks air is believed.** One rate of 60 L/min, with the level stuck at 30 m from
  minute 8, and back to 12.5 m at minute 240, gives `approve`.
- **Drawdowns pass for levels.** With a rest level of 3 m, recovery to 6.4 and 6.2 m is `unsuitable`.
  The same test entered as drawdowns is approved, with three pumps.
- **A natural fall condemns a good borehole.** Adding a recovery reading of 12.3 m a week later gives
  `unsuitable`, at 39.179 m.
- **The report can play down bad water.** Samples of 1 and 5,000 E. coli read as "is 1". Chloride of
  5,000 mg/L is approved for drinking with no advice, since the example has no limit for it.
- **Spare pipes go missing without a word** (the open question in NOTES.md). With the screen from
  25 m, the bottom at 43 m and 2 spares asked for, the report is the same as if none had been.
- **`--capacity` can say "nobody" where longer hours would serve everybody.** With 13,000 other litres,
  it gives "Capacity: nobody" and no hours. With 19.3 hours in the survey, all 250 are approved.
- **A test may be as slight as its survey allows.** With `min_minutes` and `min_readings` at 0, one
  minute of pumping with two readings is approved, and the report doesn't say what it was judged by.
- **Corrosion goes only by results named exactly `ph`.** With a limit and a result of 6.2 named `pH`,
  and a result of 7 named `ph`, the galvanised pump is accepted, above advice that the pH is 6.2.

### Also tried, with nothing found
- 2,500 random surveys against a model written from README.md and NOTES.md. The verdicts, exit codes,
  pipes, spares, levels and efforts agreed, and so did 216 capacities and the counts around them.
  Spare pipes changed nothing else in the text.
- Files that were empty, cut short, doubled, swapped or piped, or had a byte-order mark or CRLF.
  Repeated keys, misspelled fields and columns, short and long rows, control characters in a name, odd
  numbers and values of `spare_pipes`, and a full disk.
- The library from another project, with 40 pumps that tie, and a survey written to JSON and read back.
- Speed with `--capacity`. Twelve hours of logger readings with 50 pumps took at most 0.6 s. Three days
  at one a second took 10 s, 10,000 pumps 0.3 s, and 2,000 casing sections 12 s.
