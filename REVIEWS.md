# Reviews

## 2027-01-09, at d8e0ad7
Each input below is the example survey and pump table, changed as it says.

### Bugs
**1. One shallower reading at the end of pumping hides a steep trend, and gets a borehole approved.**
Replace the pumping readings after minute 120 with 18.5 m at minute 180, 20 m at 210 and 22 m at 240.
That is rightly `unsuitable`, with the water falling to 40.733 m. Now add one more, 19 m at minute 245,
as a test pump that falters, or a reading taken just after the stop, might give.
- The right answer is `unsuitable`, or at best `retest`. README.md carries the drawdown on "along the
  steepest trend in its late pumping". The fall of 3.5 m from minute 180 to 240 is still in the
  readings, and one reading can't show that the borehole is 17 m better.
- The program says `approve`, with no warning, and predicts 23.614 m. It sets the PVC pump's intake at
  29.2 m, where the same test without that reading has the pump draw the water down to 42.748 m.
  With 20 m as the added reading, it still approves, and predicts 28.842 m.

**2. Minor: two pumps' names may differ only in spacing.** Name the first two pumps `India Mk 2` and
`India Mk2`.
- The table should be refused, with exit code 2. NOTES.md says that "names that differ only in case or
  spacing are the same name".
- The program accepts it, approves `India Mk 2`, and says that `India Mk2` would corrode. So the wrong
  one could be bought. Two names that look just the same, as one ends in a zero-width space (U+200B),
  are accepted too.

### For the owner to decide
README.md or NOTES.md allows each of these, and each could hurt a user. The owner has already
accepted the first five.
- **An aquifer that is running out is approved.** Recovery of 12.7 m at minute 60, and 12.5 m at both
  240 and 1,440, gives `approve`, though 4,800 L lowered it by 0.5 m for good.
- **A test pump that sucks air is believed.** One rate of 60 L/min, with the level stuck at 30 m from
  minute 8, and back to 12.5 m at minute 240, gives `approve`.
- **Drawdowns pass for levels.** With a rest level of 3 m, recovery to 6.4 and 6.2 m is `unsuitable`.
  The same test entered as drawdowns is approved, with three pumps.
- **A natural fall condemns a good borehole.** Adding a recovery reading of 12.3 m a week later gives
  `unsuitable`, at 39.179 m.
- **The report can play down bad water.** Samples of 1 and 5,000 E. coli read as "is 1". Chloride of
  5,000 mg/L is approved for drinking with no advice, since the example has no limit for it.
- **Spare pipes go missing without a word** (the open question in NOTES.md). With the screen from
  25 m, the bottom at 43 m and 2 spares asked for, the report is the same as if none had been.
- **`--capacity` can say "nobody" where longer hours would serve everybody.** With 13,000 other litres,
  it gives "Capacity: nobody" and no hours. With 19.3 hours in the survey, all 250 are approved.
- **A test may be as slight as its survey allows.** With `min_minutes` and `min_readings` at 0, one
  minute of pumping with two readings is approved, and the report doesn't say what it was judged by.
- **Corrosion goes only by results named exactly `ph`.** With a limit and a result of 6.2 named `pH`,
  and a result of 7 named `ph`, the galvanised pump is accepted, above advice that the pH is 6.2.

### Also tried, with nothing found
- 2,500 random surveys against a model written from README.md and NOTES.md. The verdicts, exit codes,
  pipes, spares, levels and efforts agreed, and so did 216 capacities and the counts around them.
  Spare pipes changed nothing else in the text.
- Files that were empty, cut short, doubled, swapped or piped, or had a byte-order mark or CRLF.
  Repeated keys, misspelled fields and columns, short and long rows, control characters in a name, odd
  numbers and values of `spare_pipes`, and a full disk.
- The library from another project, with 40 pumps that tie, and a survey written to JSON and read back.
- Speed with `--capacity`. Twelve hours of logger readings with 50 pumps took at most 0.6 s. Three days
  at one a second took 10 s, 10,000 pumps 0.3 s, and 2,000 casing sections 12 s.

## 2027-01-09, second review, at 29e1de7
The code is as the review above found it, so its two bugs are still open. Each input is again the
example survey and pump table, changed as it says.

### Bugs
**1. A plunge in the last fifth of the test is mostly missed, and the borehole is approved.**
Replace the pumping readings after minute 120 with 16.92 m at minute 200, 17.7 at 210, 18.5 at 220,
19.3 at 230 and 20 at 240. No reading is odd: the water falls 3 m in the last 40 minutes, and is still
falling.
- The right answer is `unsuitable`, or at best `retest`. README.md carries the drawdown on "along the
  steepest trend in its late pumping". These five readings fall 39 m for each tenfold of time, which
  takes the water to about 47 m, and the main inflow is at 35 m. Neither README.md nor NOTES.md says
  that readings this late are left out of the trend.
- The program says `approve`, with no warning, and predicts 27.722 m. It sets the PVC pump's intake at
  32.05 m. Put back the example's own reading of 16.88 m at minute 180, which shows nothing wrong, and
  the same plunge is `unsuitable`, at 37.591 m.
- More readings don't always help. Read every minute after 120 along the example's curve, and then
  fall 7 cm a minute from 16.96 m at minute 220 to the stop. That is approved too, at 29.792 m.

**2. One deep early reading turns poor recovery into an approval.** Set the recovery to 16.5 m at
minute 1, 15 m at 60 and 13.8 m at 240. The water has regained 64% of the 5 m that it was down at the
stop, and that is rightly `unsuitable`. Now change the pumping reading at minute 1 to 21 m, as a test
pump that was started wide open and then throttled might give.
- The right answer is `unsuitable`, or at best `retest`. The water came back no better than before,
  and a worse reading four hours earlier can't show that it did. README.md's "regain 80% of that" can
  be read as the deepest fall, but then the rule passes water that never rises at all: see below.
- The program says `approve`, with two pumps and no warning. Mistyping minute 60's 16.4 as 26.4, in
  place of that change, is approved too. So is a test with 21 m at minute 1 and 13.8 m at every other
  pumping and recovery reading, where the water doesn't rise a millimetre in four hours of rest.

### For the owner to decide
README.md or NOTES.md allows each of these, or tells the technician not to do it.
- **A test pump that stopped early passes for a full test.** Keep the readings to minute 30, and then
  list 12.3 m at 60, 12.1 at 120, 12.05 at 180 and 12 at 240 as pumping, as a logger would after a
  breakdown. With a recovery of 12 m at minute 60, that is approved, though the "pumping" ends with the
  water at rest. The stainless pump gets a pipe fewer than on the whole test.
- **A pause in pumping condemns a good borehole.** With 13.9 m at minute 180, as after a stop to refuel,
  it is `unsuitable` at 35.978 m, and not `retest`.
- **So does timing the recovery from the pump's start.** With the example's recovery at minutes 241,
  250 and 300, it is `unsuitable` for poor recovery, with no hint of the mistake.
- **Allowing more hours can turn an approval into `unsuitable`.** Have the pumping levels go from 12.1
  to 12.9 m in steps of 0.1 and end at 14.9, with one recovery reading of 12.3 m at minute 60, the
  inflow at 24 m and 150 people. With 4 hours, the PVC pump is approved and its lowest water is
  23.593 m. With 7, it "would draw the water down to 24.267 m", though it runs for just as long.
- **A larger village can get `retest` where a smaller one runs dry.** Set the seasonal drop to 17.5 m,
  and add a copy of the stainless pump that gives 21 L/min. 450 people are `unsuitable`, but 530 send a
  crew back, while `--capacity` says that the borehole runs dry with 446.
- **`--capacity` can name a curable reason and leave out the fatal one.** With 5 E. coli and 0.5 mg/L of
  arsenic, the report ends "nobody (with 1: … treat the borehole and sample it again)". The arsenic is
  only under "Reasons".
- **A pump table that is cut short after a row's last comma loses that chloride limit,** since a blank
  means none. With pH 7 and 900 mg/L of chloride, the galvanised pump is then accepted.

### Also tried, with nothing found
- 1,500 random surveys, each made worse in one way at a time. More people, days, seasonal drop or
  clearance, fewer hours, a higher inflow or a worse recovery never gained a pump. A deeper pumping
  reading could, which is bug 2 where it is the first.
- Each kind of number in the survey below, above and finer than its range. Exponents, overflows, nulls,
  numbers in quotes, escaped keys and deep nesting.
- Misspelled or missing corrosion columns, words and decimal commas in their cells, inch marks and odd
  Unicode in names, and spreadsheet exports with other separators, encodings or empty rows.
- Wrong options and arguments, and README.md's library example from another project.
- Speed with `--capacity`. Three days of readings at one a second took 1 s with the example's pumps.
  With the 3,650 days and 500 pumps of test/large.sh it took 28 s, or 125 s if no pump reaches the
  water, but no real survey is that large. 50,000 water results or 259,200 rates took under 2 s.
