# Notes

## Rules that must always hold
1. An approved intake lies below the predicted lowest water level by at least the supplied margin.
2. The predicted lowest level allows for the whole seasonal drop, and for the drawdown that the test
   showed.
3. An installation uses whole pipes and fits inside the borehole, clear of the bottom and the screens.
   Its intake and effort are those of all its pipes, including the spare ones.
4. No pump is accepted beyond its reach, effort or corrosion limits, or if it can't lift the
   village's water in a day.
5. Nothing is approved, and nobody is counted as served, with a failed or missing required water test.
6. Nothing is approved, and nobody is counted as served, on a pumping test that was inadequate, was
   slower than those people need, took the water below the main inflow, or in which the water rose by
   more than README.md allows.
7. No pumping reading but the last changes whether the water counts as back.
8. A borehole that passes everything, and has a pump that suits it, is approved.
9. Nobody is sent to retest if the best-case level in README.md is below the main inflow, or if no
   pump could be installed with the water at the rest level plus the seasonal drop. The best-case level
   never overrules the village's, or a pump's, own forecast.
10. A village that is too large for its test never gets `retest` where fewer people get `unsuitable`.
11. A pump's capacity is never a guess. With that many people in the survey, the usual report approves
    that pump with the very same installation, and with one more, it doesn't.
12. `--capacity` never changes the usual report, or the exit code.
13. Spare pipes never change the verdict, which pumps are accepted, or how many people can be served.

## Other rules
### The pumping test and the forecast
- The defaults for an adequate test are ours, and come from no national standard.
- The borehole is credited with the slowest rate that was measured, except in the best-case level.
  That level uses the village's rate as it is reported, rounded up to 0.01 L/min, and is not itself
  rounded.
- The recovery's trend comes from two readings: the last within the pumping's length of time, and
  the last of all, however late it is. One at minute 0 shows no trend.
- Water that never quite comes back only steepens the trend, and the loss isn't carried on in a
  straight line.
- A day's run that is shorter than the test still gets all of the test's drawdown, scaled to its rate.
- Poor recovery and a reading below the inflow aren't flaws, so a slow test with either still gets the
  level at its own rate. That level is only printed where a pump has no room below it.
- Predicted levels round down the hole to the millimetre.

### Water
- `approve` always means approval for drinking. There is none for any other use.
- The survey alone says which water tests are required, and how far the water falls in the dry
  season. No limits and no regional figures are built in. So water with 5,000 mg/L of chloride is
  approved, with a pump that withstands it, unless the survey sets a limit. The example doesn't.
- Where a water test was repeated, the worst result counts, though the report quotes the first one
  that failed. After a treatment, supply only the new results.

### Pumps
- A value that equals a limit passes, but a pump must be narrower than the casing.
- A pump with a corrosion limit isn't accepted without the result for it.
- A cylinder may hang in open rock, or in plain casing below a screen. It may touch a screen's end,
  but screens that meet count as one.

### The report
- In the usual report, only an approval lists acceptable pumps and depths. The other verdicts give
  reasons alone.
- A rejected pump is given the first obstacle that was found, and each of its corrosion risks. If it
  has no forecast of its own, a depth or an effort that is quoted is the least that it would need.
- When a borehole with no predicted level runs dry, that reason follows the test's and comes before the
  water's. Each pump that is fast enough "would draw the water below the main inflow". The library's
  `runs_dry` and `draws_below_inflow` then hold no level. Nor does `draws_below_inflow` for a pump
  that is faster than the test.

### Capacity
- If rounding lets two counts each pass while the next fails, a capacity may be either, and
  "nobody" is such a count if 1 fails. But it is at least the village's own size if that passes, and
  less than it if not.
- Longer hours aren't tried if even a village of 1 has a reason against it, though they might cure a
  test that was too slow for the other litres alone.
- Counts of people are printed without commas.

### Input that is refused
- A survey is refused, with no verdict, if it has an unknown field, a margin of 0, a level below the
  bottom, no screen or open section at or below its main inflow, no required water test, or a result
  whose name matches no limit (apart from `ph` and `chloride_mg_l`).
- A pump table is refused if it is empty, or repeats a column's heading or a pump's name. Its extra
  columns are ignored.
- Two pumps have the same name if they have the same words, whatever their case, however an accent
  was typed, and whatever spaces are around or between the words. So `India Mk 2` and `india  MK 2`
  are one name, but `India Mk 2` and `India Mk2` are two pumps. A zero-width space isn't taken for a
  space, so it makes another name.
- Numbers are refused, and never rounded, if they are too fine or far beyond any hand pump: depths
  go by millimetres to 2,000 m, a pipe is 0.1 to 100 m, and a dry season is at most 3,650 days. The
  message gives the range.
- `spare_pipes`, like the other whole numbers, is refused if it is written with a point, even as `1.0`.
