# Notes

## Open questions
- **Should a test pump that stops before minute 10 be noticed?** Readings before minute 10 are left out
  of the check for a rise, but still show that the level fell. So the example is approved with every
  reading from minute 15 on at the rest level, though nothing was pumped for nearly four hours. For now
  the rule is as it was given. Asking for some drawdown at the last pumping reading would catch it.

## Rules that must always hold
1. An approved intake lies below the predicted lowest water level by at least the supplied margin.
2. An installation, with its spare pipes, uses whole pipes and fits inside the borehole, clear of the
   bottom and the screens.
3. Water with a failed or missing required test is never approved.
4. No borehole is approved on an inadequate pumping test.
5. The predicted lowest level allows for the whole seasonal drop, and for the drawdown that the test
   showed.
6. No pump is accepted beyond its reach, effort or corrosion limits, or if it can't lift the
   village's water in a day. Its spare pipes count towards its reach and effort.
7. A borehole that passes everything, and has a pump that suits it, is approved.
8. Nobody is sent to retest a borehole whose readings already show, by the sum in README.md, that it
   runs dry.
9. A test that is slower than the village needs never leads to approval.
10. That sum never changes the answer for the village, or a pump, that has its own forecast.
11. No borehole is approved on a test that took the water below the main inflow.
12. Nobody is sent to retest unless some pump could be installed with the water at the rest level
    plus the seasonal drop.
13. Trying a pump that has no forecast of its own never changes an approved installation.
14. A pump's capacity is never a guess. With that many people in the survey, the usual report approves
    that pump with the very same installation, and with one more, it doesn't.
15. Nobody is counted as served on an inadequate test, or with a failed or missing required water test.
16. `--capacity` never changes the usual report, or the exit code.
17. Spare pipes never change the verdict, which pumps are accepted, or how many people can be served.
18. The intake and the effort on a line are those of all the pipes on that line.
19. A survey that asks for no spare pipes gets the fewest pipes, and no mention of spares.
20. No borehole is approved on a test whose water rose during pumping by more than README.md allows.
21. No pumping reading but the last changes whether the water counts as back.
22. A village that is too large for its test never gets `retest` where fewer people get `unsuitable`.

## Other rules
- The defaults for an adequate test are ours, and come from no national standard.
- `approve` always means approval for drinking. There is none for any other use.
- A failed required water test means `unsuitable`, unless its limit is marked curable, as one for
  bacteria might be. That, or a missing one, means `retest`.
- The survey alone says which water tests are required, and how far the water falls in the dry
  season. No limits and no regional figures are built in. So water with 5,000 mg/L of chloride is
  approved, with a pump that withstands it, unless the survey sets a limit. The example doesn't.
- A pump that is faster than the test needs a retest, unless it is ruled out, since drawdown can grow
  faster than the rate does.
- In the usual report, only an approval lists acceptable pumps and depths. The other verdicts give
  reasons alone. `--capacity` gives each pump's installation for its own capacity, whatever the verdict.
- If rounding lets two counts each pass while the next fails, a capacity may be either, and
  "nobody" is such a count if 1 fails. But it is at least the village's own size if that passes, and
  less than it if not.
- Longer hours aren't tried if even a village of 1 has a reason against it, though they might cure a
  test that was too slow for the other litres alone.
- Counts of people are printed without commas.
- A flawed test's readings make a borehole `unsuitable` only by the sum for a dry borehole, at the
  village's rate or the pumps', and never for poor recovery. The sum uses the village's rate as it is
  reported, rounded up to 0.01 L/min, and is not itself rounded. One deep pumping reading is enough,
  and recovery readings don't count.
- When that sum, or the level at a slow test's own rate, rules out a borehole with no predicted level,
  its reason follows the test's and comes before the water's. Each pump that is fast enough "would draw
  the water below the main inflow". The library's `runs_dry` and `draws_below_inflow` then hold no
  level. Nor does `draws_below_inflow` for a pump that is faster than the test.
- Poor recovery and a reading below the inflow aren't flaws, so a slow test with either still gets the
  level at its own rate. That level is only printed where a pump has no room below it.
- The verdict is `unsuitable`, even with a flawed test, if every pump is ruled out. So it speaks of
  this borehole with this pump table.
- The depth and effort that are quoted against a pump with no forecast of its own are the least that
  it would need.
- Poor recovery is `unsuitable` only if a reading shows it at or after the pumping's length of time.
  If the readings leave it unclear, the verdict is `retest`.
- The recovery's trend comes from two readings: the last within the pumping's length of time, and
  the last of all. One at minute 0 shows no trend. A day's run that is shorter than the test still
  gets all of the test's drawdown, scaled to its rate.
- Water that never quite comes back only steepens the trend, and the loss isn't carried on in a
  straight line. The last reading counts however late it is, even if it shows a natural fall.
- Recovery is judged by the last reading within the pumping's length of time, so water that came back
  and fell again by then hasn't recovered.
- The borehole is credited with the slowest rate that was measured, except in the sum for a dry
  borehole.
- Where a water test was repeated, the worst result counts, though the report quotes the first one
  that failed. After a treatment, supply only the new results.
- A value that equals a limit passes, but a pump must be narrower than the casing.
- A pump with a corrosion limit isn't accepted without the result for it.
- A cylinder may hang in open rock, or in plain casing below a screen. It may touch a screen's end,
  but screens that meet count as one.
- Only where the cylinder ends up counts, so spare pipes may take it right past a screen. A pump never
  gets more spares than were asked for, even if one more would clear the screen.
- A rejected pump is given the first obstacle that was found, and each of its corrosion risks.
- Predicted levels round down the hole to the millimetre, and effort rounds up to the newton.
- A survey is refused, with no verdict, if it has an unknown field, a margin of 0, a level below the
  bottom, no screen or open section at or below its main inflow, no required water test, or a result
  whose name matches no limit (apart from `ph` and `chloride_mg_l`).
- A pump table is refused if it is empty, or repeats a column's heading or a pump's name. Names that
  differ only in case or spacing are the same name. Its extra columns are ignored.
- Numbers are refused, and never rounded, if they are too fine or far beyond any hand pump: depths
  go by millimetres to 2,000 m, a pipe is 0.1 to 100 m, and a dry season is at most 3,650 days. The
  message gives the range.
- `spare_pipes`, like the other whole numbers, is refused if it is written with a point, even as `1.0`.
