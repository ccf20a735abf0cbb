# Borehole Hand Pump Approval

This program tells a charity whether a newly drilled borehole can serve a village through the dry
season, and which hand pumps suit it. A technician gives it a survey of the borehole, which includes a
pumping test and the water's results, and a table of pump designs. It is a Stet library, with a small
command.

It gives one of three verdicts:
- `approve` means that the borehole can have a pump. The report says which pumps will do, and how many
  pipes each needs.
- `retest` means that another pumping test or water sample might clear all that stands in the way.
- `unsuitable` means that the survey rules out the borehole, or every pump in the table.

Before you rely on a verdict, read [what it can't tell](#what-it-cant-tell), and
[what is proved and what is only tested](#what-is-proved-and-what-is-only-tested).

## Judging a borehole
In this folder, build the command, and give it a survey and a pump table.

```sh
stet build
tmp/main examples/survey.json examples/pumps.csv
```

```text
Verdict: approve

The village needs 6000 L a day, or 10 L/min.
At that rate, the water is predicted to fall to 19.202 m.

Acceptable pumps:
- Lever with PVC pipe: 8 pipes of 2.85 m, intake at 23.5 m, lowest water 20.668 m, effort 167 N
- Deep lever with stainless pipe: 8 pipes of 3 m, intake at 24.4 m, lowest water 19.699 m, effort 93 N

Pumps not accepted:
- Lever with galvanised pipe: would corrode at pH 6.2; it needs at least 6.5
- Direct action: needs its intake at 24.4 m, and reaches 15 m

Advice:
- ph is 6.2, and should be at least 6.5 and at most 8.5
```

The command exits with 0 for `approve`, 1 for `retest` or `unsuitable`, 2 for input that it can't
use, and 3 if the report couldn't be written. **The examples' pumps and water limits are
illustrations.** Use the makers' figures, and the standard that applies to you.

## What to supply
**Measure every depth down from where the pump's first pipe will hang.** If the readings were taken
from the ground, add the height of the pump stand. **Give levels, and not drawdowns, and keep
measuring the rate until the pump stops.** Either mistake can get a poor borehole approved. A survey
is refused if any pumping or recovery reading is more than 0.5 m above the rest level, as drawdowns
often are.

The survey is JSON. Start from [examples/survey.json](examples/survey.json), which has every field
but `spare_pipes`.

| Part | What it holds |
|-|-|
| `borehole` | The casing from top to bottom, in `plain`, `screen` or `open` sections, and the depth of the main water strike |
| `test` | The rest level, each measured rate, and the levels during pumping and recovery. Pumping is timed from the pump's start, and its last reading is the stop. Recovery is timed from the stop |
| `criteria` | What an adequate test must show. It is optional, and "How it decides" gives the defaults |
| `dry_season` | Its days, and how much further the rest level would fall after the day of the test |
| `village` | People, litres for each, any other litres, and the hours of pumping in a day |
| `water` | Limits and results, matched by name and in the same unit. A limit is required unless `is_required` is false. One whose failure can be treated, as for bacteria, may have `is_curable` set to true. Corrosion goes by the results named `ph` and `chloride_mg_l`. For "below detection", enter the detection limit, or 0 for a count |
| `clearances` | The margin of water above the intake, the room to leave below it, and any [spare pipes](#spare-pipes) |

The pump table is CSV, like [examples/pumps.csv](examples/pumps.csv). `cylinder_m` is from the end of
the last pipe to the intake, `width_mm` is the widest part below ground, and `max_depth_m` is the
deepest that the intake may be. Leave a corrosion limit blank if the pump has none.

## How it decides
The drawdown is how far pumping takes the water below its rest level. The main inflow is the depth of
the main water strike, and a borehole runs dry if its water would fall below that.

1. **The test** must last 240 minutes, and have 10 readings, with one from half to four fifths of the
   way through. Its slowest rate must be within 10% of its fastest, and enough for the village. The
   level must fall, and then regain 80% of the drawdown at the last pumping reading, in as long as it
   was pumped. Water that is at most 0.05 m below the rest level has come back, whatever share the
   survey asks for, though what is left still counts in the trend. A recovery reading at minute 0 is
   accepted, but never shows that the water came back.

   Recovery goes by the last reading within as long as the pumping lasted, so water that came back and
   fell again by then hasn't recovered. It is poor only if a reading at or after the end of that time
   shows the water still down. If the readings leave it unclear, the test is flawed.

   The water must not rise during pumping. The test is flawed if a pumping reading is above an earlier
   one both by more than 0.2 m and by more than `max_rate_spread_percent` of that earlier one's
   drawdown. Readings before minute 10, while the rate is being set, are left out of this check. The
   first such reading is named, after the test's other flaws.

   No pumping reading may be below the main inflow, though one may be at it. A retest can clear that,
   and the predicted level and any poor recovery are still reported. The reason is left out if the
   borehole runs dry anyway.
2. **The lowest level** is the rest level, plus the seasonal drop, plus the drawdown from pumping
   each day's water in one run, every day of the season. That drawdown is the test's deepest, carried
   on along the steepest trend in the second half of its pumping or in its recovery (the Cooper-Jacob
   method), and scaled to the rate. It is worked out for the village's rate and for each pump's, and
   must not be below the main inflow.

   The pumping gives a trend for every reading from half way on, but the last. Each runs to the
   deepest level read after it, as if that were read at the stop. A reading later than nine tenths of
   the way counts as taken at nine tenths.
3. **The water** must have a result for each required test, and every such result must pass. A failure
   is final unless its limit is curable.
4. **A pump** must be fast enough for the village. It must be no faster than the test, since drawdown
   can grow faster than the rate does. It gets the fewest whole pipes that put its intake below its
   lowest level by the margin, clear of the bottom, with its cylinder not beside a screen. There it
   must pass the casing, and be within its reach, effort and corrosion limits. Any spare pipes are
   added after that.

The verdict is `approve` if the first three hold and a pump suits. It is `retest` if all that stands
in the way is a missing result, a curable failure, or a test that was flawed, was too slow for the
village or the pump, or went below the inflow. Otherwise it is `unsuitable`.

### When there is no forecast
A test that is flawed, or too slow for the village, gives no predicted level. It can still show that
the borehole runs dry, or that no pump could work, so that nobody is sent back for nothing.

**The best-case level** is the least that the water would fall to, on the kindest view of any test. It
is the rest level, plus the whole seasonal drop, plus the deepest drawdown during pumping, or 0 if
there was none. If the fastest measured rate was above the village's, the drawdown is first scaled down
by the village's rate ÷ the fastest rate. It is never scaled up. The best-case level never changes the
answer for the village, or a pump, that has its own forecast.

**A flawed test goes by the best-case level.** If that is below the main inflow, and not just at it,
the verdict is `unsuitable`. So a hole that was emptied at the village's rate is turned down, while one
that was emptied by a much faster pump can get a `retest`.

**A test that has no flaw, but is too slow for the village, goes by the level at its own rate.** That
level is worked out for pumping at the test's slowest rate, for the village's hours each day, since the
village would take the water at least that low. If it is below the main inflow, the borehole runs dry.
Otherwise pumps are tried at that level. It approves nothing, and the report doesn't call it a
predicted level.

**A pump has no forecast of its own if the test was flawed, or slower than the pump.** It can't be
approved, but it can still be ruled out, by these steps in order:
1. The best-case level is worked out with the pump's flow in place of the village's rate. If that, or
   the village's predicted level, is below the main inflow, the pump "would draw the water below the
   main inflow".
2. The pump is tried for room, reach, width and effort, with the water at the village's predicted
   level. If the test was only too slow, it is tried at the level for the test's own rate, and if the
   test was flawed, at the rest level plus the seasonal drop.

With no pump left, the verdict is `unsuitable`. A `retest` means that some pump may fit, and not that
it will.

## What it can't tell
- **Readings can't tell noise from a trend,** so noise late in the pumping deepens the forecast. On
  the example, a dip of 0.3 m in the last ten minutes takes it from 19.202 m to 23.577 m.
- **A plunge in the last minutes is understated,** since it is spread over the last tenth of the test.
  If the water is falling fast at the end, keep pumping.
- **Allowing more hours can deepen a steep forecast.** The village is then taken to draw more slowly
  for longer, which on a steep trend takes the water lower, and no pump's level is put above the
  village's. So more hours can turn an approval into `unsuitable`, though the pump runs just as long.
- **Readings can't tell a natural fall from an aquifer that is running out.** Either steepens the
  trend. So a small, closed aquifer can be approved though the village would soon empty it, and a
  natural fall that is read a week later can make a good borehole `unsuitable`.
- **A test pump that sucks air above the inflow isn't noticed.** The level holds at its intake, and
  the listed rates are believed.
- **A test pump that falters is only noticed if the water rises enough,** from minute 10 on. One that
  slows just enough to hold the level is believed, and so is one that stopped before minute 10.
- **Recovery that is timed from the pump's start can condemn a good borehole.** The water then seems to
  have come back hours later than it did. With 240 minutes added to each of its recovery times, the
  example is `unsuitable` for poor recovery, and the report gives no hint of the mistake.
- **Drawdowns can pass for levels if the rest level is shallow,** since none is then far above it.
- **The forecast can't foresee a neighbour's pumping,** or a boundary that the test never reached.

## Spare pipes
In a bad year the water falls further than anyone allowed for. To hang more pipes than the fewest that
would do, add `spare_pipes` to the survey's `clearances`. It is a whole number from 0 to 10. If it is 0
or left out, each pump gets the fewest pipes, and the report doesn't mention spares. This asks for 3.

```sh
sed 's/"above_bottom_m": 3/&, "spare_pipes": 3/' examples/survey.json > tmp/spares.json
tmp/main tmp/spares.json examples/pumps.csv | grep spare
```

```text
- Lever with PVC pipe: 11 pipes of 2.85 m (3 spare), intake at 32.05 m, lowest water 20.668 m, effort 183 N
- Deep lever with stainless pipe: 10 pipes of 3 m (2 spare of 3 asked for), intake at 30.4 m, lowest water 19.699 m, effort 101 N
```

Each line gives the total, and its intake and effort are those of all the pipes. So do the lines under
`--capacity`. Spare pipes never change the verdict, which pumps are accepted, the lowest water or how
many people can be served. A depth or an effort that is quoted against a pump counts none.

**A pump gets fewer spares than you asked for if that many wouldn't fit,** and the brackets then say
so, even if it gets none. It gets the most that leave it clear of the bottom, with its cylinder not
beside a screen, narrower than the casing, and within its reach and effort. Above, a third spare would
put the stainless pump's intake in the screen. Asking for 6 gives it all 6, and hangs it below the
screen.

## How many people it can serve
With `--capacity`, the command prints the usual report, exits with the same code, and adds how many
people can be served. Here the example's village has grown to 450 people.

```sh
sed 's/"people": 250/"people": 450/' examples/survey.json > tmp/larger.json
tmp/main --capacity tmp/larger.json examples/pumps.csv
```

```text
Verdict: unsuitable

The village needs 10400 L a day, or 17.34 L/min.
At that rate, the water is predicted to fall to 21.553 m.

Pumps not accepted:
- Lever with PVC pipe: gives 16 L/min, less than the village needs
- Lever with galvanised pipe: gives 15 L/min, less than the village needs
- Lever with galvanised pipe: would corrode at pH 6.2; it needs at least 6.5
- Deep lever with stainless pipe: gives 12 L/min, less than the village needs
- Direct action: needs its intake at 24.4 m, and reaches 15 m

Advice:
- ph is 6.2, and should be at least 6.5 and at most 8.5

Capacity: 413 people
The borehole alone would allow 522 people (with 523: the test pumped 20 L/min, less than the village needs).
The whole village could be served by pumping 10.9 hours a day.

Capacity of each pump:
- Lever with PVC pipe: 413 people, 8 pipes of 2.85 m, intake at 23.5 m, lowest water 21.122 m, effort 170 N (with 414: gives 16 L/min, less than the village needs)
- Deep lever with stainless pipe: 304 people, 8 pipes of 3 m, intake at 24.4 m, lowest water 19.842 m, effort 93 N (with 305: gives 12 L/min, less than the village needs)
- Lever with galvanised pipe: nobody (with 1: would corrode at pH 6.2; it needs at least 6.5)
- Direct action: nobody (with 1: needs its intake at 24.4 m, and reaches 15 m)
```

**An installation here is only for the number of people beside it,** at the survey's hours. It is
given even if the village was turned down, and is no approval for a larger one. To install for any
other number, or for longer hours, put that in the survey and go by the usual report.

Each figure comes from the usual rules, with only the people changed, or only the hours. Other litres
stay as they are.
- **A pump's capacity** is the most people for whom it would be approved. The brackets give its first
  objection with one more. The largest comes first, and ties keep the table's order.
- **The line that begins "Capacity:"** is the largest of those. If no pump serves anyone, it is
  "unknown until a retest" where a village of 1 would get `retest`, and otherwise "nobody".
- **The borehole alone** allows the most people for whom the report would list no "Reasons". If that
  is more than any pump's capacity, a better pump may help.
- **The line about hours** appears if the village isn't approved. It gives the fewest hours, in tenths
  and up to 24, with which it would be, or says that longer hours wouldn't serve it.

If even a village of 1 has a reason against it, such as a flawed test or unsafe water, only the
"Capacity:" line is added, with that reason. A count stops at 1000000 people, and then has no brackets.

**The one reason that `--capacity` names may be curable while another isn't,** since it is only the
first. With both bacteria and too much arsenic, it says to treat the borehole and sample it again,
which wouldn't be enough. Read all of the "Reasons" in the usual report.

## Using the library
In another Stet project, run `stet add THIS_FOLDER charity/borehole`, with this folder's path in place
of `THIS_FOLDER`. Then call `assess` with a `Survey` and a `PumpTable`. It uses no files, and returns
the verdict and each reason as data. [borehole.stet](borehole.stet) lists the types.

```stet
import charity/borehole { PumpTable, Survey }

pub fn pipes_to_order(survey: Survey, pumps: PumpTable) -> List<Text> {
  :approve(installations) = borehole.assess(survey, pumps).verdict else return []
  installations.map(planned => "{planned.pump.name}: {planned.pipes}")
}
```

An `Installation`'s `pipes` is the total, and `spare_pipes` is how many of them are spare.
`measure_capacity` takes the same arguments as `assess`, and returns all that `--capacity` prints as a
`Capacity`.

## What is proved, and what is only tested
The compiler has shown that a proved rule holds for every input. A tested one has only been tried on
examples, or on generated inputs. Two limits apply throughout:
- **The predicted level isn't proved to be right.** It is proved to allow for the seasonal drop and the
  test's drawdown, but what a season of pumping adds is only tested. The proofs would still hold if
  that were nothing, or far too much.
- **The printed report isn't proved to be right.** That it gives the library's verdict and figures is
  only tested.

### Proved of the verdict
These hold whenever `assess`, which does the judging for the command too, gives an answer.
- An approved intake is below the predicted lowest level by at least the margin.
- Its depth is a whole number of pipes plus the cylinder. It leaves the room that was asked for above
  the bottom, the cylinder isn't beside a screen, and the pump is narrower than all the casing above it.
- Nothing is approved with a failed or missing required water test.
- Nothing is approved on a test that was too short, sparse or unsteady by the survey's `criteria`,
  however lax they are, or that was slower than the village needs, or showed no drawdown. Steadiness
  and speed go by the rates that are listed, even if there is only one.
- Nothing is approved on a test whose water rose during pumping by more than "How it decides" allows.
  Such a test gives no predicted level, and is never said to show poor recovery.
- Nothing is approved on a test with a pumping reading below the main inflow. That is given as a
  reason exactly when there is such a reading and the borehole isn't found to run dry.
- Nothing is approved unless the water came back in as long as it was pumped. The last recovery reading
  in that time must be after minute 0, and have regained the survey's share of the drawdown at the
  stop or be at most 0.05 m below rest. Poor recovery is only reported if a reading at or after the end
  of that time shows that the water wasn't back.
- No pumping reading but the last changes whether the water counts as back.
- The level that is predicted for the village, or for an approved pump, is at least as deep as the rest
  level, plus the whole seasonal drop, plus the test's deepest drawdown scaled to the village's or the
  pump's rate. For an approval, neither level is below the main inflow.
- An approved pump is fast enough for the village, no faster than the test, and within its reach,
  effort and corrosion limits. Its stated effort is the least whole number of newtons that bears the
  rods and the water, through the lever and less friction.
- A borehole that meets every rule is approved if a pump suits it, with each pump that does, on the
  fewest pipes apart from its spares.
- A pump gets the most spare pipes that fit, and never more than were asked for. The rules above on its
  depth, width, reach and effort count them.
- The verdict is `unsuitable` exactly when the borehole is ruled out, or every pump is. Whatever is
  neither approved nor ruled out gets `retest`.
  - A borehole is ruled out by running dry, by poor recovery in an adequate test, or by a failed
    required water test that isn't curable.
  - A pump is ruled out if it is too slow, a result is beyond its corrosion limits, or its forecast
    leaves it no place to work. One with no forecast goes by the two steps in "When there is no
    forecast".
- A borehole is always `unsuitable` if the best-case level is below the main inflow. That level never
  rules out a village or a pump that has its own forecast.
- A flawed or slow test gives no predicted level. Running dry is a reason against a flawed one exactly
  when the best-case level is below the inflow, and against one that is only slow exactly when the
  level at its own rate is.
- A `retest` is only given if some pump could be installed with the water at the rest level plus the
  seasonal drop, and the best-case level at that pump's flow isn't below the main inflow.
- Each rejected pump has a reason, and so does each verdict other than `approve`.

### Proved of the capacity
`measure_capacity` tries copies of the survey with other people or hours. That nothing else changes in
those copies is only tested. Given that, this is proved for each call that returns:
- With a pump's capacity in the survey, `assess` approves that pump with the very same installation.
  With one more person it doesn't, unless the count stopped at 1000000.
- Nobody is counted on an inadequate test, or with a failed or missing required water test. The
  counts are given exactly when a village of 1 has no reason against it.
- Where they are given, every pump is listed, largest first, and the overall capacity is the largest.
  A pump's capacity is at least the village's size exactly when that pump is approved for the village.
- With the borehole's own count there is no reason against it, and with one more there is, unless the
  count stopped.
- The longer hours are the fewest above the survey's that get the village approved, and are only said
  not to help if none up to 24 would.

### Also proved
- For a village of any size, spare pipes never change the verdict, which pumps are approved, or
  whether there is a reason against the borehole.
- A village that is too large for its test never gets `retest` where fewer people get `unsuitable`,
  given that their predicted level is no deeper than the level at the test's own rate. That it never
  is deeper is only tested.
- `assess` and `measure_capacity` always end, and can only panic at the check on the forecast that is
  named below.
- Apart from `--help`, the command exits with 0 only if the files that it read were approved, and
  with 1 only if they got another verdict. In both cases its output begins with the whole usual
  report. That holds with or without `--capacity`.

### Only tested
- **The drawdown that the season adds to the test's is only tested, and so is the predicted level
  itself.** It is compared with a plain version on generated readings, and with Theis's exact solution
  for an ideal aquifer, but not with any real borehole. Tests check that a longer season, more people
  or a worse recovery never gives a shallower level, and that a fall late in the test is repeated in a
  longer run. The level at a slow test's own rate is compared with the plain version too.
- The constants and units in the formula for effort are only compared with the formula in SI units.
- The rest of the reasons that are given, their order and figures, and the advice are only tested.
- **It is only tested that a capacity is the very largest count that passes.** One more person is
  proved to fail, but rounding can let a still larger count pass. Capacities are compared with trying
  every count, on generated surveys. So are the reasons in brackets, the order of ties, and the choice
  between "nobody" and "unknown until a retest".
- It is only tested that the counts and hours under `--capacity`, and each reason and objection, come
  out the same with spare pipes as without.
- The defaults, the reading of the files, and the other exit codes are only tested.

### Checked at run time
- Ranges, the order of readings, that no level is below the bottom or over 0.5 m above rest, and a
  survey's other conditions are checked as it is read or built. The proofs rely on them.
- Each forecast checks that the season's added drawdown is not negative, and is small enough to add
  up. It panics otherwise, which the ranges should make impossible.

## Changing the program
[src/approval.stet](src/approval.stet) does the judging, and [src/capacity.stet](src/capacity.stet)
searches by judging again. [src/rules.stet](src/rules.stet) states the rules that both are proved to
follow, and src/proofs/ has the proofs that compare one answer with another. [NOTES.md](NOTES.md) lists
the rules that must always hold, and the finer ones that this page leaves out.

Check a change with `stet prove --thorough`, and then `stet test --thorough --scripts`, which also runs
the examples on this page.
