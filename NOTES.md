# Notes

## Open questions
SPEC.md is a short brief, so these were decided without the owner. A hydrogeologist should confirm
them before the verdicts are relied on.

1. **What makes a test adequate?** The brief gives no figures. The defaults in README.md are ours,
   come from no national standard, and can be set in each survey.
2. **Is there approval for anything but drinking?** We assume not: `approve` always means drinking.
3. **Does a failed water test mean `retest` or `unsuitable`?** `unsuitable`, unless its limit is
   marked curable, as one for bacteria might be. A missing one means `retest`.
4. **Who says which water tests are required, and how far the water falls in the dry season?** The
   survey does. No limits and no regional figures are built in.
5. **May a pump draw faster than the borehole was tested?** We say no, and ask for a retest, since
   drawdown can grow faster than the rate does.

## Rules that must always hold
1. An approved intake lies below the predicted lowest water level by at least the supplied margin.
2. An installation uses whole pipes and fits inside the borehole.
3. Water with a failed or missing required test is never approved.
4. No borehole is approved on an inadequate pumping test.
5. The predicted lowest level allows for the whole seasonal drop, and for the drawdown that the test
   showed.
6. No pump is accepted beyond its reach, effort or corrosion limits, or if it can't lift the
   village's water in a day.
7. A borehole that passes everything, and has a pump that suits it, is approved.
