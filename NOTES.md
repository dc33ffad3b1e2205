# Notes

## Open questions
SPEC.md is a brief, so these were decided here. The owner may want another answer.

- **What is a limit?** Micrograms of fine smoke (PM2.5) per cubic meter from this burn alone,
  averaged over a few minutes. Each place has its own. Smoke that's already in the air isn't added.
- **Which hours does a start need a forecast for?** Every hour in which its smoke is followed, which
  is well past the end of the fire. So the last starts of a forecast can't be rated.
- **How far is the wind shifted?** As far as the user says, and at steps in between, since a narrow
  plume could pass between two winds. Only its direction is varied, and not its speed.

## Rules that must always hold
1. All of a unit's smoke is counted. Its whole grams are divided exactly among its puffs.
2. A start is listed as favorable only if every place is within its limit in every tested wind.
3. An hour without a forecast is never treated as clear.
4. No smoke slips past a place uncounted: not between two minutes, not between two points of a road,
   and not by arriving after the fire is out.
5. A start is never ranked above one that's further within the limits, and the place that's named
   beside it is the one that's nearest to its limit, or furthest over.
6. A mistake in my files is reported with its file and line, and is never guessed at.
