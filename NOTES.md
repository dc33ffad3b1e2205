# Notes

## Open questions
SPEC.md is a brief, so these were decided here. The owner may want another answer.

- **Is it enough that the smoke has passed when the forecast ends?** Today it is, so a forecast for
  the daytime alone can rate a noon burn. But a turn of the wind in the missing hours could bring
  smoke back, and so taking an hour out of a forecast can make a start favorable. `--follow 1440`
  rates a start only if there's a forecast for a whole day after the fire, and could be the default.
- **Should the winds be closer together?** Only the tested winds count, as SPEC.md says, and they're
  5° apart unless `--shift-step` is given. Steps of 1° found up to 1.1 times the smoke at a home in
  class C, 1.2 times in D, and twice as much in F. They'd test 41 winds in place of 9.
- **Should a reading allow for what falls between samples?** Today it doesn't, which falls a little
  short of rule 4, so a start that's just within a limit could be just over it. A road can read 3%
  lower than a home that stands on it. And at a large unit's own edge, puffs deepen faster than
  they're sampled: beside 160 acres a home read up to 10% low and a road 5%, and beside 640 acres
  23% and 16%. Closer samples would be slower, and a margin would raise every reading.
- **Does every place need its own exact sum?** SPEC.md says that the command "sums every puff at
  every place with SIMD". That's taken to define the answer. Every puff is counted at every place,
  but as part of an upper bound, and only a place that could be the limiting one gets an exact sum.
  The report is the same. If the sentence is meant as the way to compute it, `plan.make` can call
  `rating.rate` again, which takes about two minutes for a neighborhood's week.
- **What is a limit?** Micrograms of fine smoke (PM2.5) per cubic meter from this burn alone,
  averaged over a few minutes. Each place has its own. Smoke that's already in the air isn't added.
- **Which hours does a start need a forecast for?** Every hour in which its smoke is followed, which
  is well past the end of the fire. So the last starts of a forecast can't be rated.
- **How far is the wind shifted?** As far as the user says, and at steps in between, since a narrow
  plume could pass between two winds. Only its direction is varied, and not its speed.

## Rules that must always hold
1. All of a unit's smoke is counted. Its whole grams are divided exactly among its puffs.
2. A start is listed as favorable only if every place is within its limit in every tested wind.
3. An hour without a forecast is never treated as clear.
4. No smoke slips past a place uncounted: not between two minutes, not between two points of a road,
   and not by arriving after the fire is out.
5. A start is never ranked above one that's further within the limits, and the place that's named
   beside it is the one that's nearest to its limit, or furthest over.
6. A mistake in my files is reported with its file and line, and is never guessed at.

## Other rules
- Smoke is followed for a day after the last unit is out, and then until it has passed: every puff
  is four of its widths beyond the farthest place, with no present wind to bring it back. What would
  come back after that isn't counted.
- If a missing hour comes first, the start is rated only if the `--follow` time is up and the smoke
  has passed just as that hour begins. It isn't enough that it had passed earlier.
- So one very distant place can leave every start unrated. The summary gives its distance.
- A forecast row with an empty weather cell is an hour without a forecast. An hour with no row is one
  too, and no start is tried or listed in it.
- A start that runs into a missing hour isn't rated, even if it was already over a limit.
- Forecast rows may come in any order, but an hour can't be listed twice. Clock changes aren't known,
  so spring's skipped hour is a gap, and only one of fall's repeated hours can be given.
- A unit smokes evenly while it burns. To allow for smoldering, add a row for it with a later time.
- Puffs grow by Briggs's curves for open country. In a calm they stay put, but still spread as they
  would at 1 meter a second.
- Smoke can't rise above the mixing height, and a falling mixing height doesn't squeeze older smoke.
- A puff adds nothing where it has thinned to a trillionth of what's at its center.
- A road's smoke is that of its worst point. Smoke that crosses between two points can read up to
  about 3% low.
- Smoke and shares of a limit are rounded up, and shares are compared to a tenth of a percent. Tied
  starts go in order of time. For the limiting place, a tie goes to the smaller shift, then to the
  counterclockwise one, and then to the place that's first in the file.
- The files have to be UTF-8. One in another encoding is refused at its first line that isn't.
- Numbers are refused outside generous ranges: 0.1 to 100,000 acres, up to 100 tons an acre and 100
  grams a kilogram, up to a day to light a unit and a day to burn it, winds up to 100 mph, and
  heights up to 30,000 feet, with a mixing height of at least 10.
