# Notes

## Open questions
- Is rule 4's three quarters needed for a burn of just a few minutes too? In a million made-up
  readings after a turn, 21 fell short, the worst at half, and all from burns of 6 minutes or less.
  Half of those were just beyond close to a large unit with the most fuel allowed. Smoke is sampled
  too seldom there in any wind, and steady readings have to stay as they are. None fell short in
  300,000 from burns of 10 to 30 minutes.

## Rules that must always hold
1. All of a unit's smoke is counted. Its whole grams are divided exactly among its puffs, and a
   puff's among any pieces that it's cut into.
2. A start is listed as favorable only if every place is within its limit in every tested wind. With
   no star, it also has a forecast for a whole day after the fire.
3. An hour without a forecast is never treated as clear.
4. No smoke slips past a place uncounted: not between two minutes, not between two points of a road,
   not when the wind turns, and not by arriving after the fire is out. There are three limits. A
   road can read about 3% low between its points. The reading is rough, and can be far too low, at a
   place that's less than one and a quarter sides of a unit's square from its middle, so the report
   lists each such place. And when the wind turns or drops, any other place reads at least three
   quarters of what unbroken smoke gives, lit on time or half a minute early, whichever gives less,
   wherever that's above 10 µg/m³.
5. A start is never ranked above one that's further within the limits, and the place that's named
   beside it is the one that's nearest to its limit, or furthest over.
6. A mistake in my files is reported with its file and line, and is never guessed at. No row is lost
   without a word.
7. While a start's smoke is followed, no place is above its level, in any minute or tested wind,
   outside the spells and stretches on its sheet. Rule 4's limits apply here too.
8. The sheet and the ranking never disagree about a start's verdict, reading or limiting place.
9. With `--forecast-step`, a forecast with a row at every step gives exactly the report, and the
   sheets, that it gives when it's copied out hour by hour.

## Other rules
- The report is that of summing every puff at every place, though only a place that could be the
  limiting one gets an exact sum. So is a sheet, though only smoke that could change it gets one.
- A limit is in micrograms of fine smoke (PM2.5) per cubic meter from this burn alone, averaged over
  a few minutes. Each place has its own.
- The wind is shifted as far as the user says, and is tested at every degree in between unless
  `--shift-step` is given. Only its direction is varied, and not its speed.
- A start needs a forecast for every hour in which its smoke is followed, which is well past the end
  of the fire. So the last starts of a forecast can't be rated.
- Smoke is followed for a day after the last unit is out, and then until it has passed: every puff
  is four of its widths beyond the farthest place, with no present wind to bring it back. One that's
  in pieces has to be a minute of its first wind further. What would come back after that isn't
  counted.
- If a missing hour comes first, the start is rated only if the `--follow` time is up and the smoke
  has passed just as that hour begins. It isn't enough that it had passed earlier.
- So one very distant place can leave every start unrated. The summary gives its distance.
- A favorable start reads `favorable*` if its first missing hour begins less than 24 hours after its
  last unit is out. It keeps its rank, and counts as favorable. One that's over a limit gets no star.
- A forecast row holds, unchanged, for `--forecast-step` hours, or until the next row in time if that
  comes sooner. An hour that it holds for counts as having that row. The step is 1 unless it's given.
- A row with an empty weather cell still ends the row before it, and the hours that it holds for are
  without a forecast. So is an hour with no row, and no start is tried or listed in it. `--start` is
  refused in an hour with no row, and is not rated in one with an empty cell.
- A start that runs into a missing hour isn't rated, even if it was already over a limit.
- Forecast rows may come in any order, but an hour can't be listed twice. Clock changes aren't known,
  so spring's skipped hour is a gap unless a row holds for it, and only one of fall's repeated hours
  can be given.
- A unit smokes evenly while it burns. To allow for smoldering, add a row for it with a later time.
- Puffs grow by Briggs's curves for open country. In a calm they stay put, but still spread as they
  would at 1 meter a second.
- A change of class or mixing height cuts no puff into pieces, unless the wind changes too.
- Smoke can't rise above the mixing height, and a falling mixing height doesn't squeeze older smoke.
- A puff adds nothing where it has thinned to a trillionth of what's at its center.
- A road's smoke is that of its worst point, and it's close to a unit if any of its points is.
- Close places are listed in the order of the places and then of the units, even if no start is
  rated, and change no verdict. Each row of a file counts by itself, even if two share a name.
- Smoke and shares of a limit are rounded up, and shares are compared to a tenth of a percent. Tied
  starts go in order of time. For the limiting place, and for each place's wind on a sheet, a tie
  goes to more smoke as printed to a tenth, then to the smaller shift, then to the counterclockwise
  one, and then to the place that's first in the file.
- `--start` is written just as in `2027-04-10 09:05`, with no seconds. With it, `--earliest` may be
  after `--latest`, since neither is used, but a value that's malformed or out of range is refused.
- A sheet's `without` rows are in the order of each name's first row, and names have to match
  exactly. Each has its own star, counted from its own last unit, and reads `not rated` if the
  ranking would say so.
- A sheet's places go by share, with ties as for the limiting place. Its spells go by their
  beginning, and then by the file. Places that share a name are listed separately.
- A road has one stretch for each spell, which takes in any clear points between its smoky ones.
  Its miles are measured straight from the road's first end.
- The files have to be UTF-8. One in another encoding is refused at its first line that isn't.
- Numbers are refused outside generous ranges: 0.1 to 100,000 acres, up to 100 tons an acre and 100
  grams a kilogram, up to a day to light a unit and a day to burn it, winds up to 100 mph, and
  heights up to 30,000 feet, with a mixing height of at least 10.
