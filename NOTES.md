# Notes

## Rules that must always hold
1. All of a unit's smoke is counted. Its whole grams are divided exactly among its puffs, and a
   puff's among any pieces that it's cut into.
2. A start is listed as favorable only if every place is within its limit in every tested wind. With
   no star, it also has a forecast for a whole day after the fire.
3. An hour without a forecast is never treated as clear.
4. No smoke slips past a place uncounted: not between two minutes, not between two points of a road,
   not when the wind turns, and not by arriving after the fire is out. There are three limits.
   - A road can read about 3% low between its points.
   - The reading is rough, and can be far too low, at a place that's less than one and a quarter
     sides of a unit's square from its middle, so the report lists each such place.
   - When the wind turns or drops, any other place reads at least three quarters of what unbroken
     smoke gives, lit on time or half a minute early, whichever gives less, wherever that's above
     10 µg/m³. A burn of just a few minutes may miss the three quarters, and read as little as half.
5. A start is never ranked above one that's further within the limits, and the place that's named
   beside it is the one that's nearest to its limit, or furthest over.
6. A mistake in my files is reported with its file and line, and is never guessed at. No row is lost
   without a word.
7. While a start's smoke is followed, no place is above its level, in any minute or tested wind,
   outside the spells and stretches on its sheet. Rule 4's limits apply here too.
8. The sheet and the ranking never disagree about a start's verdict, reading or limiting place.
9. With `--forecast-step`, a forecast with a row at every step gives exactly the report, and the
   sheets, that it gives when it's copied out hour by hour.

## Other rules
- **Following smoke.** It's followed for a day after the last unit is out, and then until it has
  passed: every puff is four of its widths beyond the farthest place, with no present wind to bring
  it back. A puff that's in pieces has to be a minute of its first wind further. If a missing hour
  comes first, the start is rated only if the `--follow` time is up and the smoke has passed just as
  that hour begins, and not merely earlier. Otherwise it isn't rated, even if it was already over a
  limit.
- **Held rows.** An hour that a forecast row holds for counts as having that row. A start in it is
  not rated if the row has an empty cell. In an hour with no row, no start is tried or listed, and
  `--start` is refused. Rows may come in any order, but an hour can't be listed twice. Clock changes
  aren't known, so spring's skipped hour is a gap unless a row holds for it, and only one of fall's
  repeated hours can be given.
- **Rounding and ties.** Smoke and shares of a limit are rounded up, and shares are compared to a
  tenth of a percent. Tied starts go in order of time. For the limiting place, each place's wind on
  a sheet and the order of a sheet's places, a tie goes to more smoke as printed to a tenth, then to
  the smaller shift, then to the counterclockwise one, and then to the place that's first in the
  file. A sheet's spells go by their beginning, and then by the file.
- **Puffs.** They grow by Briggs's curves for open country. In a calm they stay put, but still
  spread as they would at 1 meter a second. Smoke can't rise above the mixing height, and a falling
  mixing height doesn't squeeze older smoke. A puff adds nothing where it has thinned to a
  trillionth of what's at its center.
- **Close places.** They're listed in the order of the places and then of the units, even if no
  start is rated.
- **Shared names.** Each row of a file counts by itself, and is listed by itself, even if two share
  a name. Only a sheet's `without` rows go by name, and names have to match exactly.
- **`without` rows.** They're in the order of each name's first row. Each has its own star, counted
  from its own last unit, and reads `not rated` if the ranking would say so.
- **Stretches.** A road has one for each spell, which takes in any clear points between its smoky
  ones. Its miles are measured in a straight line.
- **`--start`.** It's written just as in `2027-04-10 09:05`, with no seconds. With it, `--earliest`
  may be after `--latest`, but a value that's malformed or out of range is refused.
- **Encoding.** A file that isn't UTF-8 is refused at its first line that isn't.
- **Ranges.** Numbers are refused outside generous ones: 0.1 to 100,000 acres, up to 100 tons an acre
  and 100 grams a kilogram, up to a day to light a unit and a day to burn it, winds up to 100 mph,
  and heights up to 30,000 feet, with a mixing height of at least 10.
