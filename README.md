# Prairie Burn Smoke Planner

`burnplan` helps you choose a day and a time to light a prairie burn, so that its smoke stays away
from homes, schools and roads. You give it your burn units, an hourly forecast and the places to
protect. It releases a puff of smoke in each minute that a unit burns, and lets the puffs drift and
spread. It adds them up at every place, in the forecast's wind and with the wind shifted either way.

It then ranks the starting times, and shows which place limits each one. For the start that you
pick, it prints a sheet of whom to call, and when and where to put out signs.

The answer is a planning estimate for the burn leader. Read [Its limits](#its-limits) before you
rely on it, and check the weather on the day.

## Ranking the starts

Build the program and run it on the example, from the top of this project:

    stet build -o tmp/burnplan
    tmp/burnplan example/units.csv example/forecast.csv example/places.csv --earliest 10:00 --latest 15:00

The whole report is in example/report.txt. After a summary, it gives each day's best start:

    Best start each day
    Rank  Start                 Verdict     Of limit  Smoke  Limit  Limiting place     Wind
       9  Fri 2027-04-09 14:00  over limit    300.1%  105.1     35  Elementary school  7° counterclockwise
       1  Sat 2027-04-10 12:00  favorable*     26.0%   64.9    250  Highway            20° counterclockwise
       5  Sun 2027-04-11 11:00  favorable*     53.5%   48.1     90  Alvarez home       20° counterclockwise

The **limiting place** is the one that's nearest to its limit, or furthest over it, in any tested
wind. `Smoke` is its highest 15-minute average, in micrograms per cubic meter (µg/m³), and `Wind` is
the shift that brought it. A clockwise shift turns a west wind toward a northwest one. A road's
smoke is that of its worst point. Each start gets one of four verdicts:

- It's **favorable** if every place stays within its limit in every tested wind.
- It's **favorable\*** if that's so, but the forecast has a missing hour less than 24 hours after
  the last unit is out. The smoke had passed by then, but a turn of the wind could still bring it
  back. The report lists that hour, so you can fill it in and run again. A starred start keeps its
  rank and counts as favorable. The example's forecast is for the daytime, so each favorable start
  has a star.
- It's **over limit** if any place is over its limit in any tested wind. It then gets no star.
- It's **not rated** if it reaches an hour that has no forecast before the `--follow` time is up, or
  while its smoke is among the places or heading for them. So the last starts of a forecast can't be
  rated, and one very distant place can leave every start unrated. The summary gives the farthest
  place's distance.

## Getting a sheet for one start

Give `--start` to get one start's sheet in place of the ranking. Any minute will do, in an hour that
a row of the forecast holds for.

    tmp/burnplan example/units.csv example/forecast.csv example/places.csv --start "2027-04-10 10:00"

That prints this sheet:

    Units:  2, making 875,253 g of smoke in 90 puffs
    Places: 5, up to 4.6 miles from a unit
    Winds:  41, as forecast and shifted up to 20° either way
    Smoke:  the highest 15-minute average, in µg/m³
    Start:  Sat 2027-04-10 10:00, with its smoke followed until Sat 2027-04-10 20:00

    Verdict for this start
    Burn                   Verdict     Of limit  Smoke  Limit  Limiting place  Wind
    all units              over limit    220.9%   77.3     35  Care home       20° counterclockwise
    without North pasture  favorable*     55.3%  138.1    250  Highway         20° counterclockwise
    without Creek strip    over limit    204.3%   71.6     35  Care home       11° counterclockwise

    Places with a minute of smoke above 10 µg/m³ or their limit, worst first
    Place      Of limit  Smoke  Limit  As forecast  Wind
    Care home    220.9%   77.3     35          6.9  20° counterclockwise
    Highway       75.3%  188.3    250        184.6  7° counterclockwise

    When to expect it, in any tested wind
    From                  Until                 Place      Miles along the road
    Sat 2027-04-10 10:14  Sat 2027-04-10 11:37  Highway    0.0 to 3.3
    Sat 2027-04-10 10:35  Sat 2027-04-10 11:34  Care home

    * Followed for less than a day after the fire, so smoke could still come back
    Start                 No forecast for
    Sat 2027-04-10 10:00  Sat 2027-04-10 20:00

    This is a planning estimate for the burn leader. Check the weather on the day.

`all units` is what the ranking gives for this start. Each `without` row is what it would give with
that name's rows out of the file, and the rest lit at the same times. The rest of the sheet is for
all units. Places that are close to a unit are listed after the verdict.

A place's **level** is the lower of `--notice` and its limit. A minute is **smoky** there if that
one minute's smoke, and not the average, is above the level in any tested wind, at any of a road's
points. Each place with a smoky minute is listed, with its worst average in any wind, and in the
forecast's own. Its smoky minutes form spells, and a new one begins after 60 minutes or more that
aren't smoky. A road's spell has the stretch to put signs around, in miles from the road's first
end. That runs from the point before the first smoky one to the point after the last, rounded
outward.

If the start can't be rated, the sheet lists no smoke at all, since half a list would suggest that
the other neighbors are clear.

## The files

The three files are CSV, and need every column below, in any order. Start by copying the ones in
example/, whose numbers are made up. Each row has to be on one line, so a line break is refused in
any cell, even in a column of your own. That rules out `"` as a ditto mark. A quoted cell may have
commas and doubled quotes.

| Units | |
|-|-|
| `name`, `latitude`, `longitude` | The middle of the unit, in degrees. West is negative. |
| `acres` | A unit is taken as a square, so split one that's long, or large and close to a place. |
| `fuel_tons_per_acre`, `percent_burned` | The fuel, in US tons, and how much of it burns |
| `smoke_grams_per_kg` | Fine smoke (PM2.5) from each kilogram that burns |
| `percent_lofted`, `plume_rise_feet` | How much of the smoke rises, and how high. 0 is the cautious choice. |
| `lit_after_minutes`, `burn_minutes` | When it's lit, counted from the start, and how long it smokes. It smokes evenly, so add a later row for any smoldering. |

| Forecast | |
|-|-|
| `date`, `hour` | As in 2027-04-10, and 0 to 23 on the local clock |
| `wind_from_degrees`, `wind_mph` | The wind that carries the smoke. 270 is from the west. |
| `stability` | Pasquill's class: A to C on sunny days, D if it's overcast or windy, E or F at night |
| `mixing_height_feet` | The height above the ground that smoke can mix up to |

| Places | |
|-|-|
| `name`, `latitude`, `longitude` | A home or a school, or one end of a straight stretch of road |
| `end_latitude`, `end_longitude` | The road's other end. Leave both empty for a home. |
| `limit_ug_m3` | The most fine smoke that this burn alone may add there, in whole µg/m³ |

### A forecast that comes every few hours

Type it in as it comes, and give `--forecast-step`. With a step of 3, rows for 9, 12, 15 and 18 give
the weather from 09:00 until 21:00, just as if you'd copied each one out hour by hour. Nothing is
blended. Rows may be closer together than the step, and each then holds until the next. So for a
forecast that's hourly at first, then every 3 hours and then every 6, give a step of 6.

No row holds for more than one step. If the next is further off, as after a skipped row or
overnight, the rest of the gap has no forecast. A row with an empty weather cell ends the row before
it, and the hours that it holds for have no forecast either. So it can mark a gap that's shorter
than the step.

## The options

| Option | Default | Meaning |
|-|-|-|
| `--earliest`, `--latest` | 00:00, 23:59 | The times of day between which to try starts |
| `--interval` | 60 | Minutes between starts |
| `--shift` | 20 | Degrees to shift the wind either way |
| `--shift-step` | 1 | Degrees between tested winds |
| `--average` | 15 | Minutes that smoke is averaged over, before it's compared with a limit |
| `--follow` | 120 | Fewest minutes to follow smoke after the last unit is out |
| `--forecast-step` | 1 | Hours between the forecast's rows, from 1 to 12 |
| `--start` | | Print the sheet for this start, in place of the ranking |
| `--notice` | 10 | With `--start`, the µg/m³ above which a minute is smoky |

`--earliest`, `--latest` and `--interval` don't affect a sheet, and the other options do.

The command exits with 0 after any report or sheet, even one with no favorable start. It exits with
2 for a mistake in a file or an option, and with 3 if the report couldn't be written.

## Its limits

- **It's a simple model.** It assumes flat, open ground and one wind for the whole area, and hasn't
  been compared with measured smoke. It shifts the wind's direction, but not its speed. It leaves
  out smoke that settles along creeks at night, smoke-made fog, and smoke that's already in the air.
- **Smoke can come back,** after a calm night or a turn of the wind. That's counted only as far as
  the forecast goes without a gap, and not once the smoke has passed and the fire has been out for a
  day. So give the forecast through the next morning if you can.
- **The reading is rough close to a unit,** and can be far too low. At the upwind edge of 160 acres,
  a home read 145 µg/m³ where closer samples give 248. A place is close if it's less than one and a
  quarter sides of the unit's square from its middle, which is 503 meters for 40 acres. A road is
  close if any point at which it's read is. The report lists each such place with its unit, but that
  changes no verdict, so judge those places yourself.
- **A road can read about 3% low,** since it's read at points along it.
- **A turn or a drop of the wind can read low.** A place that isn't close then reads at least three
  quarters of what unbroken smoke gives, wherever that's above 10 µg/m³. The unbroken smoke is lit
  on time or half a minute early, whichever gives less. To meet that, narrow puffs are cut into
  pieces that share their grams. No puff is cut while the wind holds.
- **A burn of just a few minutes is rougher.** After a turn it can read up to twice too high, and on
  rare occasions it misses the three quarters, and reads as little as half.

## What's proved, and what's only tested

A proof covers every input that the program gives an answer for, while a test covers only the cases
that were tried. **How much smoke reaches a place is only tested, so it isn't proved that a
favorable start is within your limits.**

These things are proved:

- Each unit's smoke is its fuel estimate's, rounded up to a whole gram, and its puffs add up to
  exactly that.
- No weather is made up. A forecast row holds until the next, or for one `--forecast-step` if that's
  sooner, and no other hour gets any weather.
- A start is rated only if there's a forecast for the whole burn, the `--follow` time after it, and
  any further time that its smoke is followed.
- Every start that you ask for, in an hour that a row holds for, is either ranked or set apart as
  not rated. The ranking goes by the share of the limit that was found, and then by time.
- No place or tested wind is skipped in rating a start. Each has its smoke added up, or is ruled out
  by a quick estimate of the most that it could get. That the estimate is never too low is only
  tested.
- A rated start is called favorable exactly when the smoke that was found at its limiting place is
  within that place's limit. It then has no star exactly when the forecast runs without a gap until
  24 hours after the fire.
- On a sheet, every smoky minute that was found is in one of that place's spells, and every place
  with a spell is listed. Finding those minutes, and a stretch's miles, are only tested.

These things are only tested:

- The smoke at each place, and when it has passed, are compared exactly with a slow, plain
  simulation's, on made-up burns. That simulation is compared with an independent model, to 0.02%,
  and a steady burn with the textbook's plume, to 2%.
- The limits above for roads, close places and turns of the wind are tested, and so is that a cut
  puff keeps all of its grams.
- A sheet is tested to agree with the ranking, and a forecast with a step to agree with its hourly
  copy.
- Reading the files, reporting a mistake's line and printing the answers are tested. That includes
  choosing each day's best start.

## How long it takes

These figures are for four cores. The example takes about 0.01 seconds. The week is test/week.awk's,
with 8 units, 2,000 homes and 20 roads. The towns are test/town.awk's, with the week's units and
forecast, and slow/town.sh measures them.

| Places | The ranking | A sheet |
|-|-|-|
| The week's, with a start every 15 minutes | 0.25 seconds, 35 MB | 0.5 seconds, 50 MB |
| A town of 2,025 homes | 12 seconds, 80 MB | 10 seconds, 100 MB |
| A town of 10,000 homes | 45 seconds, 90 MB | 45 seconds, 140 MB |

A town is slow because lingering smoke can cover it so evenly that every home has to be added up.
The week's sheet takes about 3 seconds with `--average 1440` or `--shift 180`, and up to 5 with
`--notice 1`. A very small unit is slow too, if it has a road right beside it and a strong wind
turns. A tenth of an acre took 2 seconds at 25 mph, and 30 at 100.

## For a programmer

The **plain simulation** in src/plain/ defines the answer. It adds up every puff at every place, in
every wind and minute. The command runs nothing in that folder. It gets the same answers from a
**search**, which is a few hundred times faster on a large burn. NOTES.md has the rules that both
must keep.

| Job | Modules in src/ |
|-|-|
| Reading the options and files | `main` makes a `scenario` from `units`, `forecast` and `places`, which `csv_file` reads. `site` has the points at which smoke is added up. |
| The rules of a puff | `air`, `spread`, `thinning` and `pieces` are shared with the plain simulation. |
| The two jobs | `plan` ranks the starts, and `ranking_report` words that. `sheet` works out one start, and `sheet_report` words it. Both use `wording`. |
| Rating a start | `following` decides how long its smoke is followed. `search` opens the box of the `tree` with the highest bound, until none could match the worst reading so far. `severity` orders the readings, and `workers` shares the searches among the cores. |
| Finding smoky minutes | `survey` uses the same tree, bounds and sums, and `spells` gathers what it finds. |
| The smoke, with SIMD | `sky` holds the puffs that starts share, and `smoke` is one start's part of them. `bounds` gives the most that could be in a box, and `sums` the exact smoke at a point. `portions` says what a cut puff adds. |

The tests in src/end_to_end/ run the whole command, and the scripts in test/ run burns of a real
size. The **independent model** in src/model.tests checks the plain simulation, as that checks the
search. Don't merge any of the three where they look alike, since one slip would then change both.

A change has to pass `stet prove --thorough` and `stet test --thorough --scripts`. After a change to
the search, run slow/compare.sh too. `stet prove --list-claims` lists exactly what's proved.
