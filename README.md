# Prairie Burn Smoke Planner

`burnplan` compares days and starting times for a prairie burn. It releases a puff of smoke in each
minute that a unit burns, lets the puffs drift and spread with the hourly forecast, and finds where
they add up to the most of a limit, among every home, school and road, in the forecast's wind and
with the wind shifted either way. It ranks the starts, and shows which place limits each one. For
the start that you pick, it prints a sheet of whom to call, and when and where to put out signs.

It's a planning estimate for the burn leader. It assumes flat, open ground and one wind for the whole
area, and hasn't been compared with measured smoke. It leaves out smoke that settles along creeks at
night, smoke-made fog, and smoke that's already in the air. A calm night or a turn of the wind can
bring smoke back, and that's counted only as far as the forecast goes without a gap, up to a day
after the fire. So give the forecast through the next morning if you can.

## Running it

    stet build -o tmp/burnplan
    tmp/burnplan example/units.csv example/forecast.csv example/places.csv --earliest 10:00 --latest 15:00

The whole report is in example/report.txt. It begins with a summary, and then:

    Best start each day
    Rank  Start                 Verdict     Of limit  Smoke  Limit  Limiting place     Wind
       9  Fri 2027-04-09 14:00  over limit    300.1%  105.1     35  Elementary school  7° counterclockwise
       1  Sat 2027-04-10 12:00  favorable*     26.0%   64.9    250  Highway            20° counterclockwise
       5  Sun 2027-04-11 11:00  favorable*     53.5%   48.1     90  Alvarez home       20° counterclockwise

A start is **favorable** if every place stays within its limit in every tested wind. A limit is for
the fine smoke (PM2.5) from this burn alone, and a road's smoke is that of its worst point. Only the
wind's direction is shifted, and not its speed. A clockwise shift turns a west wind toward a
northwest one.

A start is **not rated** if it reaches an hour that has no forecast before the `--follow` time is
up, or while its smoke is among the places or heading for them. So the last starts of a forecast
can't be rated, and one very distant place can leave every start unrated. The summary gives the
farthest place's distance.

A star, as in **favorable\***, means that the forecast has a missing hour less than 24 hours after
the last unit is out. The smoke had passed by then, but a turn of the wind could still bring it
back. The report lists each starred start with that hour, so you can fill it in and run again. A
starred start keeps its rank and counts as favorable, and one that's over a limit gets no star. The
example's forecast is for the daytime, so each favorable start has one.

A place is **close to a unit** if it's less than one and a quarter sides of the unit's square from
its middle, which is 503 meters for 40 acres. A road is close if any point at which it's read is. A
puff's round shape is a rough guess there, and smoke changes faster than it's sampled: at the upwind
edge of 160 acres, a home read 145 µg/m³ where closer samples give 248. The report lists each such
place with its unit, but that changes no verdict, so judge those places yourself. Anywhere along a
road, the reading can be about 3% low.

When the wind **turns or drops**, a place that isn't close reads at least three quarters of what
unbroken smoke gives, lit on time or half a minute early, whichever gives less. That's the limit
wherever unbroken smoke gives more than 10 µg/m³. To meet it, a puff that's narrow beside the gap
to the next is cut into pieces, which lie along its minute's wind and share its grams. While the
wind holds, no puff is cut. A burn of just a few minutes is rougher: it can read up to twice too high
after a turn, and on rare occasions under the limit, at as little as half.

| Option | Default | Meaning |
|-|-|-|
| `--earliest`, `--latest` | 00:00, 23:59 | The times of day between which to try starts |
| `--interval` | 60 | Minutes between starts |
| `--shift` | 20 | Degrees to shift the wind either way |
| `--shift-step` | 1 | Degrees between tested winds |
| `--average` | 15 | Minutes that smoke is averaged over, before it's compared with a limit |
| `--follow` | 120 | Fewest minutes to follow smoke after the last unit is out |
| `--forecast-step` | 1 | Hours between the forecast's rows, from 1 to 12 |
| `--start` | | Print the sheet for this start, in place of the ranking |
| `--notice` | 10 | With `--start`, the µg/m³ above which a minute is smoky |

It exits with 0 after any report or sheet, even one with no favorable start, with 2 for a mistake in
a file or an option, and with 3 if the report couldn't be written. The example takes about 0.01
seconds. A week of starts every 15 minutes, for 8 units, 2,000 homes and 20 roads, takes about 0.25
seconds on four cores, in 35 MB. test/week.awk writes those files.

If the places are all in one town, lingering smoke can cover them so evenly that every home has to
be added up. That's slow, but takes little more memory. With the week's units and forecast, and
test/town.awk's homes, slow/town.sh measures this on four cores:

| Homes | The ranking | The sheet for 2027-04-05 10:00 |
|-|-|-|
| 2,025 | 12 seconds, 80 MB | 10 seconds, 100 MB |
| 10,000 | 45 seconds, 90 MB | 45 seconds, 140 MB |

## A forecast that comes every few hours

Type it in as it comes, and give `--forecast-step`. With a step of 3, rows for 9, 12, 15 and 18 give
the weather from 09:00 until 21:00, just as if you'd copied each one out hour by hour. Nothing is
blended. Rows may be closer together than the step, and each then holds until the next. So for a
forecast that's hourly at first, then every 3 hours and then every 6, give a step of 6.

No row holds for more than one step. If the next is further off, as after a skipped row or overnight,
the rest of the gap has no forecast. Nor have the hours that a row with an empty cell holds for, so
such a row can mark a gap that's shorter than the step.

## One start in full

    tmp/burnplan example/units.csv example/forecast.csv example/places.csv --start "2027-04-10 10:00"

Any minute will do, in an hour that a row of the forecast holds for. `--earliest`, `--latest` and
`--interval` don't affect the sheet, and the other options do.

    Units:  2, making 875,253 g of smoke in 90 puffs
    Places: 5, up to 4.6 miles from a unit
    Winds:  41, as forecast and shifted up to 20° either way
    Smoke:  the highest 15-minute average, in µg/m³
    Start:  Sat 2027-04-10 10:00, with its smoke followed until Sat 2027-04-10 20:00

    Verdict for this start
    Burn                   Verdict     Of limit  Smoke  Limit  Limiting place  Wind
    all units              over limit    220.9%   77.3     35  Care home       20° counterclockwise
    without North pasture  favorable*     55.3%  138.1    250  Highway         20° counterclockwise
    without Creek strip    over limit    204.3%   71.6     35  Care home       11° counterclockwise

    Places with a minute of smoke above 10 µg/m³ or their limit, worst first
    Place      Of limit  Smoke  Limit  As forecast  Wind
    Care home    220.9%   77.3     35          6.9  20° counterclockwise
    Highway       75.3%  188.3    250        184.6  7° counterclockwise

    When to expect it, in any tested wind
    From                  Until                 Place      Miles along the road
    Sat 2027-04-10 10:14  Sat 2027-04-10 11:37  Highway    0.0 to 3.3
    Sat 2027-04-10 10:35  Sat 2027-04-10 11:34  Care home

    * Followed for less than a day after the fire, so smoke could still come back
    Start                 No forecast for
    Sat 2027-04-10 10:00  Sat 2027-04-10 20:00

    This is a planning estimate for the burn leader. Check the weather on the day.

`all units` is what the ranking gives for this start. Each `without` row is what it would give with
that name's rows out of the file, and the rest lit at the same times. The rest of the sheet is for
all units. Places that are close to a unit are listed after the verdict.

A place's **level** is the lower of `--notice` and its limit. A minute is **smoky** there if that
one minute's smoke, and not the average, is above the level in any tested wind, at any of a road's
points. Each place with a smoky minute is listed, with its worst average in any wind, and in the
forecast's own. Its smoky minutes form spells, and a new one begins after 60 minutes or more that
aren't smoky. A road's spell has the stretch to put signs around, in miles from the road's first
end. That runs from the point before the first smoky one to the point after the last, rounded
outward.

If the start can't be rated, the sheet lists no smoke at all, since half a list would suggest that
the other neighbors are clear.

For the week's 8 units, 2,000 homes and 20 roads, a sheet takes about half a second on four cores,
in 50 MB. `--average 1440` or `--shift 180` takes about 3 seconds, and `--notice 1` up to 5, when
thin smoke lingers over every place.

## The files

They're CSV, with every column below. Copy the ones in example/, whose numbers are made up. Each row
has to be on one line, so a line break is refused in any cell, even in a column of your own. That
rules out `"` as a ditto mark. A quoted cell may have commas and doubled quotes.

| Units | |
|-|-|
| `name`, `latitude`, `longitude` | The middle of the unit, in degrees. West is negative. |
| `acres` | A unit is taken as a square, so split one that's long, or large and close to a place. |
| `fuel_tons_per_acre`, `percent_burned` | The fuel, in US tons, and how much of it burns |
| `smoke_grams_per_kg` | Fine smoke (PM2.5) from each kilogram that burns |
| `percent_lofted`, `plume_rise_feet` | How much of the smoke rises, and how high. 0 is the cautious choice. |
| `lit_after_minutes`, `burn_minutes` | When it's lit, counted from the start, and how long it smokes. It smokes evenly, so add a later row for any smoldering. |

| Forecast | |
|-|-|
| `date`, `hour` | As in 2027-04-10, and 0 to 23 on the local clock |
| `wind_from_degrees`, `wind_mph` | The wind that carries the smoke. 270 is from the west. |
| `stability` | Pasquill's class: A to C on sunny days, D if it's overcast or windy, E or F at night |
| `mixing_height_feet` | The height above the ground that smoke can mix up to |

| Places | |
|-|-|
| `name`, `latitude`, `longitude` | A home or a school, or one end of a straight stretch of road |
| `end_latitude`, `end_longitude` | The road's other end. Leave both empty for a home. |
| `limit_ug_m3` | The most smoke that this burn may add there, in whole µg/m³ |

## How it works

The **plain simulation** (`simulation` and `rating`) defines the answer. It adds up every puff at
every place, in every wind and minute. The command gets the same ratings from a **search**, which is
a few hundred times faster on a large burn:

- `following` decides how long a start's smoke is followed, and so whether it can be rated.
- `pieces` decides when a puff is cut, for the search and the plain simulation alike.
- `tree` groups every point in every wind into boxes. `nesting` has the terms of its proof.
- `sky` holds the puffs that neighboring starts share, and `smoke` is one start's part of them.
- `bounds` adds up, with SIMD, the most smoke that could be in each box.
- `search` opens the box with the highest bound, until none could match the worst reading so far.
  `leads` is its queue of boxes, and `coverage` has the terms of its proof. If it runs out of room,
  it takes one part of the tree at a time, so near ties don't take more memory.
- `sums` adds up the puffs exactly at the few points that are left.

It gains least when thousands of points nearly tie, as when the smoke just misses them all, or
covers them evenly for a long `--average`. A small run of that kind can be slower than the plain
simulation. A very small unit is slow too, if it has a road right beside it and a strong wind turns,
since its puffs are then in hundreds of pieces. A tenth of an acre took 2 seconds at 25 mph, and 30
at 100.

`briefing` puts a sheet together. It runs the search for each row of the verdict, and then for each
smoky place by itself. `survey` finds the smoky minutes with the same tree, bounds and sums, and
`spells` gathers them.

## What's proved, and what's tested

The proofs cover every input on which the code returns. They show that nothing is passed over, and
that the verdicts and their order follow from the smoke that was found. **How much smoke is at a
place is only tested, so it isn't proved that a favorable start is within your limits.** Reading the
files and printing the answers are only tested too, and that includes choosing each day's best start.

**Proved of the command:**

- A unit's smoke is its fuel estimate's, rounded up to a whole gram. Its puffs add up to exactly
  that, and differ by at most a gram.
- The search is given each of those puffs, in its own minute and with its own grams. Where starts
  share work, each step that divides the puffs gives a start just its own. That those steps fit
  together is only tested, and so is cutting a puff into pieces that add up to it.
- The ranking and the sheet use the forecast that was read. Each row holds, unchanged, until the next
  or for one `--forecast-step`, whichever is sooner, and no other hour is given any weather. A step of
  1 changes nothing.
- Every start that you asked for is tried if a row holds for its hour, and no others are. Each is
  either ranked or set apart as not rated, once.
- The winds include the forecast's own, each `--shift-step` either way, and both of the widest
  shifts. Smaller shifts come first, and counterclockwise before clockwise.
- A start is rated only if there's a forecast for the whole burn, the `--follow` time after it, and
  every further minute that its smoke is followed. Any other start is given with its first missing
  hour. That a start is rated whenever it can be is only tested.
- The time for which a rated start's smoke is to be followed lasts until a day after the fire, or
  right up to a missing hour if that comes first. It ends only when every puff has been found to be
  past the places. Where the puffs are, and that the smoke is added up for all of that time, are only
  tested.
- Every unit and place that was read is in the plan. A road is read at both ends, and at every point
  that's laid out between them.
- The search is given every one of those points in every wind, and passes over none. It either adds
  up a point's smoke or rules the point out by an upper bound, and neither comes to a larger share of
  the limit than the start's rating. That the bounds are true is only tested.
- However many points nearly tie, the search goes on only while it has at most a fixed number of
  them in hand, and a queue of a limited size. The megabytes are only measured.
- Points that are ruled out together are all inside the box that was checked, so long as their
  positions are valid numbers. The box's limit is no higher than any of theirs.
- A rated start names one of the places, with that place's own limit, and one of the winds. It's
  favorable exactly when the smoke that was found there is within that limit. It then has no star
  exactly when there's a forecast from the start until 24 hours after every unit is out.
- Of two readings, the search keeps the one with the larger share of its limit, and a tie goes by
  smoke as it's printed, then by wind and then by place. That a point which was ruled out by a bound
  couldn't have won a tie is only tested.
- The ranking is in order of the share of the limit, and tied starts are in order of time.

**Proved of a sheet:**

- It's worked out for the start and the options that were given, with every unit and place. It's
  rated only if there's a forecast for all the time that its smoke is followed, as in the ranking.
- In each quarter hour that's looked at, every minute at every point in every wind is either marked
  as smoky or cleared, by a bound or a sum. That it's held to the right level, and that the quarters
  join up to cover the whole time, are only tested.
- Each smoky minute that's found is in one of that place's spells, and on a road it's between the
  two points that are chosen for signs. Turning those into miles is only tested.
- The spells that are found at a place begin and end with a smoky minute, have no 60 clear minutes
  in a row, and are at least 60 minutes apart. The signs are one point beyond the outermost smoky
  ones, or at the road's ends. That the sheet has just those spells, and none wider, is only tested.
- Its spells are in order of their beginning, and then of the places.
- The places that are listed are just those with a spell. Each has its own limit and a tested wind.
  The largest share comes first, and a tie goes by smoke as it's printed, then by wind and then by
  place.
- A `without` row is worked out with every other unit, and the same places, winds and forecast.
  That each name gets its row is only tested.

**Proved of the plain simulation,** which the command doesn't run:

- Each puff is released, and is then handed to the sampling in every minute. It's sampled as
  one or more pieces, which share its grams equally. A run ends only once all of each unit's grams
  are in the air.
- Each point is laid out in each wind, and each place gets the highest peak of its own points.
- A start is judged favorable exactly when its smoke was followed to the end, and the peak that was
  worked out for every place in every listed wind is within that place's limit.
- A start is rated only if there's a forecast for every minute that its smoke was followed, and for
  the whole burn and the `--follow` time after it. It's followed until a day after the fire, or up
  to a missing hour.
- No place or wind has a larger share of its limit than the one that's chosen as limiting, and a tie
  goes to more smoke as it's printed, then to the earlier wind and then the earlier place. So that
  place has no wind that would print as more smoke, whatever its limit.

**Only tested:**

- That the search finds the plain simulation's worst reading. It works out its floats by faster
  formulas, and its bounds rest on facts about bell curves, which are beyond the prover. So
  "favorable in every wind" and the limiting place still rest on tests for these things: that a
  point's position is worked out rightly in each wind, that the quarter hours cover all the time
  that's followed, that no bound is below the smoke, that an exact sum and its average are the plain
  simulation's, and that each rating gets back to its own start from the cores that share the work.
  - The two are compared to the nanogram on small generated burns. test/compare.stet and
    test/compare_rest.stet do the same on every change for 80 burns of a real size, with limits that
    bring many places near a tie, and slow/compare.sh for many more. test/week.sh checks a whole
    week's report against the plain simulation's, by its checksum.
  - Each wind in turn, of up to 359, and each of 123 places is made the one that limits a start.
  - On short and long burns, the bounds at every point in every wind are compared with the exact
    smoke there, with nothing allowed for rounding.
  - Under a low lid, the search's smoke is added up over the ground, and weighs what was released,
    even as its puffs are cut and joined again.
- That a sheet has the plain simulation's smoky minutes, and its readings at each place. They're
  compared exactly on generated burns, small and of a real size, and test/week.sh checks two whole
  sheets by their checksums. test/town.sh checks one for a town, where the search runs out of room.
  The independent model finds no smoke 4% above the level outside a road's spells and stretches, in
  two cases where the smoke comes back.
- That a sheet agrees with the ranking. Both call the same search and word its answer by the same
  code, and their printed rows are compared, with all units and without each.
- That a forecast with a row at every step prints just what its hourly copy does. The reports and
  sheets are compared on generated forecasts, and by test/week.sh on a whole week.
- The peaks themselves: the puffs' drift and spread, turning the wind, the SIMD sum and the
  averages. They're compared with an independent model at homes and along roads, to 0.02%, and a
  steady burn is compared with the textbook's Gaussian plume, to 2%. The model samples a puff at the
  same moments, so it doesn't show what's missed between them close to a unit.
- The three quarters after a turn or a drop of the wind. Generated burns of 3 to 8 minutes are
  compared with a model of unbroken smoke, at homes in and beside its path.
- When smoke has passed every place. The independent model decides that for itself, to the minute.
  In a steady wind of 3 mph or more, following for longer adds at most a thousandth of what the same
  smoke gives at the ground. On generated burns, raising `--follow` never changes a reading.
- The spacing of a road's points. The model finds no smoke between them that's 4% above the road's.
- Which places are close to a unit. They're compared with measuring every point from every unit.
  In a steady wind, homes that aren't close to 640 acres read at most 2% and 0.5 µg/m³ less than
  closer samples give.
- Reading the files, with each mistake's file and line, and laying out the report, with its list of
  starred starts, and the sheet.

**Checked as the program runs:** ranges in the files and options, as they're read, and any index or
integer arithmetic that isn't proved safe.
