# Reviews

## 2027-01-09, a second review, at da6714f

**Two bugs were found,** and one more gap is listed for the owner.

### What was tried
- Rule 4, against a model written for this review that can release up to 60 puffs a minute. With one
  a minute, it gives the command's readings in bug 1's cases.
- Whole reports against the plain simulation's, in 1,675 runs with 33,636 rated starts. They had up to
  40 units, units miles apart, 3,000 places, places 200 miles off and six days of forecast. Nothing
  differed.
- About 100 ways of writing a number, a date, a time or a quote, with each mistake's line.
- Other shapes of large run: a year's forecast (2 s), far places, 256 units (6 s, or 24 s for a
  sheet), and lists of places that are all in one town, which found bug 2.

### Bugs
1. **When the wind turns, smoke slips past a home between two minutes, and the start is `favorable`.**
   Take the unit `U,39.1,-96.6,12,3,90,10,0,0,0,60` and the place `Home,35,39.0964,-96.5977,,`. That's
   two sides from the middle, so it isn't listed as close. From 2027-04-10 12:00, give one hour of
   `270,15,D,3000` and 29 of `315,15,D,3000`. Run it with `--start "2027-04-10 12:00"`.
   - **The right answer** is over the limit, at about 58 µg/m³, with a minute at about 500. NOTES.md
     says that a unit smokes evenly, and rule 4 that no smoke slips past "between two minutes".
     Neither of that rule's limits applies. The same grams in 4, 16 and 60 puffs a minute give 35, 54
     and 58. Closer samples of one puff a minute change nothing, so this isn't the last review's gap 4.
   - **The program** says `favorable` at 0.1, with no star, and "No place has a minute of smoke above
     10 µg/m³ or its limit". That also breaks rule 7. It ranks the start first.
   - That fire ends just as the wind turns, as an hour's burn from the hour does. It also happens in
     the middle of a fire. Burn for 90 minutes, with `270,20,D,3000` and then `30,20,D,3000`, and put
     the home at `39.097,-96.5986`. The program says `favorable` at 17.7, and the right answer is 42.7.
   - In 1,000 made-up burns with turns of up to 30° an hour, 31,064 nearby homes were within a limit
     of 35 with one puff a minute. With eight a minute, 43 of those were over it, some 0.9 miles off.
2. **If the places are all in one town, a run takes gigabytes, and a large town runs out of memory.**
   Take the units and forecast of `awk -v seed=1 -f test/week.awk`, with these 2,025 homes, 6 miles off:

       awk -v n=45 'BEGIN { print "name,limit_ug_m3,latitude,longitude,end_latitude,end_longitude"
         for (i = 0; i < n * n; i++)
           printf "Home %d,35,%.4f,%.4f,,\n", i, 39.13 + int(i / n) * 0.0004, -96.5 + i % n * 0.0005 }'

   - **The right answer** is a sheet in "a few seconds at most", as its ticket asks for 8 units and
     2,000 homes, and in something like README.md's 50 MB. README.md warns that near ties are slow,
     but not that they take memory. The plain simulation ranks this week in 81 MB, or 308 MB with
     `n=100`.
   - **The program** took this much on four cores, with every other option at its default. The
     rankings that were compared were right.

     | Homes | The ranking | `--start "2027-04-05 10:00"` |
     |-|-|-|
     | 2,025 (`n=45`) | 11 s, 0.9 GB | 11 s, 3.1 GB |
     | 10,000 (`n=100`) | 54 s, 3.8 GB | stopped by the reviewer at 11 GB, after 33 s |
     | 19,600 (`n=140`) | 104 s, 7.6 GB | not tried |

   - With 50,000 homes scattered around one town and `--interval 15`, it was killed at 24 GB, and
     printed nothing. It depends on the weather: three other seeds ranked the 2,025 homes in 1 to 3 s
     and 0.5 GB. With the example's five places added, the first sheet takes 0.1 s and 24 MB.

### For the owner to decide
1. **Two ditto marks drop a place without warning.** Take the example's units and forecast,
   `--start "2027-04-10 09:00"`, and a road in three stretches:

       Highway,250,39.040,-96.700,39.060,-96.700
       ",250,39.060,-96.565,39.150,-96.560
       ",250,39.150,-96.700,39.170,-96.700

   It's `favorable*`, and "none is reached". With the names written out, it's at 213.1% of the limit.
   This is valid CSV, in which the second stretch is part of the third's name, and the only sign is
   "Places: 2". Should a name with a line break be refused?

## 2027-01-09, at 6a2f104

**No bug was found.** Five gaps are listed below for the owner.

### What was tried
- The built command against a model written for this review, on 6,000 made-up burns, of which 4,404
  were rated. They had steps of 1 to 12, shuffled and skipped rows, empty cells, a leap day, a year's
  end and the 180th meridian. Readings, spells and stretches agreed, but for gap 5 and a road's 3%.
  Each sheet agreed with its ranking, and each stepped forecast with its hourly copy.
- The search against the plain simulation on 31,200 burns at the ends of the ranges: 0.1 to 100,000
  acres, burns of a minute, calms and 100 mph, lids of 10 to 30,000 feet, shifts of 180° and averages
  of 1 to 1,440 minutes. Nothing differed.
- About 100 odd files and options: a BOM, CRs, quotes, control characters, repeated headings, a file
  given twice over or cut short, NaN, far dates, a dropped minus sign, links, pipes and a full disk.
- Large runs on test/week.awk's neighborhood. A start every minute took 1 s, and a sheet for 64 units
  2 s. `--average 1440` is the costly option: 7 s and 500 MB with a start every 15 minutes, and 24 s
  and 1.3 GB when every unit burns for a day. A sheet with it, `--shift 180` and `--notice 1` took
  1.7 GB.

### For the owner to decide
1. **With a step, a row that's left out of the hourly part is filled in without warning.** Take the
   example's units and places, and rows for 2027-04-10 from 9 to 23 of `340,11,C,4000`, but with the
   wind from 200 at 12. With `--forecast-step 6`, 12:00 is over the school's limit, at 273.5%. Leave
   out the row for 12, and it's `favorable*` at 54.7%. The ticket asks for this, and README.md advises
   a step of 6 for a forecast that begins hourly. Should the report say which hours were held?
2. **Smoke that comes back more than a day after the fire gets no star, even when the forecast shows
   it.** Take the unit `U,39.1,-96.6,640,4,90,15,0,1000,0,60` and the place `School,35,39.1,-96.65,,`.
   From 2027-04-10 12:00, give 4 hours of `270,10,D,1500`, 21 of `270,0,D,1500` and 20 of
   `90,10,D,1500`. That start is `favorable`, and "none is reached". With 20 calm hours in place of 21,
   it's at 1,390.6% of the limit. NOTES.md gives this rule, and the case seems rare: in 200 made-up
   weeks, a second day's following changed none of 3,380 unstarred favorable starts. Should smoke be
   followed for as long as there's a forecast?
3. **Rows that are further apart than the step leave a gap,** though the ticket has a row hold until
   the next. With a step of 3 and rows for 9, 15 and 18, the starts from 09:00 to 11:00 aren't rated,
   and none is tried from 12:00 to 14:00. This is NOTES.md's open question, and errs on the safe side.
4. **A place just too far off to be listed as close can still read a little low.** Take the unit
   `U,39.1,-96.6,640,4,90,15,0,1000,0,30`, the place `Home,29,39.0853,-96.6,,` and a steady
   `270,8,A,2000`. The home is 1.02 sides from the middle, and is `favorable` at 28.9 with no warning.
   Samples 16 times closer give 30.2. The shortfalls seen were about 1.5 µg/m³, and a larger part of a
   smaller reading (3.5 for 5.1). Rule 4 allows for neither. Should "close" reach further?
5. **A very high limit hides a place's worst smoke on the sheet.** In README.md's sheet, the care home
   gets 77.3. Give it a limit of 10,000 and it reads 71.5, and with 100,000 it reads 6.9, "as forecast".
   Its winds then tie at a tenth of a percent, and the smallest shift is named, as the sheet's ticket
   asked. But README.md calls that number the "worst average in any wind". No verdict is affected.
   Should the sheet show the smokiest wind?
