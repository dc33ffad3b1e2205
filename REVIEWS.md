# Reviews

## 2027-01-09, at 6a2f104

**No bug was found.** Five gaps are listed below for the owner.

### What was tried
- The built command against a model written for this review, on 6,000 made-up burns, of which 4,404
  were rated. They had steps of 1 to 12, shuffled and skipped rows, empty cells, a leap day, a year's
  end and the 180th meridian. Readings, spells and stretches agreed, but for gap 5 and a road's 3%.
  Each sheet agreed with its ranking, and each stepped forecast with its hourly copy.
- The search against the plain simulation on 31,200 burns at the ends of the ranges: 0.1 to 100,000
  acres, burns of a minute, calms and 100 mph, lids of 10 to 30,000 feet, shifts of 180° and averages
  of 1 to 1,440 minutes. Nothing differed.
- About 100 odd files and options: a BOM, CRs, quotes, control characters, repeated headings, a file
  given twice over or cut short, NaN, far dates, a dropped minus sign, links, pipes and a full disk.
- Large runs on test/week.awk's neighborhood. A start every minute took 1 s, and a sheet for 64 units
  2 s. `--average 1440` is the costly option: 7 s and 500 MB with a start every 15 minutes, and 24 s
  and 1.3 GB when every unit burns for a day. A sheet with it, `--shift 180` and `--notice 1` took
  1.7 GB.

### For the owner to decide
1. **With a step, a row that's left out of the hourly part is filled in without warning.** Take the
   example's units and places, and rows for 2027-04-10 from 9 to 23 of `340,11,C,4000`, but with the
   wind from 200 at 12. With `--forecast-step 6`, 12:00 is over the school's limit, at 273.5%. Leave
   out the row for 12, and it's `favorable*` at 54.7%. The ticket asks for this, and README.md advises
   a step of 6 for a forecast that begins hourly. Should the report say which hours were held?
2. **Smoke that comes back more than a day after the fire gets no star, even when the forecast shows
   it.** Take the unit `U,39.1,-96.6,640,4,90,15,0,1000,0,60` and the place `School,35,39.1,-96.65,,`.
   From 2027-04-10 12:00, give 4 hours of `270,10,D,1500`, 21 of `270,0,D,1500` and 20 of
   `90,10,D,1500`. That start is `favorable`, and "none is reached". With 20 calm hours in place of 21,
   it's at 1,390.6% of the limit. NOTES.md gives this rule, and the case seems rare: in 200 made-up
   weeks, a second day's following changed none of 3,380 unstarred favorable starts. Should smoke be
   followed for as long as there's a forecast?
3. **Rows that are further apart than the step leave a gap,** though the ticket has a row hold until
   the next. With a step of 3 and rows for 9, 15 and 18, the starts from 09:00 to 11:00 aren't rated,
   and none is tried from 12:00 to 14:00. This is NOTES.md's open question, and errs on the safe side.
4. **A place just too far off to be listed as close can still read a little low.** Take the unit
   `U,39.1,-96.6,640,4,90,15,0,1000,0,30`, the place `Home,29,39.0853,-96.6,,` and a steady
   `270,8,A,2000`. The home is 1.02 sides from the middle, and is `favorable` at 28.9 with no warning.
   Samples 16 times closer give 30.2. The shortfalls seen were about 1.5 µg/m³, and a larger part of a
   smaller reading (3.5 for 5.1). Rule 4 allows for neither. Should "close" reach further?
5. **A very high limit hides a place's worst smoke on the sheet.** In README.md's sheet, the care home
   gets 77.3. Give it a limit of 10,000 and it reads 71.5, and with 100,000 it reads 6.9, "as forecast".
   Its winds then tie at a tenth of a percent, and the smallest shift is named, as the sheet's ticket
   asked. But README.md calls that number the "worst average in any wind". No verdict is affected.
   Should the sheet show the smokiest wind?
