Units:  2, making 875,253 g of smoke in 90 puffs
Places: 5, up to 4.6 miles from a unit
Winds:  41, as forecast and shifted up to 20° either way
Smoke:  the highest 15-minute average, in µg/m³
Starts: 6 favorable, 8 over a limit, 4 not rated

Best start each day
Rank  Start                 Verdict     Of limit  Smoke  Limit  Limiting place     Wind
   9  Fri 2027-04-09 14:00  over limit    300.1%  105.1     35  Elementary school  7° counterclockwise
   1  Sat 2027-04-10 12:00  favorable*     26.0%   64.9    250  Highway            20° counterclockwise
   5  Sun 2027-04-11 11:00  favorable*     53.5%   48.1     90  Alvarez home       20° counterclockwise

All rated starts, best first
Rank  Start                 Verdict     Of limit  Smoke  Limit  Limiting place     Wind
   1  Sat 2027-04-10 12:00  favorable*     26.0%   64.9    250  Highway            20° counterclockwise
   2  Sat 2027-04-10 13:00  favorable*     32.9%   82.3    250  Highway            20° counterclockwise
   3  Sat 2027-04-10 15:00  favorable*     44.7%  111.6    250  Highway            20° counterclockwise
   4  Sat 2027-04-10 14:00  favorable*     45.0%  112.4    250  Highway            20° counterclockwise
   5  Sun 2027-04-11 11:00  favorable*     53.5%   48.1     90  Alvarez home       20° counterclockwise
   6  Sat 2027-04-10 11:00  favorable*     76.9%   26.9     35  Care home          20° counterclockwise
   7  Sun 2027-04-11 10:00  over limit    140.6%  126.5     90  Alvarez home       20° counterclockwise
   8  Sat 2027-04-10 10:00  over limit    220.9%   77.3     35  Care home          20° counterclockwise
   9  Fri 2027-04-09 14:00  over limit    300.1%  105.1     35  Elementary school  7° counterclockwise
  10  Fri 2027-04-09 13:00  over limit    301.5%  105.6     35  Elementary school  4° counterclockwise
  11  Fri 2027-04-09 12:00  over limit    310.7%  108.8     35  Elementary school  1° clockwise
  12  Fri 2027-04-09 11:00  over limit    343.7%  120.3     35  Elementary school  7° clockwise
  13  Fri 2027-04-09 10:00  over limit    414.6%  145.2     35  Elementary school  12° clockwise
  14  Fri 2027-04-09 15:00  over limit    447.5%  156.6     35  Elementary school  7° counterclockwise

* Followed for less than a day after the fire, so smoke could still come back
Start                 No forecast for
Sat 2027-04-10 11:00  Sat 2027-04-10 20:00
Sat 2027-04-10 12:00  Sat 2027-04-10 20:00
Sat 2027-04-10 13:00  Sat 2027-04-10 20:00
Sat 2027-04-10 14:00  Sat 2027-04-10 20:00
Sat 2027-04-10 15:00  Sat 2027-04-10 20:00
Sun 2027-04-11 11:00  Sun 2027-04-11 15:00

Not rated, since the smoke can't be followed to its end
Start                 No forecast for
Sun 2027-04-11 12:00  Sun 2027-04-11 15:00
Sun 2027-04-11 13:00  Sun 2027-04-11 15:00
Sun 2027-04-11 14:00  Sun 2027-04-11 15:00
Sun 2027-04-11 15:00  Sun 2027-04-11 15:00

This is a planning estimate for the burn leader. Check the weather on the day.
