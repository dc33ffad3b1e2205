Units:  2, making 875,253 g of smoke in 90 puffs
Places: 5, up to 4.6 miles from a unit
Winds:  41, as forecast and shifted up to 20° either way
Smoke:  the highest 15-minute average, in µg/m³
Start:  Sat 2027-04-10 10:00, with its smoke followed until Sat 2027-04-10 20:00

Verdict for this start
Burn                   Verdict     Of limit  Smoke  Limit  Limiting place  Wind
all units              over limit    220.9%   77.3     35  Care home       20° counterclockwise
without North pasture  favorable*     55.3%  138.1    250  Highway         20° counterclockwise
without Creek strip    over limit    204.3%   71.6     35  Care home       11° counterclockwise

Places with a minute of smoke above 10 µg/m³ or their limit, worst first
Place      Of limit  Smoke  Limit  As forecast  Wind
Care home    220.9%   77.3     35          6.9  20° counterclockwise
Highway       75.3%  188.3    250        184.6  7° counterclockwise

When to expect it, in any tested wind
From                  Until                 Place      Miles along the road
Sat 2027-04-10 10:14  Sat 2027-04-10 11:37  Highway    0.0 to 3.3
Sat 2027-04-10 10:35  Sat 2027-04-10 11:34  Care home

* Followed for less than a day after the fire, so smoke could still come back
Start                 No forecast for
Sat 2027-04-10 10:00  Sat 2027-04-10 20:00

This is a planning estimate for the burn leader. Check the weather on the day.
