#!/bin/sh
# Runs the built program, $PROGRAM, on a whole neighborhood's burn: 8 units, 2,000 homes, 20 roads
# and a week of forecast, with a start in every hour.
set -eu

awk 'BEGIN {
  print "name,latitude,longitude,acres,fuel_tons_per_acre,percent_burned,smoke_grams_per_kg," \
    "percent_lofted,plume_rise_feet,lit_after_minutes,burn_minutes"
  for (i = 0; i < 8; i++)
    printf "Unit %d,%.4f,%.4f,%d,2.5,90,8,60,1000,%d,90\n",
      i, 39.1 + i % 3 * 0.004, -96.6 + i * 0.002, 10 + 10 * i, 20 * i
}' > units.csv

awk 'BEGIN {
  print "date,hour,wind_from_degrees,wind_mph,stability,mixing_height_feet"
  for (t = 0; t < 168; t++) {
    hour = t % 24
    printf "2027-04-%02d,%d,%d,%d,%s,%d\n", 5 + int(t / 24), hour, t * 7 % 360, 4 + t % 11,
      substr("FFFFFFEDDCCBBBBCCDDEEFFF", hour + 1, 1), (hour > 8 && hour < 18) ? 4000 : 600
  }
}' > forecast.csv

awk 'BEGIN {
  print "name,limit_ug_m3,latitude,longitude,end_latitude,end_longitude"
  for (i = 0; i < 2000; i++) {
    away = 0.02 + 0.12 * sqrt(i / 2000)
    printf "Home %d,400,%.5f,%.5f,,\n", i, 39.1 + away * sin(i * 2.4), -96.6 + away * cos(i * 2.4)
  }
  for (i = 0; i < 10; i++) {
    side = (i < 5 ? -0.03 : 0.03) * (1 + i % 5)
    printf "Avenue %d,600,38.95,%.3f,39.25,%.3f\n", i, -96.6 + side, -96.6 + side
    printf "Street %d,600,%.3f,-96.75,%.3f,-96.45\n", i, 39.1 + side, 39.1 + side
  }
}' > places.csv

"$PROGRAM" units.csv forecast.csv places.csv --shift-step 5 > report
grep -qx 'Starts: 15 favorable, 147 over a limit, 6 not rated' report || { head report; exit 1; }

# One of those is over a limit at a degree in between.
"$PROGRAM" units.csv forecast.csv places.csv > report
grep -qx 'Starts: 14 favorable, 148 over a limit, 6 not rated' report || { head report; exit 1; }

# Without the other 2,019 places, the search takes another course. The best start's limiting place
# still has to get the same smoke in the same wind.
best=$(awk '/^All rated starts/ { getline; getline; $1 = ""; print }' report)
name=$(echo "$best" | awk '{ print $8, $9 }')
grep -e '^name,' -e "^$name," places.csv > alone.csv
"$PROGRAM" units.csv forecast.csv alone.csv | tr -s ' ' | grep -qF -- "$best"
