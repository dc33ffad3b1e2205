# Writes units.csv, forecast.csv and places.csv for a week of planning in a neighborhood: 8 units,
# 2,000 homes and 20 roads, with breezy days, still nights and three missing hours. Run it as
# `awk -v seed=1 -f week.awk`. It has its own random numbers, so that every awk writes the same files.

function between(low, high) {
  seed = seed * 16807 % 2147483647
  return low + (high - low) * seed / 2147483647
}

function whole(low, high) { return int(between(low, high + 1)) }

# Takes miles east and north of the burn.
function position(east, north) { return sprintf("%.5f,%.5f", 39.1 + north / 69.1, -96.6 + east / 53.6) }

function somewhere(east, north, nearest, farthest,    miles, angle) {
  miles = sqrt(between(nearest * nearest, farthest * farthest))
  angle = between(0, 6.283)
  return position(east + miles * sin(angle), north + miles * cos(angle))
}

function write_units(file,    i, middle, acres, minutes) {
  print "name,latitude,longitude,acres,fuel_tons_per_acre,percent_burned,smoke_grams_per_kg," \
    "percent_lofted,plume_rise_feet,lit_after_minutes,burn_minutes" > file
  for (i = 0; i < 8; i++) {
    middle = somewhere(0, 0, 0, 0.5)
    acres = whole(10, 160)
    minutes = whole(45, 120)
    printf "Unit %d,%s,%d,2.5,90,8,%d,%d,%d,%d\n",
      i, middle, acres, 50 + 10 * (i % 4), 500 + 5 * acres, 20 * i, minutes > file
  }
}

function write_forecast(file,    t, hour, is_day, from, mph, lid) {
  print "date,hour,wind_from_degrees,wind_mph,stability,mixing_height_feet" > file
  from = whole(0, 359)
  for (t = 0; t < 168; t++) {
    hour = t % 24
    is_day = hour >= 8 && hour <= 18
    from = (from + 360 + whole(-20, 30)) % 360
    mph = is_day ? whole(7, 18) : whole(0, 5)
    lid = is_day ? 5000 - 600 * (hour > 14 ? hour - 14 : 14 - hour) : whole(300, 700)
    if (t == 62 || t == 63) continue
    if (t == 131) lid = ""
    printf "2027-04-%02d,%d,%d,%d,%s,%s\n", 5 + int(t / 24), hour, from, mph,
      substr("FFFFFFEEDDCCBBCCCDDEEFFF", hour + 1, 1), lid > file
  }
}

function write_places(file,    i, limits, at, side, slant) {
  print "name,limit_ug_m3,latitude,longitude,end_latitude,end_longitude" > file
  split("35 55 90 90 150 250", limits)
  for (i = 0; i < 2000; i++) {
    if (i % 3 == 0) at = somewhere(3, 2.5, 0, 0.8)
    else if (i % 3 == 1) at = somewhere(-5.5, -4, 0, 0.8)
    else at = somewhere(0, 0, 0.8, 10)
    printf "Home %d,%d,%s,,\n", i, limits[whole(1, 6)], at > file
  }

  for (i = 0; i < 10; i++) {
    side = 1.5 * i - 6.75
    slant = between(-0.3, 0.3)
    printf "Avenue %d,%d,%s,%s\n", i, 250 + 125 * (i % 3),
      position(side - slant, -7), position(side + slant, 7) > file
    printf "Street %d,%d,%s,%s\n", i, 500 - 125 * (i % 3),
      position(-7, side + slant), position(7, side - slant) > file
  }
}

BEGIN {
  seed = seed * 7919 + 104729
  write_units("units.csv")
  write_forecast("forecast.csv")
  write_places("places.csv")
}
