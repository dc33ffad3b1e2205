#!/bin/sh
# Measures the time and the memory that one town takes, with GNU time. The limits are for four
# cores, so the gate doesn't run this. Run it from the project's top.
set -eu

stet build -o tmp/burnplan
cd tmp
awk -v seed=1 -f ../test/week.awk

# Takes the homes on a side, the most megabytes, and any options.
measure() {
  awk -v n="$1" -f ../test/town.awk > places.csv
  side=$1 most=$2
  shift 2
  env time -f '%e %M' -o usage ./burnplan units.csv forecast.csv places.csv "$@" > report
  read -r seconds kilobytes < usage
  echo "$side by $side: $seconds s, $((kilobytes / 1000)) MB $*"
  [ "$kilobytes" -le $((most * 1000)) ]
}

measure 45 300
measure 45 300 --start '2027-04-05 10:00'
measure 100 1000
measure 100 1000 --start '2027-04-05 10:00'
