#!/bin/sh
# Runs the built program, $PROGRAM, on a town where far more homes nearly tie than the search has
# room for. The checksum is that of the sheet from the plain simulation.
set -eu

awk -v seed=1 -f "$(dirname "$0")/week.awk"
awk -v n=45 -f "$(dirname "$0")/town.awk" > places.csv
"$PROGRAM" units.csv forecast.csv places.csv --start '2027-04-05 10:00' > sheet
[ "$(cksum < sheet)" = '2079138782 1301' ] || { cat sheet; exit 1; }
