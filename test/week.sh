#!/bin/sh
# Runs the built program, $PROGRAM, on week.awk's neighborhood, with a start every 15 minutes. Each
# checksum is that of the report from the plain simulation, which sums every place in every minute.
set -eu

awk -v seed=1 -f "$(dirname "$0")/week.awk"
"$PROGRAM" units.csv forecast.csv places.csv --interval 15 --shift-step 5 > report
[ "$(cksum < report)" = '1153292789 65513' ] || { head -20 report; exit 1; }

"$PROGRAM" units.csv forecast.csv places.csv --interval 15 > report
[ "$(cksum < report)" = '2568050563 65639' ] || { head -20 report; exit 1; }

# These are the sheets for the best start, and for one whose smoke lingers through a still night.
"$PROGRAM" units.csv forecast.csv places.csv --start '2027-04-11 10:45' > sheet
[ "$(cksum < sheet)" = '4237469982 105624' ] || { head -30 sheet; exit 1; }

"$PROGRAM" units.csv forecast.csv places.csv --start '2027-04-08 19:07' > sheet
[ "$(cksum < sheet)" = '2545559965 103569' ] || { head -30 sheet; exit 1; }

# With a row only every six hours, the week gives what it does when each row is copied out.
awk -F, 'NR == 1 || $2 % 6 == 0' forecast.csv > stepped.csv
awk -F, -v OFS=, 'NR == 1 { print; next } { for (i = 0; i < 6; i++) { print; $2++ } }' \
  stepped.csv > copied.csv
for option in --interval=60 '--start=2027-04-08 19:07'; do
  "$PROGRAM" units.csv stepped.csv places.csv "$option" --shift-step 5 --forecast-step 6 > held
  "$PROGRAM" units.csv copied.csv places.csv "$option" --shift-step 5 | cmp - held
done
