# Prints places.csv for a town of n by n homes, six miles from week.awk's units. Smoke that has
# drifted for hours covers them all about evenly. Run it as `awk -v n=45 -f town.awk`.
BEGIN {
  print "name,limit_ug_m3,latitude,longitude,end_latitude,end_longitude"
  for (i = 0; i < n * n; i++)
    printf "Home %d,35,%.4f,%.4f,,\n", i, 39.13 + int(i / n) * 0.0004, -96.5 + i % n * 0.0005
}
