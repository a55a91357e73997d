#!/bin/sh
# Runs the built program on a piece far larger than any real one: 100,000 stripes and 100,000 bands,
# each of its own color, in a million panels.
set -eu

work=$(mktemp -d)
trap 'rm -rf "$work"' EXIT
cd "$work"

awk 'BEGIN {
  n = 100000
  printf "{\"width_cm\": %d, \"length_cm\": %d, \"warp_threads_per_cm\": 20.5,", n, n > "piece"
  printf "\"weft_rows_per_cm\": 6, \"warp_take_up_percent\": 10," > "piece"
  printf "\"weft_color\": \"c0\", \"ground_color\": \"c0\", \"stripes\": [" > "piece"
  for (i = 0; i < n; i++) printf "%s{\"color\": \"c%d\", \"width_cm\": 1}", i ? "," : "", i > "piece"
  printf "], \"bands\": [" > "piece"
  for (i = 0; i < n; i++) {
    printf "%s{\"pattern\": \"birds\", \"colors\": [\"c%d\"], \"length_cm\": 1}", i ? "," : "", i > "piece"
  }
  print "]}" > "piece"

  printf "{\"hourly_rate\": 20, \"share_percent\": 10, \"wholesale_markup_percent\": 25," > "collective"
  printf "\"retail_markup_percent\": 100, \"yarn_waste_percent\": 5, \"yarns\": {" > "collective"
  for (i = 0; i < n; i++) printf "%s\"c%d\": {\"meters\": 1000, \"price\": 10}", i ? "," : "", i > "collective"
  print "}}" > "collective"
}'

cat > weaver <<'END'
{
  "max_panel_width_cm": 0.1, "warp_threads_per_hour": 800, "setup_minutes_per_panel": 90,
  "rows_per_hour": 100, "seam_cm_per_hour": 50, "pattern_cm2_per_hour": { "birds": 40 },
  "color_changes_per_hour": 60
}
END

"$PROGRAM" piece --weaver weaver --collective collective --discount 50 > out
grep -Eq '^  0.10 cm wide +1000000$' out
grep -Eq '^  total +2050000$' out
[ "$(grep -Ec '^  pattern: birds +2500:00$' out)" = 100000 ]

# Each stripe but the ground's has two color changes, which take her a minute each.
grep -Eq '^  color changes +3333:18$' out

# Each color has 20.5 threads' worth of width, and the printed counts still add up.
[ "$(awk '/^Yarn/ { exit } /^  c[0-9]/ { sum += $2 } END { print sum }' out)" = 2050000 ]

# Its threads are 110,000 cm long, so they take far longer than the 130 cm on which she timed herself.
sed 's/^{$/{ "timed_warp_cm": 130,/' weaver > timed
"$PROGRAM" piece --weaver timed --collective collective > out
grep -Eq '^  warping +2168269:14$' out

# A quote that couldn't be written isn't reported as a success.
if [ -c /dev/full ]; then
  code=0
  "$PROGRAM" piece --weaver weaver --collective collective > /dev/full 2> err || code=$?
  [ "$code" = 3 ]
fi

# The largest layout: 10,000 stripes, each of its own color, in 100 panels of 205 million threads.
awk 'BEGIN {
  printf "{\"width_cm\": 1000000000, \"length_cm\": 100, \"warp_threads_per_cm\": 20.5,"
  printf "\"weft_rows_per_cm\": 6, \"warp_take_up_percent\": 10, \"weft_color\": \"c0\","
  printf "\"ground_color\": \"c0\", \"layout\": {\"groups\": [{\"stripes\": ["
  for (i = 0; i < 10000; i++) printf "%s{\"color\": \"c%d\", \"width_cm\": 99999.99}", i ? "," : "", i
  print "]}]}}"
}' > laid_out
sed 's/: 0.1,/: 10000000,/' weaver > changing
"$PROGRAM" laid_out --weaver changing --collective collective > out
[ "$(grep -c '^Panel [0-9]' out)" = 100 ]
[ "$(awk '/^Panel 1:/, /^Yarn/ { if (/^  c[0-9]/) sum += $2 } END { printf "%.0f", sum }' out)" = 20500000000 ]

# Every seam cuts a stripe, so each of the stripes ends in a change, which takes her a minute.
grep -Eq '^  color changes +166:40$' out

# With whole_stripes, each seam moves left to the end of a stripe, which saves her that change. The
# last panel grows by 99 cm, so she needs a wider loom.
sed 's/"groups"/"whole_stripes": true, &/' laid_out > whole
code=0
"$PROGRAM" whole --weaver changing --collective collective > out 2> err || code=$?
[ "$code" = 2 ]
grep -q 'takes more than 100 panels' err

sed 's/: 10000000,/: 10000099,/' changing > wider
"$PROGRAM" whole --weaver wider --collective collective > out
grep -Eq '^  10000099.00 cm wide +1$' out
grep -Eq '^  9999999.00 cm wide +99$' out
grep -Eq '^  color changes +165:01$' out

# On this loom the width alone takes 99 panels, but those hold only 9,999 whole stripes. So every seam
# is placed afresh, and she gets the same 100 panels.
sed 's/: 10000000,/: 10101011,/' changing > widest
"$PROGRAM" whole --weaver widest --collective collective > afresh
cmp out afresh
