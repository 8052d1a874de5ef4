#!/bin/sh
# Builds the library for C, and runs the C programs. It runs in the package's folder.
set -eu

stet build --lib c pool.stet -o dist/c

# The header names each export that may abort its caller, even by testing an argument's type, which no claim covers.
# Only advance may, in the ways that README.md lists.
if grep ' may stop: ' dist/c/pool.h | grep -v '^// Pool\.advance ' >&2; then exit 1; fi

compile() {
  cc -O2 -Wall -Wextra -Werror -iquote hosts/c -iquote dist -iquote dist/c "hosts/c/$1.c" \
    dist/c/libpool.a -lm -o "dist/$1"
}

compile tests
dist/tests

compile old_daemon
dist/old_daemon | diff hosts/c/old_daemon.txt -

compile season
dist/season | diff hosts/c/season.txt -

# With no pump nothing is paid, and the same hours give the same season however they're written.
dist/season 0-0 | awk 'NR == 3 { exit !($5 == 0 && $6 == 0 && $7 == 0) } END { if (NR != 3) exit 1 }'
test "$(dist/season 22-6 | cut -c13-)" = "$(dist/season 0-6,22-24 | cut -c13-)"

# Prints a timer's clear and warm days, kWh, euros, rinses and tap liters, and any hours that were too slow for the roof.
figures() {
  dist/season "$1" | awk 'NR == 3 { printf "%s %s %s %s %s %s", $2, $3, $5, $6, $7, $8 } NR > 3 { printf " %s", $10 }'
}

test "$(figures 10-18@100)" = '141 108 797 131.30 7 38100'
test "$(figures 10-18@70)" = '132 108 286 47.13 7 38085'
test "$(figures 10-18@50)" = '133 41 143 23.61 7 26520 1220'
test "$(figures 0-7@50,10-18@70)" = '141 107 411 58.38 7 37935'
test "$(figures 0-24@40,10-18@70)" = '143 107 478 71.55 7 37905 466'
test "$(figures 10-18@70,0-24@40)" = '143 107 478 71.55 7 37905 466'

# A speed lasts past midnight, and doesn't carry over to the next span.
test "$(figures 22-6@20,12-14)" = "$(figures 12-14@100,0-6@20,22-24@020)"

# The heading and the rows are as long as each other, however long a timer is.
dist/season 14-15 0-1@20,1-2@30,2-3@40,3-4@50,4-5@60,14-18@70 10-18@70 |
  awk 'NR == 2 { width = length } NR > 1 && length == width { rows++ } END { exit rows != 4 }'

for timer in '' 3- 3-25 24-2 -1-4 3-4, 3-4x 10-18@19 10-18@101 10-18@0 10-18@ 10-18@70.5 10-18@70@80 @70 \
  10-18@+70 10-18@-70 '10-18@ 70' 10-18@0x46 10-18@,3-4 10-18@70, 10-18@4294967366 10-18@18446744073709551686; do
  status=0
  dist/season 14-15 "$timer" >dist/table.txt 2>dist/refusal.txt || status=$?
  test "$status" = 2
  test ! -s dist/table.txt
  grep -q 'as in 0-7@50,10-18@70' dist/refusal.txt
done

compile season_tests
dist/season_tests

compile settling_tests
dist/settling_tests

sed -E '/^static/s/(weather|tariff)_at/made_up_&/' hosts/c/season.c >dist/season_without_summer.c
compile own_summer_tests
dist/own_summer_tests

# Tries a timer on the owner's own pool, which is farmhouse.h as that sed script leaves it.
# A second script, after the timer, puts the owner's weather or prices in season.c.
season_with() {
  mkdir -p dist/own
  sed "${3-}" hosts/c/season.c >dist/own/season.c
  sed "$1" hosts/c/farmhouse.h >dist/own/farmhouse.h
  cc -O2 -iquote dist/c dist/own/season.c dist/c/libpool.a -lm -o dist/own/season && dist/own/season "$2"
}

# Prints those columns of a table's only row, and then any lines under it.
columns() {
  awk "NR == 3 { print $1 } NR > 3"
}

# Prints a row's rinses and the lines under it, all on one line.
rinses_with() {
  season_with "$@" | columns '$7' | tr -d '\n'
}

# A pool that's 20 cm shallower needs the farmhouse's 7 rinses, and within 5% of its 38,100 liters.
season_with 's/1500/1300/; s/1320/1120/; s/1350/1150/; s/1400/1200/' 10-18 |
  awk 'NR == 3 { is_right = $7 == 7 && $8 > 36250 && $8 < 39950 } END { exit !is_right }'

# The row has a rinse, and no line about the pump follows it.
rinses_without_trouble() {
  awk '{ rinses = $7 } END { exit !(NR == 3 && rinses >= 1) }'
}

# A pool of 12 m2 can't always spare a whole rinse.
season_with 's/surface_m2 = 32/surface_m2 = 12/; s/1400 \* 32/1400 * 12/' 10-18 | rinses_without_trouble

# This tap keeps up over a day, but not in its hottest hours, so a rinse has to leave water for those.
test "$(rinses_with 's/surface_m2 = 32/surface_m2 = 12/; s/1400 \* 32/1350 * 12/; s/1500/1350/
                     s/grams = 200/grams = 50/; s/per_minute = 15/per_minute = 0.09/' 0-24)" = \
  '10  The filter stayed full for 10 days in a row.'

# A season in which the pump couldn't work says so. With no tap, it's dry for all 153 days of 8 hours.
season_with 's/1400/1000/; s/per_minute = 15/per_minute = 0/' 10-18 |
  grep -qx '  The pump ran dry for 73440 minutes, and was blocked for 0\.'

# It can't lift water 17 m, so the roof stays shut and the filtering goes on.
season_with 's/height_m = 4/height_m = 17/' 10-18 >dist/high_roof.txt
test "$(awk 'NR == 3 { print $2, $3, $5 }' dist/high_roof.txt)" = '147 40 852'
test "$(sed 1,3d dist/high_roof.txt)" = '  The pump was too slow for the roof during 1220 hours of useful sun.'

season_with 's/height_m = 4/height_m = 13.51/' 10-18 |
  grep -qx '  The pump was too slow for the roof during 1 hour of useful sun\.'

# A pump that's dry all season isn't called too slow as well.
test "$(season_with 's/1400/1000/; s/per_minute = 15/per_minute = 0/; s/height_m = 4/height_m = 17/' 10-18 | sed 1,3d)" = \
  '  The pump ran dry for 73440 minutes, and was blocked for 0.'

# With a windy day each week, a rinse has to leave more water than it does in the made-up summer.
test "$(season_with 's/surface_m2 = 32/surface_m2 = 12/; s/1400 \* 32/1400 * 12/; s/1350/1330/
                     s/grams = 200/grams = 190/; s/per_minute = 15/per_minute = 0.23/' 10-18 \
  's/wind_m_per_second = /&day % 7 == 3 ? 5 : /' | columns '$2, $3, $6, $7, $8')" = '153 133 132.15 4 19989'

# The second timer takes less from the tap, but only because it leaves the pool lower.
test "$(dist/season 10-18@56 | columns '$8, $10, $11')" = '37950 38328 68.99'
test "$(dist/season 10-18@57 | columns '$8, $10, $11')" = '36855 38447 69.20'
test "$(season_with 's/1400/1000/' 10-18 | columns '$8, $10, $11' | head -1)" = '50895 39053 70.30'

# Expects no table for that pool, and an error that has that text in it.
is_refused() {
  if season_with "$1" 10-18 >dist/table.txt 2>dist/refusal.txt; then
    echo "hosts.sh: $2 wasn't refused" >&2
    exit 1
  fi

  test ! -s dist/table.txt
  grep -qF "$2" dist/refusal.txt
}

# Wherever farmhouse.h sets a field that the library has as a whole number, a fraction is refused.
for field in $(sed -n 's/^  int64_t \([a-z0-9_]*\);.*/\1/p' dist/c/pool.h | sort -u); do
  if grep -q "\.$field = " hosts/c/farmhouse.h; then is_refused "s/\.$field = /&0.5 + /" "$field = 0.5 +"; fi
done

is_refused 's/m2 = 32/m2 = 13.75/; s/1400 \* 32/1400 * 13.75/' 'surface_m2 = 13.75'
is_refused 's/1320/1320.5/' 'skimmer_mm = 1320.5'
test "$(season_with 's/m2 = 32/m2 = 14/; s/1400 \* 32/1400 * 14/' 10-18 | columns '$8')" = 19110

# A whole number is still whole if it's worked out from fractions.
test "$(season_with 's/m2 = 32/m2 = 12.8 * 2.5/; s/1320/1320.0/' 10-18)" = "$(dist/season 10-18)"

without_panels() {
  season_with 's/area_m2 = 20/area_m2 = 0/' "$1" | columns '$2, $3, $5'
}

test "$(without_panels 10-18@56)" = '137 41 183'
test "$(without_panels 10-18@50)" = '133 41 143'
test "$(without_panels 10-18)" = '147 40 852'

# A filter that stays full for two days gets a line. At 0.7 liters a minute, its longest wait is 1.9 days.
test "$(rinses_with 's/per_minute = 15/per_minute = 0.22/' 10-18)" = '3  The filter stayed full for 21 days in a row.'
test "$(rinses_with 's/per_minute = 15/per_minute = 0.5/' 10-18)" = '7  The filter stayed full for 3 days in a row.'
test "$(rinses_with 's/per_minute = 15/per_minute = 0.7/' 10-18)" = 7
test "$(rinses_with 's/1400/1500/; s/1320/1497/; s/1350/1498/' 10-18)" = \
  '0  The filter stayed full for 119 days in a row.'
test "$(rinses_with '' 0-0)" = 0
test "$(rinses_with 's/1400 \* 32/&, .dust.in_filter_grams = 200/' 0-0)" = \
  '0  The filter stayed full for 153 days in a row.'
