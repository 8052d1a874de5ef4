#!/bin/sh
# Runs the season as its owner would, and checks what it prints. It runs in the package's folder.
set -eu
. test/helpers/build.sh
. test/helpers/cases.sh

compile_strictly hosts/c/season.c "$work/season"

# ---- The table ----

# season.txt is the program's own output, so this only shows that something has changed.
begin 'The sample timers give the table that they did'
season
output | diff hosts/c/tests/season.txt - || fail 'it differs from season.txt'

begin 'The heading and the rows are as long as each other, however long a timer is'
season 14-15 0-1@20,1-2@30,2-3@40,3-4@50,4-5@60,14-18@70 10-18@70
heading=$(output | grep '^pump hours')
expect_equal "the number of lines of the heading's length" "$(output | grep -cx ".\{${#heading}\}")" 4

# ---- Timers ----

begin 'With no pump, nothing is paid'
season 0-0
expect_row kwh=0 electricity_eur=0.00 rinses=0
expect_no_lines

begin "The same hours give the same season, however they're written"
expect_alike 22-6 0-6,22-24

begin 'A span that ends as it begins never runs the pump'
expect_alike 0-0 5-5
expect_row clear=3 warm=42 kwh=0 net_liters=23574

begin 'A span may end at 0 for midnight'
expect_alike 23-24 23-0
expect_row clear=6 warm=38 kwh=107 net_liters=27948

begin 'A slower pump costs less'
season 10-18@100
expect_row clear=141 warm=108 kwh=797 electricity_eur=131.30 rinses=7 tap_liters=38100
expect_no_lines
season 10-18@70
expect_row clear=132 warm=108 kwh=286 electricity_eur=47.13 rinses=7 tap_liters=38085
expect_no_lines
season 0-7@50,10-18@70
expect_row clear=141 warm=107 kwh=411 electricity_eur=58.38 rinses=7 tap_liters=37935
expect_no_lines

begin 'Where spans overlap, the fastest wins'
for timer in 0-24@40,10-18@70 10-18@70,0-24@40; do
  season "$timer"
  expect_row clear=143 warm=107 kwh=478 electricity_eur=71.55 rinses=7 tap_liters=37905
  expect_lines 'The pump was too slow for the roof during 466 hours of useful sun.'
done

begin "A speed lasts past midnight, and doesn't carry over to the next span"
expect_alike 22-6@20,12-14 12-14@100,0-6@20,22-24@020

begin 'A mistyped timer is refused before anything is printed'
for timer in '' 3- 3-25 24-2 -1-4 3-4, 3-4x 10-18@19 10-18@101 10-18@0 10-18@ 10-18@70.5 10-18@70@80 @70 \
  10-18@+70 10-18@-70 '10-18@ 70' 10-18@0x46 10-18@,3-4 10-18@70, 10-18@4294967366 10-18@18446744073709551686; do
  season_exits 2 14-15 "$timer"
  expect_equal 'the number of bytes printed' "$(($(output | wc -c)))" 0
  expect_in_error 'as in 0-7@50,10-18@70'
done

# ---- The owner's own numbers ----

begin "A pool that's 20 cm shallower needs the farmhouse's 7 rinses, and within 5% of its 38,100 liters"
pool rim_mm=1300 skimmer_mm=1120 refill_mm=1150 liters='1200 * 32'
season 10-18
expect_row rinses=7
expect_above tap_liters 36250
expect_below tap_liters 39950

begin 'A smaller pool takes less water'
pool surface_m2=14 liters='1400 * 14'
season 10-18
expect_row tap_liters=19110

begin 'A refill mark at the skimmer is refused'
pool refill_mm=1320
expect_out_of_range 'season: refill_mm has to be from 1321 to 1500'

begin 'A bad reading on the 9th of August is refused'
weather_when 'day == 31 + 30 + 31 + 8' humidity_percent=106
expect_out_of_range 'season: humidity_percent has to be from 0 to 105'

whole_numbers=$(sed -n 's/^  int64_t \([a-z0-9_]*\);.*/\1/p' "$library/pool.h" | sort -u)
for name in $whole_numbers; do
  grep -q "\.$name = " hosts/c/farmhouse.h || continue
  begin "The library has $name as a whole number, so a fraction is refused"
  edit farmhouse.h "\.$name = " '&0.5 + '
  expect_build_error "$name = 0.5 +"
done

begin 'A pool of 5.5 m by 2.5 is refused'
pool surface_m2=13.75 liters='1400 * 13.75'
expect_build_error 'surface_m2 = 13.75'

begin 'Half a millimeter is refused'
pool skimmer_mm=1320.5
expect_build_error 'skimmer_mm = 1320.5'

begin "A whole number is still whole if it's worked out from fractions"
season 10-18
usual_table=$(output)
pool surface_m2='12.8 * 2.5' skimmer_mm=1320.0
season 10-18
expect_equal 'the table' "$(output)" "$usual_table"

# ---- Rinses ----

begin "A pool that can't always spare a whole rinse is still rinsed"
pool surface_m2=12 liters='1400 * 12'
season 10-18
expect_above rinses 0
expect_no_lines

begin 'If the tap keeps up over a day, but not in its hottest hours, a rinse leaves water for those'
pool surface_m2=12 liters='1350 * 12' rim_mm=1350 capacity_grams=50 tap_liters_per_minute=0.09
season 0-24
expect_row rinses=10
expect_lines 'The filter stayed full for 10 days in a row.'

begin 'With a windy day each week, a rinse leaves more water than in the made-up summer'
pool surface_m2=12 liters='1400 * 12' refill_mm=1330 capacity_grams=190 tap_liters_per_minute=0.23
weather_when 'day % 7 == 3' wind_m_per_second=5
season 10-18
expect_row clear=153 warm=133 electricity_eur=132.15 rinses=4 tap_liters=19989
expect_no_lines

# ---- A dry pump ----

begin 'Below the skimmer and with no tap, the pump is dry for all 153 days of 8 hours'
pool liters='1000 * 32' tap_liters_per_minute=0
season 10-18
expect_lines 'The pump ran dry for 73440 minutes, and was blocked for 0.'

begin "A pump that's dry all season isn't called too slow as well"
pool liters='1000 * 32' tap_liters_per_minute=0 height_m=17
season 10-18
expect_lines 'The pump ran dry for 73440 minutes, and was blocked for 0.'

begin 'With no tap, a slow pump misses the sun until it runs dry'
pool tap_liters_per_minute=0
season 10-18@50
expect_row clear=25 rinses=0 tap_liters=0 net_liters=23638 net_eur=42.55
expect_lines 'The pump ran dry for 61920 minutes, and was blocked for 0.' \
  'The pump was too slow for the roof during 190 hours of useful sun.'

# README.md gives this as a limit.
begin "A slow tap waits for the refill mark, even if that's too low to last through a wind"
pool surface_m2=12 liters='1450 * 12' refill_mm=1326 capacity_grams=150 tap_liters_per_minute=0.21
weather_when 'day % 7 == 3 && hour >= 6 && hour < 18' wind_m_per_second=8
season 10-18
expect_row rinses=4 tap_liters=18795
expect_lines 'The pump ran dry for 104 minutes, and was blocked for 0.' 'The filter stayed full for 2 days in a row.'

# ---- The roof ----

begin 'Half speed is too slow for the roof'
season 10-18@50
expect_row clear=133 warm=41 kwh=143 electricity_eur=23.61 rinses=7 tap_liters=26520
expect_lines 'The pump was too slow for the roof during 1220 hours of useful sun.'

begin "As the roof comes within the pump's reach, the clear days dip"
season 10-18@53
expect_row clear=135 warm=41
expect_lines 'The pump was too slow for the roof during 1220 hours of useful sun.'
season 10-18@55
expect_row clear=43 warm=91
expect_lines 'The pump was too slow for the roof during 260 hours of useful sun.'
season 10-18@56
expect_row clear=14 warm=106
expect_no_lines
season 10-18@60
expect_row clear=93 warm=107
expect_no_lines
season 10-18@65
expect_row clear=122 warm=108
expect_no_lines

begin "The pump can't lift water 17 m, so the roof stays shut and the filtering goes on"
pool height_m=17
season 10-18
expect_row clear=147 warm=40 kwh=852
expect_lines 'The pump was too slow for the roof during 1220 hours of useful sun.'

begin 'One hour of missed sun gets a line'
pool height_m=13.51
season 10-18
expect_lines 'The pump was too slow for the roof during 1 hour of useful sun.'

begin 'With no panels, the roof stays shut and no sun is useful'
pool area_m2=0
season 10-18@56
expect_row clear=137 warm=41 kwh=183
expect_no_lines
season 10-18@50
expect_row clear=133 warm=41 kwh=143
expect_no_lines
season 10-18
expect_row clear=147 warm=40 kwh=852
expect_no_lines

# ---- Net water ----

begin 'The second timer takes less from the tap, but only because it leaves the pool lower'
season 10-18@56
expect_row tap_liters=37950 net_liters=38328 net_eur=68.99
expect_no_lines
season 10-18@57
expect_row tap_liters=36855 net_liters=38447 net_eur=69.20
expect_no_lines

begin "The water that fills a low pool isn't counted as lost"
pool liters='1000 * 32'
season 10-18
expect_row tap_liters=50895 net_liters=39053 net_eur=70.30

# ---- A filter that stays full ----

begin 'A slow tap holds rinses up'
pool tap_liters_per_minute=0.22
season 10-18
expect_row rinses=3
expect_lines 'The filter stayed full for 21 days in a row.'
pool tap_liters_per_minute=0.5
season 10-18
expect_row rinses=7
expect_lines 'The filter stayed full for 3 days in a row.'

begin 'A wait of 1.9 days gets no line'
pool tap_liters_per_minute=0.7
season 10-18
expect_row rinses=7
expect_no_lines

begin "A pool that's too tight to settle is never rinsed"
pool liters='1500 * 32' skimmer_mm=1497 refill_mm=1498
season 10-18
expect_row rinses=0
expect_lines 'The filter stayed full for 119 days in a row.'

begin 'With no pump, a filter that starts full stays full all season'
pool dust.in_filter_grams=200
season 0-0
expect_row rinses=0
expect_lines 'The filter stayed full for 153 days in a row.'
