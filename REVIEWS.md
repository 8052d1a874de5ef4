# Reviews

## 2027-01-07, at 680935f
**No bug was found.**

### What was tried
- `season` on 6,000 drawn pools of 2 to 300 m², with drawn pumps, taps, timers and speeds, watching every call. Each rinse was followed at once by 30 seconds of settling, with the pump never dry during either. Nothing else went to waste, no tap water overflowed, and the pump was never blocked.
- 1,170 pools with slow taps, of 9 to 26 mm a day, that still replace the hottest day's evaporation. None ran dry unless it also did with no rinses.
- 720,000 library calls on 60,000 designs, with many numbers at the ends of their ranges. None aborted or gave NaN, no dust appeared or went missing, and a long call matched its minutes.
- A day cut into calls of 1 second to 24 hours, with and without restarts. Calls of 366 days in each valve position, of which the slowest took 3.5 s. Odd and mistyped timers, README.md's sample program and tables, and test/hosts.sh.

### For the owner to decide
These follow README.md or NOTES.md, but could mislead or hurt. Each is the farmhouse with the timer `10-18`, changed as it says. As it stands, that gives 141 clear days and 7 rinses, for EUR 131.30.

1. **A slow tap holds up rinses for weeks, and nothing says so.** A rinse waits for the refill to end. At 0.5 liters a minute, a full filter waits 3 days. At 0.22, which still replaces the hottest day's 297 liters, it waits 22 days and reaches 465 g of its 200. The row shows 3 rinses, with no line under it. Should a rinse go ahead during a refill when there's water for it?
2. **A pool that's too tight to settle is never rinsed, and looks cheaper for it.** Start it full, with the skimmer at 1497 mm and the mark at 1498. The filter is full for 119 days and reaches 1,460 g. The row shows 130 clear days and 0 rinses for EUR 118.80, with no line under it. With both 1 mm lower, it's rinsed 80 times, and sends 8,432 liters to waste in settling for 912 in rinsing. This is NOTES.md's open question. Whatever the answer, should a line say that a full filter went unrinsed?
3. **A fast tap may never open in time.** `season` only opens it if a whole minute's water fits. Take 4 m², starting full, with the skimmer at 1490 mm, the mark at 1495 and a tap of 45 liters a minute. The pump runs dry for 6,022 minutes. A line says so, but not that the tap is too fast. Should it open for part of a minute?
4. **Panels of 0 m² are still used.** An owner might set that area to see what the panels are worth. `season` still pumps over the roof, and gives 141 clear days for 795 kWh, where a roof that stays shut gives 147 for 852. With `10-18@50`, it says that the pump was too slow for the roof during 1220 hours of useful sun. Should an area of 0 keep the roof shut?
5. **A daemon that makes its pool anew every minute is never told to refill.** Over a day at 28 °C it loses no water, where one that keeps its pool loses 289 liters. Restarting each hour is within a liter of that. README.md warns of it. Is a way to save a pool whole wanted?
6. **One call can go from no warning to a dry pump.** From the refill mark, one call that rinses for 10 minutes ends with 291 seconds of running dry. NOTES.md says so. A real daemon has to watch the level during a rinse, as season.c does.

## 2027-01-07, at 48483cf
**No bug was found.** This review looked where the one above didn't, and that one's six gaps still stand.

### What was tried
- Rule 9 in the summer's worst weather, which for a deep pool is a storm's wind and not a hot day. A rinse down to the reserve at every hour of 120 days, in 144 pools up to 3.5 m deep, with taps that only just replace a hot day's evaporation. None uncovered the skimmer in the next two days.
- 8,000 whole seasons with such taps. Five ran dry where they wouldn't have with no rinses. Each had its mark 3 mm above the skimmer, and a tap that fell behind in a storm three to six days after the last rinse, so the tap didn't keep it at its mark.
- 6,000 seasons in tight pools with taps of 5 to 60 liters a minute. None ran dry. A filter stayed full for over two days in 28 of them, much as in gap 2.
- Rule 11, on 300,000 drawn calls against the library from before speeds (9a98872). Every report and refusal matched to the last bit.
- The same calls from a daemon that changes the rounding mode, flushes tiny numbers to zero, traps on NaN or moves its pool with memcpy. Also under seven sets of compiler flags, including the sanitizers. No report changed. The header compiles as C++, and valgrind found nothing in a shorter run.
- `10-18` at 34 speeds, and with filters that need up to 100 m³/h to rinse.

### For the owner to decide
Each is the farmhouse, changed as it says.

7. **A little more speed can cloud the pool for the summer, and no line says why.** `10-18@53` gives 135 clear days, `10-18@56` gives 14, and `10-18@70` gives 132. At 56 the roof just passes the rule of a quarter of the flow, so it opens and takes most of the filtering away. README.md shows only 50 and 70, so a reader would expect the speeds between them to be about as clear. Should the roof need more of the flow, or README.md warn of the dip?
8. **The tap's liters and euros can rank two timers the wrong way round.** They leave out how full the pool ends, and one refill is 1,600 liters. `10-18@57` shows 36,855 liters for EUR 66.34, and `10-18@56` shows 37,950 for 68.31. But 57 loses 119 liters more, and just ends 1,214 lower. The EUR 1.97 that it seems to save outweighs the 1.19 more that it costs in electricity. Should the table count the water that would bring the pool back to its first level?
9. **Rule 9 can fail in your own weather.** It rests on `peak_evaporation_mm_per_hour` in season.c, which README.md doesn't mention where it invites your own records. Make the wind 5 m/s when `day % 7 == 3`, so that evaporation reaches 1.5 mm an hour. Take 12 m² starting at 1400 mm, the mark at 1330, a filter of 190 g and a tap of 0.23 liters a minute, which replaces the worst day's 330 liters. With `10-18`, the pump runs dry for 4 minutes, an hour and a half after a rinse, and a line says so. It doesn't with no rinses, or with that constant at 1.5. Should `season` work the figure out from the weather?
10. **Two kinds of old daemon need more than recompiling, despite rule 11.** One that fills its `pool_Controls` a field at a time, in memory that it didn't zero, now passes a stray speed. With a reused block from malloc, a call that the old library accepted was refused for `speed_percent`. One that writes its `pool_Design` as a flat list of numbers, with no inner braces, has them shifted, and was refused for `filter_capacity_grams`. `-Wall` warns only of the second. README.md speaks only of initializers that leave the new fields out. Should rule 11 say that too?
11. **A surface that isn't a whole number is cut down without a word.** For a pool of 5.5 m by 2.5, put 13.75 in place of both 32s in farmhouse.h. It compiles cleanly even with `-Wall -Wextra`, and runs as 13 m² that starts 80 mm too high. `10-18` then shows 16,755 liters from the tap, where 13 m² takes 18,270 and 14 m² takes 19,110. Should farmhouse.h say that it takes whole square meters?

## What the owner decided
Gaps 3, 5, 6 and 7 stay as built. So do the waits in 1 and 2, which now get a line under the row. Gaps 4, 8, 9 and 11 are fixed, and rule 11 is reworded for 10.
