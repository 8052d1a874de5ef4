# Reviews

## 2027-01-07, at 680935f
**No bug was found.**

### What was tried
- `season` on 6,000 drawn pools of 2 to 300 m², with drawn pumps, taps, timers and speeds, watching every call. Each rinse was followed at once by 30 seconds of settling, with the pump never dry during either. Nothing else went to waste, no tap water overflowed, and the pump was never blocked.
- 1,170 pools with slow taps, of 9 to 26 mm a day, that still replace the hottest day's evaporation. None ran dry unless it also did with no rinses.
- 720,000 library calls on 60,000 designs, with many numbers at the ends of their ranges. None aborted or gave NaN, no dust appeared or went missing, and a long call matched its minutes.
- A day cut into calls of 1 second to 24 hours, with and without restarts. Calls of 366 days in each valve position, of which the slowest took 3.5 s. Odd and mistyped timers, README.md's sample program and tables, and test/hosts.sh.

### For the owner to decide
These follow README.md or NOTES.md, but could mislead or hurt. Each is the farmhouse with the timer `10-18`, changed as it says. As it stands, that gives 141 clear days and 7 rinses, for EUR 131.30.

1. **A slow tap holds up rinses for weeks, and nothing says so.** A rinse waits for the refill to end. At 0.5 liters a minute, a full filter waits 3 days. At 0.22, which still replaces the hottest day's 297 liters, it waits 22 days and reaches 465 g of its 200. The row shows 3 rinses, with no line under it. Should a rinse go ahead during a refill when there's water for it?
2. **A pool that's too tight to settle is never rinsed, and looks cheaper for it.** Start it full, with the skimmer at 1497 mm and the mark at 1498. The filter is full for 119 days and reaches 1,460 g. The row shows 130 clear days and 0 rinses for EUR 118.80, with no line under it. With both 1 mm lower, it's rinsed 80 times, and sends 8,432 liters to waste in settling for 912 in rinsing. This is NOTES.md's open question. Whatever the answer, should a line say that a full filter went unrinsed?
3. **A fast tap may never open in time.** `season` only opens it if a whole minute's water fits. Take 4 m², starting full, with the skimmer at 1490 mm, the mark at 1495 and a tap of 45 liters a minute. The pump runs dry for 6,022 minutes. A line says so, but not that the tap is too fast. Should it open for part of a minute?
4. **Panels of 0 m² are still used.** An owner might set that area to see what the panels are worth. `season` still pumps over the roof, and gives 141 clear days for 795 kWh, where a roof that stays shut gives 147 for 852. With `10-18@50`, it says that the pump was too slow for the roof during 1220 hours of useful sun. Should an area of 0 keep the roof shut?
5. **A daemon that makes its pool anew every minute is never told to refill.** Over a day at 28 °C it loses no water, where one that keeps its pool loses 289 liters. Restarting each hour is within a liter of that. README.md warns of it. Is a way to save a pool whole wanted?
6. **One call can go from no warning to a dry pump.** From the refill mark, one call that rinses for 10 minutes ends with 291 seconds of running dry. NOTES.md says so. A real daemon has to watch the level during a rinse, as season.c does.
