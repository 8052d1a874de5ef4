# Notes

## Rules that must always hold
1. No liter appears or vanishes. What's in the pool is what it started with, plus rain and tap water, less evaporation, overflow and what the pump sent to waste.
2. The pump moves no water once the level is below every open intake, so it can't drain the pool past them.
3. The roof panels neither warm nor cool the pool unless water is flowing through them.
4. The refill mark is above every intake, and no report has a dry intake without the refill warning. I'm told to rinse when the filter is full.
5. I pay for all the electricity that the pump takes and all the water that the tap gives, and for nothing else, at the tariff of that moment.
6. At every speed, the pump runs where its slowed curve meets the resistance of the pipes and the filter, and I pay for just the power on that curve.
7. A bad reading or valve position is refused and changes nothing. It doesn't bring down the daemon that holds my relays.
8. A reading within a sensor's small error gives exactly the report that 0 W/m² or 100% would.
9. No rinse that `season` runs, with its settling run, leaves the pump dry, in a pool whose tap can keep it at its refill mark. That holds in my own weather, if my tap replaces its worst day's evaporation within that day, up to the limit that README.md gives.
10. No number given for a field's label brings down my daemon.
11. A daemon that names its fields in initializers, or zeroes its structures first, and sets no speed, fixed power or needed rinse flow, needs only recompiling, and gets exactly the reports that it got before the library had them.
12. `season` never runs the pump blocked.
13. After a rinse, `season` sends no water back to the pool until it has settled the sand.
14. `season` sends water to waste only to rinse or to settle.
15. A row's net liters are exactly what evaporated, overflowed and went to waste, less the rain.
16. If the filter stays full for two days, `season` tells me.

## Other rules
- The pump has suction while any open intake is covered, even if another open one is dry.
- A level exactly at an intake still feeds it, so draining stops one liter below. The floor drain feeds until the pool is empty. With every intake closed, there's no suction.
- The pump primes itself again as soon as an open intake is covered. Running dry takes half of its shutoff power, and running blocked takes all of it. Neither damages it or warms the water.
- `blocked` means that the filter valve is closed, or that the roof is higher than the pump can lift at its speed.
- A speed is a whole percent from 20 to 100, and 0 means 100. Any other is refused with the range 20 to 100, even with the pump off.
- At a share s of full speed, the greatest flow is s times the data sheet's, and the shutoff pressure s² times. Each of the two powers is the fixed power, plus s³ times the rest. Running dry and blocked go by that curve too. The fixed power is from 0 to the lesser of the data sheet's two powers.
- A good rinse needs a flow, from 0 to 1000 m³/h. Below it, a liter cleans as (flow ÷ needed flow)² of a liter would, by the flow at the start of that second. That holds at full speed too, if a clogged filter is what slows the flow. Every liter still goes to waste.
- Rinsing means backwash. The filter valve has five positions, numbered 0 to 4, and any other number is refused. The short settling run that a six-way valve labels "rinse" is given as `waste`, and a daemon has to ask for it.
- Rinsing and draining go through the same resistance as the pool's pipes, and never reach the roof. Nothing siphons while the pump is off.
- The library never changes a speed or a valve itself. An open roof valve at night cools the pool, and an open tap overflows it and is still paid for.
- A call always runs for its whole time, and the refill mark only has to be 1 mm above the intakes. So one call can go from no warning to a dry pump.
- Warnings and the pump's state describe the end of a call. `pump_time` shows whether the pump ran dry or blocked during it.
- Time runs in steps of a minute, or of a second while the pump is set to send water to waste. So one long call gives just what its minutes would, and other ways of cutting it up differ slightly.
- Rain, tap water, evaporation and waste are each rounded to whole liters, and the fraction is carried forward.
- The daemon runs all the time, and keeps one pool. A report has no fractions of a liter, so it doesn't save a pool whole.
- Rain arrives at the air's temperature. Dew is ignored, and the water stays from 0 to 100 °C.
- One call covers from 0 seconds to 366 days. Other numbers have generous physical ranges, and one outside its range is refused rather than corrected.
- A sensor's small error is sunshine from -30 up to 0 W/m², which counts as 0, or humidity from 100 up to 105%, which counts as 100. Anything beyond those, or NaN, is refused with the range that's accepted: -30 to 2500, or 0 to 105.
- Electricity may have a negative price, and water may not. Half a cent rounds up. Standing charges and taxes aren't added.
- `season` opens the tap at the refill warning, and fills a third of the way from that mark to the rim. It never opens it unless a minute's water fits, and puts off a rinse while it's filling. If a rinse is waiting, the refill goes on, while there's room, until the pool can spare 30 seconds of rinsing and the settling run.
- `season` begins a rinse only in the timer's hours. It lasts three minutes where there's water enough, and otherwise ends, to the second, while there's still enough above the skimmer for its whole settling run. That begins a refill at once, even with no warning, and a filter that's still full is rinsed again after it. A rinse and its settling run count once, if either sends water to waste.
- Together they leave at least 3 liters above the skimmer, and a minute's evaporation at the rate that README.md gives, which goes by every minute of the season, whatever the timer. If the tap gives less than that rate, they also leave 12 hours of what it lacks. A pool that can't spare a second's rinsing and the settling run beyond this, even when it's full, is never rinsed.
- A settling run begins as its rinse ends, however short that was, and lasts 30 seconds, even past the timer's hours. A rinse that couldn't begin has none. It runs at full speed from the skimmer to waste, with the roof shut, and the tap may be open. The rest of that minute goes by the timer, and no rinse begins before the next.
- A timer's speed is written in digits alone, so `@+70` and `@ 70` are mistyped, and `@070` is 70. Where spans overlap, the fastest wins. `season` rinses and settles at full speed, and then returns to the timer's.
- `season` opens the roof when the sun is worth it and the flow that way is at least a quarter of the flow without it, at that moment's speed and with the filter as it then is. Otherwise filtering goes on with the roof shut.
- If too little flow kept the roof shut for an hour or more of useful sun, a line says so in whole hours, rounded down, as "1 hour" or "466 hours". It follows any line about a dry pump. Time when the pump is off, rinsing, settling or dry doesn't count.
- The net liters are priced as in the season's last hour, to the nearest cent. Half a cent rounds up, so -4.5 cents is -0.04.
- `season` refuses a fraction by its value, so a surface of `12.8 * 2.5` is accepted. The start is given in liters, so `1400.5 * 32` is accepted too, and runs exactly as written.
- The filter's time full runs from the first report with the rinse warning to the first without it, or to the season's end, whether or not the pump is on. A rinse that leaves it full is no break.
