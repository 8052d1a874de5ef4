# Notes

## Rules that must always hold
1. No liter appears or vanishes. What's in the pool is what it started with, plus rain and tap water, less evaporation, overflow and what the pump sent to waste. So a row's net liters are exactly those three losses, less the rain.
2. The pump moves no water once the level is below every open intake, so it can't drain the pool past them.
3. The roof panels neither warm nor cool the pool unless water is flowing through them.
4. The refill mark is above every intake, and no report has a dry intake without the refill warning.
5. I'm told to rinse when the filter is full, and if it stays full for two days, `season` tells me.
6. At every speed, the pump runs where its slowed curve meets the resistance of the pipes and the filter. I pay for all the power on that curve and all the water that the tap gives, and for nothing else, at the tariff of that moment.
7. No reading, valve position or number for a field's label brings down the daemon that holds my relays. A sensor's small error makes no difference to a report, and any other bad reading or position is refused and changes nothing.
8. A daemon that names its fields in initializers, or zeroes its structures first, and sets no speed, fixed power or needed rinse flow, needs only recompiling, and gets exactly the reports that it got before the library had them.
9. No rinse that `season` runs, with its settling run, leaves the pump dry, in a pool whose tap can keep it at its refill mark. That holds in my own weather too, with the tap and within the limits that README.md gives.
10. `season` sends water to waste only to rinse or to settle, and after a rinse it sends none back to the pool until it has settled the sand.
11. `season` never runs the pump blocked.

## Other rules

### The pump and the valves
- The pump has suction while any open intake is covered, even if another open one is dry, and it primes itself again as soon as one is. With every intake closed, there's no suction.
- A level exactly at an intake still feeds it, so draining stops one liter below. The floor drain feeds until the pool is empty.
- Running dry or blocked neither damages the pump nor warms the water.
- The filter valve has five positions, numbered 0 to 4. Rinsing means backwash. The position that a six-way valve labels "rinse" is the settling run.
- Rinsing and draining go through the same resistance as the pool's pipes, and never reach the roof. Nothing siphons while the pump is off.
- Below the flow that a good rinse needs, a liter cleans as (flow ÷ needed flow)² of a liter would, by the flow at the start of that second. That holds at full speed too, if a clogged filter is what slows the flow.
- An open roof valve at night cools the pool, and an open tap overflows it and is still paid for.

### Time and weather
- A call always runs for its whole time, from 0 seconds to 366 days. One long call gives just what its minutes would, and other ways of cutting it up differ slightly.
- Warnings and the pump's state describe the end of a call. `pump_time` shows whether the pump ran dry or blocked during it.
- Rain arrives at the air's temperature. Dew is ignored, and the water stays from 0 to 100 °C.

### Ranges and prices
- Numbers have generous physical ranges, and a refusal gives the range that's accepted. That's -30 to 2500 W/m² for sunshine, 0 to 105% for humidity, and 0 to 1000 m³/h for the flow that a rinse needs. The fixed power is from 0 to the lesser of the data sheet's two powers. The refill mark only has to be 1 mm above the intakes.
- A speed is a whole percent. Any but 0, or 20 to 100, is refused with the range 20 to 100, even with the pump off.
- Electricity may have a negative price, and water may not. Standing charges and taxes aren't added. Half a cent rounds up, in the net liters' price too, so -4.5 cents is -0.04.

### `season`
- A timer's speed is written in digits alone, so `@+70` and `@ 70` are mistyped, and `@070` is 70. A span such as `5-5` has no hours.
- A fraction in farmhouse.h is refused by its value, so a surface of `12.8 * 2.5` is accepted. The start is given in liters, so `1400.5 * 32` is accepted too, and runs exactly as written.
- A refill goes a third of the way from the mark to the rim, and the tap never opens unless a minute's water fits. If a rinse is waiting, the refill goes on, while there's room, until the pool can spare 30 seconds of rinsing and the settling run.
- A rinse begins only in the timer's hours. If water runs short, it ends, to the second, while its whole settling run would still leave the reserve. That begins a refill at once, even with no warning, and a filter that's still full is rinsed again after it. A rinse only counts if it or its settling run sends water to waste.
- The reserve is 3 liters above the skimmer, a minute's evaporation at the peak rate, and 12 hours of whatever the tap lacks of that rate. The peak rate is the fastest that any minute of the season would evaporate water at 30 °C, whatever the timer. It's rounded up to a tenth of a millimeter an hour, and is at least 1. In the made-up summer, it's 1.1.
- Even a second's rinsing gets a settling run, and a rinse that couldn't begin has none. The run draws from the skimmer with the roof shut, and the tap may be open. The rest of its last minute goes by the timer, and no rinse begins before the next.
- The flows with and without the roof are compared at that moment's speed, and with the filter as it then is. Sun doesn't count as missed while the pump is off, rinsing, settling or dry. The hours are rounded down, and written as "1 hour" or "466 hours".
- The filter's time full runs from the first report with the rinse warning to the first without it, or to the season's end, whether or not the pump is on. A rinse that leaves it full is no break.
