# Notes

## Open questions
- **Does one dry intake stop the pump when another open one is still under water?** The spec only speaks of the "only open intake". Here it doesn't: the pump has suction while any open intake is covered. A real skimmer without a float valve may let air in sooner.
- **What is "rinsing"?** It's taken to be the backwash that cleans the filter. The short settling run that a six-way valve labels "rinse" should be given as `waste`. So the filter valve has five positions, numbered 0 to 4, and any other number is refused.
- **How early should the refill warning come?** The mark only has to be 1 mm above the intakes, and a call doesn't stop when the warning comes on. So one long rinse, or a short one in a small pool, can go from no warning to a dry pump. The library could instead demand a margin, or end the call early.
- **Should a sensor's small errors be corrected?** A humidity of 100.5%, or sunshine of -2 W/m² at night, refuses the whole call. Unless the daemon corrects it and calls again, that time and its electricity are never counted. The library could instead accept a small band beyond each range.
- **Does the daemon run all the time?** It's taken to. One that's started for each reading would need the pool saved whole, since a report has no fractions of a liter, and a minute's evaporation rounds to nothing.

## Rules that must always hold
1. No liter appears or vanishes. What's in the pool is what it started with, plus rain and tap water, less evaporation, overflow and what the pump sent to waste.
2. The pump moves no water once the level is below every open intake, so it can't drain the pool past them.
3. The roof panels neither warm nor cool the pool unless water is flowing through them.
4. I'm told to refill before any intake runs dry, and to rinse when the filter is full.
5. I pay for all the electricity that the pump takes and all the water that the tap gives, and for nothing else, at the tariff of that moment.
6. The flow is the one at which the pump's pressure meets the resistance of the pipes and the filter.
7. A bad reading or valve position is refused and changes nothing. It doesn't bring down the daemon that holds my relays.

## Other rules
- A level exactly at an intake still feeds it, so draining stops one liter below. The floor drain feeds until the pool is empty. With every intake closed, there's no suction.
- The pump primes itself again as soon as an open intake is covered. Running dry takes half of its shutoff power, and running blocked takes all of it. Neither damages it or warms the water.
- `blocked` means that the filter valve is closed, or that the roof is higher than the pump can lift.
- Rinsing and draining go through the same resistance as the pool's pipes, and never reach the roof. Nothing siphons while the pump is off.
- The library never works a valve itself. An open roof valve at night cools the pool, and an open tap overflows it and is still paid for.
- Warnings and the pump's state describe the end of a call. `pump_time` shows whether the pump ran dry or blocked during it.
- Time runs in steps of a minute, or of a second while the pump is set to send water to waste. So one long call gives just what its minutes would, and other ways of cutting it up differ slightly.
- Rain, tap water, evaporation and waste are each rounded to whole liters, and the fraction is carried forward.
- Rain arrives at the air's temperature. Dew is ignored, and the water stays from 0 to 100 °C.
- One call covers from 0 seconds to 366 days. Other numbers have generous physical ranges, and one outside its range is refused rather than corrected, even a humidity of 100.5%.
- Electricity may have a negative price, and water may not. Half a cent rounds up. Standing charges and taxes aren't added.
- `season` opens the tap at the refill warning, and fills a third of the way from that mark to the rim. It never opens it unless a minute's water fits, and puts off a rinse while it's filling.
