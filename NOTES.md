# Notes

## Open questions
- **Does one dry intake stop the pump when another open one is still under water?** The spec only speaks of the "only open intake". Here it doesn't: the pump has suction while any open intake is covered. A real skimmer without a float valve may let air in sooner.
- **What is "rinsing"?** It's taken to be the backwash that cleans the filter. The short settling run that a six-way valve labels "rinse" should be given as `waste`.

## Rules that must always hold
1. No liter appears or vanishes. What's in the pool is what it started with, plus rain and tap water, less evaporation, overflow and what the pump sent to waste.
2. The pump moves no water once the level is below every open intake, so it can't drain the pool past them.
3. The roof panels neither warm nor cool the pool unless water is flowing through them.
4. I'm told to refill before any intake runs dry, and to rinse when the filter is full.
5. I pay for electricity only while the pump is on, and for water only while the tap is open, at the tariff of that moment.
6. The flow is the one at which the pump's pressure meets the resistance of the pipes and the filter.
7. A bad reading is refused and changes nothing. It doesn't bring down the daemon that holds my relays.
