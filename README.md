# A pool through the summer
A library for C that models a farmhouse pool, so that a pump timer can be tried against a whole season. Your daemon keeps the clock, the sensors and the relays. It passes in the weather, the tariff, the valve positions and the pump command, and gets back clarity, temperature, cost, and warnings to rinse the filter or refill.

## Try a timer
    stet build --lib c pool.stet -o dist/c
    cc -O2 -iquote dist/c hosts/c/season.c dist/c/libpool.a -lm -o dist/season
    dist/season 0-24 10-18 0-8 4-8,14-18

Each argument is a timer, which is run minute by minute through a made-up summer in inland Spain. A season takes about 40 ms.

    Of 153 days at 17:00, how many were clear, and how many were 26 C or warmer:
    pump hours    clear   warm  mean C    kWh     EUR  rinses   tap L     EUR
    0-24            151    113    27.7   2482  345.08       7   39120   70.42
    10-18           141    109    27.4    797  131.30       7   37365   67.26
    0-8             143     40    23.7    852   76.70       7   26550   47.79
    4-8,14-18       142     86    25.9    823   91.08       7   32850   59.13

Put your own pool in hosts/c/farmhouse.h, and your own weather and prices in hosts/c/season.c.

## Call it
Save this as hosts/c/mine.c, and compile it as season.c is. dist/c/pool.h describes the fields.

```c
#include <stdio.h>
#include "farmhouse.h"

int main(void) {
  pool_PoolOrOutOfRange made = pool_Pool_new(&farmhouse, &first_of_may);
  if (made.kind != pool_PoolOrOutOfRange_ok) return 1;

  pool_Weather noon = {.air_celsius = 30, .humidity_percent = 35, .wind_m_per_second = 1, .sun_watts_per_m2 = 900};
  pool_Tariff tariff = {.electricity_per_kwh = 18250, .water_per_m3 = 180000};  // EUR 0.1825 and 1.80
  pool_Controls heating = {.pump_on = true, .intakes.skimmer = true,
                           .filter_valve = pool_FilterValve_filter, .roof_open = true};

  pool_ReportOrOutOfRange result = pool_Pool_advance(&made.ok, 4 * HOUR, &noon, &tariff, &heating);
  if (result.kind != pool_ReportOrOutOfRange_ok) return 1;  // result.failed has the field and its range.
  printf("%.1f C, for %d cents\n", result.ok.celsius, (int)result.ok.cost.electricity);  // 21.0 C, for 49 cents
}
```

The library allocates nothing, and uses no clock, file or thread. Use a pool from one thread at a time. To carry on after a restart, or to try a timer from today, make a new pool from a report's `liters`, `celsius` and `dust`. Its totals then begin at zero.

It's a model for comparing timers, and hasn't been calibrated against a real pool. It leaves out chlorine, algae, swimmers, covers and ice, so "clear" only means free of dust.

## What's proved
These hold for every call that returns. The claims are in pool.stet, rules.stet and model/.

- **Water.** Every report's liters are exactly the start, plus rain and tap water, less evaporation, waste and overflow. The level stays between the floor and the rim.
- **Suction.** A pump that's on is reported as dry exactly when no open intake is under water. It then has no flow, and moves nothing to waste or into the filter. Water only goes to waste when the pump is told to send it there, and every such liter leaves through an open intake that's under water.
- **Panels.** Unless the pump is on, has suction and finds a flow by way of the roof, the pool's temperature is just what it would be if the panels had no area.
- **Warnings.** The refill warning is on exactly when the level is below its mark, and so whenever any intake is dry. The rinse warning is on exactly when the filter holds its capacity or more.
- **Cost.** No electricity is used while the pump is off, and no tap water while the tap is shut. Each joule and liter that's counted is charged at the price given in that call, and the totals are right to the nearest cent.
- **Bad readings.** `advance` refuses exactly those times, readings, prices and valve positions that are out of range, including NaN, and then changes nothing.

## What's only tested
How much happens is only tested: the flow and the pump's power, the dust that's trapped or rinsed, the heat, and the liters that fall, evaporate or are pumped. The tests compare those with figures worked out by hand, compare the flow with a search, and run pools at the ends of every range. The refusal of a bad design is only tested too, as are the C programs. test/hosts.sh builds and runs those.

Three things are checked at run time, and would abort the process: that the field given to `pool_Field_label` is one of its constants, as any from the library is, that one step moves under a billion liters or joules, which the ranges of the inputs should ensure, and that no total overflows, which takes thousands of simulated years.
