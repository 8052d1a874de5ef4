# A pool through the summer
A library for C that models a farmhouse pool, so that a pump timer can be tried against a whole season. Your daemon keeps the clock, the sensors and the relays. It passes in the weather, the tariff, the valve positions and the pump command, and gets back clarity, temperature, cost, and warnings to rinse the filter or refill.

## Try a timer
    stet build --lib c pool.stet -o dist/c
    cc -O2 -iquote dist/c hosts/c/season.c dist/c/libpool.a -lm -o dist/season
    dist/season 0-24 10-18 0-8 4-8,14-18

Each argument is a timer, which is run minute by minute through a made-up summer in inland Spain. A season takes about 40 ms, after 15 ms to look through the weather.

    Of 153 days at 17:00, how many were clear, and how many were 26 C or warmer:
    pump hours    clear   warm  mean C    kWh     EUR  rinses   tap L     EUR   net L     EUR
    0-24            151    113    27.7   2482  345.09       7   39465   71.04   40393   72.71
    10-18           141    108    27.4    797  131.30       7   38100   68.58   39061   70.31
    0-8             143     39    23.7    852   76.70       7   26445   47.60   27954   50.32
    4-8,14-18       142     87    25.9    823   91.08       7   33585   60.45   34440   61.99

Compare timers' water by the last two columns. `net L` is the tap's liters, plus the pool's at the start, less the pool's at the end, so a timer gains nothing by leaving the pool low. That's what evaporated, overflowed and went to waste, less the rain, and it may be negative. Its euros are at the season's last price for water.

Put your own pool in hosts/c/farmhouse.h, and your own weather and prices in hosts/c/summer.h. The surface, the heights in millimeters and the starting liters take whole numbers, and `cc` stops with an error that points to any fraction. If you have no panels, give them an area of 0: the roof then stays shut, and no sun counts as useful. If your pump runs dry, a line under that timer says for how long.

A full filter is rinsed for three minutes. That stirs up its sand, and the first water through it would cloud the pool. So a settling run follows at once: 30 seconds of pumping to waste, even if the timer's hours are over. At the farmhouse, that takes about 105 liters. The table counts the two as one rinse, and includes the water and electricity of both. A rinse ends sooner if the two would uncover the skimmer, and a pool that can never spare the water to settle isn't rinsed at all.

A rinse also leaves water for evaporation, and `season` works out how much from your weather. It allows for the fastest that any minute of the season would evaporate water at 30 °C, rounded up to a tenth of a millimeter an hour, and at least 1. In the made-up summer, that's 1.1. So no rinse leaves the pump dry, if your tap replaces its worst day's evaporation within that day. The limit is 12 hours at that rate: water above 30 °C, or a longer spell of your worst weather, can take more. And the tap otherwise waits for the refill mark, so a slow one needs that mark high enough to last through such weather.

If the filter stays full for two days or more, a last line under the row gives the longest such time, in whole days:

      The filter stayed full for 21 days in a row.

That row looks cheaper than it should. The usual causes are a slow tap, since a rinse waits for a refill to end, and a pool with too little room above its skimmer to rinse and settle. It also happens if the timer never runs the pump, or the pump can't give the flow that a good rinse needs.

## Try a speed
End a span with `@` and a speed from 20 to 100%. Without one it's 100, and where spans overlap, the fastest wins.

    dist/season 10-18 10-18@70 0-7@50,10-18@70 10-18@50

    pump hours       clear   warm  mean C    kWh     EUR  rinses   tap L     EUR   net L     EUR
    10-18              141    108    27.4    797  131.30       7   38100   68.58   39061   70.31
    10-18@70           132    108    27.3    286   47.13       7   38085   68.55   38891   70.00
    0-7@50,10-18@70    141    107    27.3    411   58.38       7   37935   68.28   38881   69.99
    10-18@50           133     41    23.7    143   23.61       7   26520   47.74   27949   50.31
      The pump was too slow for the roof during 1220 hours of useful sun.

At 70%, the same hours cost EUR 47.13 in place of 131.30, and lose 9 clear days. Adding the cheap night hours at 50% wins those back, and still saves over half. But 50% by day is too slow for the roof, so the pool stays cool: `season` only opens the roof if that leaves at least a quarter of the flow. It always rinses and settles at full speed.

For your own pool, set two more numbers in farmhouse.h. The pump's `fixed_watts` is the part of its power that doesn't fall with speed. The filter's `rinse_flow_m3h` is the flow that a good rinse needs, and at half of that, a liter cleans a quarter as well.

## Call it
Save this as hosts/c/mine.c, and compile it as season.c is. dist/c/pool.h describes the fields.

```c
#include <stdio.h>
#include "farmhouse.h"

int main(void) {
  pool_PoolOrOutOfRange made = pool_Pool_new(&farmhouse, &first_of_may);
  if (made.kind != pool_PoolOrOutOfRange_ok) return 1;

  pool_Weather noon = {.air_celsius = 30, .humidity_percent = 35, .wind_m_per_second = 1, .sun_watts_per_m2 = 900};
  pool_Tariff tariff = {.electricity_per_kwh = 18250, .water_per_m3 = 180000};  // EUR 0.1825 and 1.80
  pool_Controls heating = {.pump_on = true, .intakes.skimmer = true,
                           .filter_valve = pool_FilterValve_filter, .roof_open = true};

  pool_ReportOrOutOfRange result = pool_Pool_advance(&made.ok, 4 * HOUR, &noon, &tariff, &heating);
  if (result.kind != pool_ReportOrOutOfRange_ok) return 1;  // result.failed has the field and its range.
  printf("%.1f C, for %d cents\n", result.ok.celsius, (int)result.ok.cost.electricity);  // 21.0 C, for 49 cents
}
```

To slow the pump, add `.speed_percent = 70` to the controls. The library never changes a speed or a valve, so a pump that's too slow for an open roof is blocked. A call of 0 seconds shows the flow that you'd get. If `speed_percent`, `fixed_watts` and `rinse_flow_m3h` are left out of their initializers, they're 0, which means full speed, no fixed power, and a good rinse at any flow. So a daemon from before them needs only recompiling, if it names its fields in initializers or zeroes its structures first.

Your own daemon gets a settling run only by asking for one. After a rinse, run the pump for 30 seconds with `.filter_valve = pool_FilterValve_waste`, and end the rinse while there's still water for that, as season.c does.

`pool_evaporation_mm_per_hour(&noon, 30)` says how fast that weather would evaporate water at 30 °C, with no need for a pool.

The library allocates nothing, and uses no clock, file or thread. Use a pool from one thread at a time. To carry on after a restart, or to try a timer from today, make a new pool from a report's `liters`, `celsius` and `dust`. Its totals then begin at zero, and fractions of a liter are dropped. So keep one pool between calls: if it's made anew every minute, the farmhouse's level never falls. `new` refuses over 1,000 tonnes of dust, even from a report.

It's a model for comparing timers, and hasn't been calibrated against a real pool. It leaves out chlorine, algae, swimmers, covers and ice, so "clear" only means free of dust.

## What's proved
These hold for every call of the library that returns. None of them covers `season`, so its rinses and settling runs are only tested. The claims are in pool.stet, its parts beside it, and model/. `stet prove` checks them. `stet build` doesn't, so the pool.h that it writes lists them as not proved.

- **Steps.** A call of `advance` sets the controls, and then moves the pool on in steps. It does nothing else to the pool. A step is up to a minute, or a second while the pump is set to rinse or drain.
- **Water.** Every report's liters are exactly the start, plus rain and tap water, less evaporation, waste and overflow. The level stays between the floor and the rim. All the rain and all that an open tap gives are counted. A pump that's rinsing or draining sends its whole flow to waste, until it loses suction. For those three, fractions of a liter are carried forward, to within a hundredth of a milliliter a step. That evaporation's fractions are carried too is only tested.
- **Suction.** A pump that's on is reported as dry exactly when no open intake is under water, and then has no flow. Water only goes to waste when the pump is told to send it there, and only through an open intake that's under water. Each second that the pump is on is counted as pumping, dry or blocked, by its state at the start of that step. A call with no time spent pumping moves nothing to waste, and nothing into or out of the filter.
- **Panels.** They do nothing unless water flows through them. If the valves send no water to the roof, the report is the same whatever panels you have. While the pump is off, dry or blocked, each step leaves the temperature, dust and liters just as it would with the pump off, the roof valve shut and any other panels.
- **Speed.** At full speed, the pump's curve is exactly the data sheet's. At a share s of that, the greatest flow is s times as much, the shutoff pressure s² times, and each of the data sheet's two powers is the fixed power plus s³ times the rest. So slowing the pump never saves its fixed power, and never raises either power beyond rounding. A speed of 0 does exactly what 100 would.
- **Flow.** While the pump is on and has suction, its pressure and power are on the curve for its speed, at the reported flow. It takes all of that curve's shutoff power when blocked, and half when dry. A closed valve, or a roof that's too high for that speed, blocks it. Otherwise its pressure is what the pipes, the filter and the roof need, to within a thousandth of a pascal. That last part isn't proved if the pump reaches the roof with less than that to spare, or if the filter's dust is below zero or over 100,000 tonnes.
- **Warnings.** The refill warning is on exactly when the level is below its mark, and so whenever any intake is dry. One call can bring both the warning and the loss of suction. The rinse warning is on exactly when the filter holds its capacity or more.
- **Cost.** Each step counts the pump's power for the whole of that step, however the valves are set. No electricity is used while the pump is off, and no tap water while the tap is shut. Each joule and liter is charged at the price given in that call, and the totals are right to the nearest cent.
- **Bad readings.** `advance` refuses exactly those times, readings, prices, speeds and valve positions that are out of range, including NaN, and then changes nothing. `new` refuses exactly those designs and starts that are out of range, and `evaporation_mm_per_hour` exactly those readings and temperatures.
- **A sensor's small errors.** Sunshine from -30 to 0 W/m² does exactly what 0 would, and humidity from 100 to 105% does exactly what 100 would. For `evaporation_mm_per_hour`, that's only tested.
- **Labels.** `pool_Field_label` gives each field's name for its number, and "unknown" for any other 64-bit number.

It's also proved that `new`, `report`, `evaporation_mm_per_hour` and `pool_Field_label` never panic, and that `advance` comes to an end, and can only panic at the first two checks below.

## What's checked at run time
These would abort the process:
- One step moves over a billion liters or joules. The ranges of the inputs should rule that out, which is only tested.
- A total overflows, which takes thousands of simulated years.
- An argument of `advance` overlaps the pool's own memory.

## What's only tested
How much dust falls, is trapped or is rinsed out, how much heat is gained or lost, how much water evaporates, and how clear the water is, are only tested. So are the field and range that a refusal gives, and that the dust never goes below zero.

tests/plain_pool.tests compares the dust, heat, liters and electricity with a separate plain model, under all 320 settings of the pump and valves, for two pools at four levels in five kinds of weather. It also compares both pools at every speed, in each position of the filter valve. That model uses the same textbook formulas, so it catches slips in the code, and not in the physics. Other tests use figures worked out by hand, and run pools at the ends of every range.

That a daemon from before speeds gets exactly its old reports is only tested. hosts/c/old_daemon.c has to print, to the last bit, what it did with the library of that time.

The C programs are only tested too. test/hosts.sh builds and runs them, and needs farmhouse.h as it's committed. It also runs the season on 123 other pools, of which 64 can't spare a whole rinse at their refill mark, and 24 have timers with speeds. In those, no tap water may overflow, no pump may run dry or blocked, no rinse may be slowed or end early with water to spare, and each has to be counted once. Each has to be followed at once by its whole settling run, and nothing else may send water to waste. The roof has to be open just when the sun and the flow are enough, and the hours that were too slow for it have to be right. No full filter may wait two days, unless the pool holds too little above its skimmer for a second's rinsing and a settling run. If a refill can stop short of that much, it has to be rinsed within two days, but may stay full. One more pool has a tap that falls behind on hot days. Others run for ten minutes from every liter of level, so that rinses of every length are settled. hosts/c/settling_tests.c checks the farmhouse's settling runs to the second and the liter. hosts/c/season.txt is the program's own output, so it only shows that something has changed.

hosts/c/own_summer_tests.c runs 30 small pools in drawn winds, each with a tap that only just replaces its worst day's evaporation, and no pump may run dry. It checks the net liters and their price in 30 seasons with drawn rain, prices and starting levels. With drawn panels, the roof may only be opened, or called missed, for sun that gives heat. In all of those, and in 60 more with slow taps, tight pools and weak rinses, the line about a full filter has to match the library's warning.
