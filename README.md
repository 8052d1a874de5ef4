# A pool through the summer
This project helps you find a pump timer that keeps a swimming pool clear and warm for less electricity. It models a farmhouse pool's pump, clogging filter, solar panels and evaporation, and has two parts:

- The program `season` runs each timer that you give it through a whole summer, and prints what you'd get and what you'd pay.
- The library behind it is written in Stet and called from C, so your own home automation daemon can use it too.

It's a model for comparing timers, and hasn't been calibrated against a real pool. It leaves out chlorine, algae, swimmers, covers and ice, so "clear" only means free of dust.

## Try a timer
Run these commands in this folder. They need `stet` and a C compiler.

    stet build --lib c pool.stet -o dist/c
    cc -O2 -iquote dist/c hosts/c/season.c dist/c/libpool.a -lm -o dist/season
    dist/season 0-24 10-18 0-8 4-8,14-18

Each argument is a timer, which lists the hours when the pump is on. So `4-8,14-18` has two spans, from 4:00 to 8:00 and from 14:00 to 18:00, and `22-6` runs past midnight. Each timer is run minute by minute through a made-up summer in inland Spain, from May to September, which takes about 40 ms. The last command prints this table:

    Of 153 days at 17:00, how many were clear, and how many were 26 C or warmer:
    pump hours    clear   warm  mean C    kWh     EUR  rinses   tap L     EUR   net L     EUR
    0-24            151    113    27.7   2482  345.09       7   39465   71.04   40393   72.71
    10-18           141    108    27.4    797  131.30       7   38100   68.58   39061   70.31
    0-8             143     39    23.7    852   76.70       7   26445   47.60   27954   50.32
    4-8,14-18       142     87    25.9    823   91.08       7   33585   60.45   34440   61.99

| Column | Meaning |
|-|-|
| `clear` | The number of days on which the water was clear at 17:00. |
| `warm` | The number of days on which it was 26 °C or warmer at 17:00. |
| `mean C` | Its mean temperature at 17:00. |
| `kWh`, `EUR` | The pump's electricity, and what it cost. |
| `rinses` | The number of times that the filter was rinsed. |
| `tap L`, `EUR` | The liters that the tap gave to refill the pool, and what they cost. |
| `net L`, `EUR` | The tap's liters, plus the pool's at the start, less the pool's at the end, and what they'd cost at the season's last price. They may be negative in a wet summer. |

Compare timers' water by `net L`, since `tap L` flatters a timer that leaves the pool low.

Up to three lines under a row tell you of trouble, in this order:
- **"The pump ran dry"** gives the minutes for which the pump was on with the level below the skimmer.
- **"The pump was too slow for the roof"** gives the whole hours of useful sun that were missed, if there was at least one.
- **"The filter stayed full"** gives the longest such time in whole days, if it was two or more. That row looks cheaper than it should. The usual causes are a slow tap, since a rinse waits for a refill to end, and a pool with too little room above its skimmer for a rinse. It also happens if the timer never runs the pump, or the pump can't give the flow that a good rinse needs.

## Try a speed
End a span with `@` and a speed from 20 to 100%. Without one, the speed is 100, and where spans overlap, the fastest wins.

    dist/season 10-18 10-18@70 0-7@50,10-18@70 10-18@56 10-18@50

That prints:

    Of 153 days at 17:00, how many were clear, and how many were 26 C or warmer:
    pump hours       clear   warm  mean C    kWh     EUR  rinses   tap L     EUR   net L     EUR
    10-18              141    108    27.4    797  131.30       7   38100   68.58   39061   70.31
    10-18@70           132    108    27.3    286   47.13       7   38085   68.55   38891   70.00
    0-7@50,10-18@70    141    107    27.3    411   58.38       7   37935   68.28   38881   69.99
    10-18@56            14    106    27.2    159   26.23       7   37950   68.31   38328   68.99
    10-18@50           133     41    23.7    143   23.61       7   26520   47.74   27949   50.31
      The pump was too slow for the roof during 1220 hours of useful sun.

At 70%, the same hours cost EUR 47.13 in place of 131.30, and lose 9 clear days. Adding the cheap night hours at 50% wins those back, and still saves over half. But 50% by day is too slow for the panels on the roof, so the pool stays cool.

`season` sends the water over the roof when the sun is useful, but only if that leaves at least a quarter of the flow. Otherwise it goes on filtering with the roof shut. The sun counts as useful when the pool is below 30 °C and the panels would gain more than 100 W/m². Their gain is their efficiency times the sunshine, less their loss for each degree that the pool is warmer than the air.

**Beware of the dip between speeds 50 and 70.** Where the pump only just opens the roof, the roof takes most of the filtering away, and no line under the row says so. With the hours `10-18`, the farmhouse gets these days:

| Speed | 50 | 53 | 55 | 56 | 60 | 65 | 70 |
|-|-|-|-|-|-|-|-|
| `clear` | 133 | 135 | 43 | 14 | 93 | 122 | 132 |
| `warm` | 41 | 41 | 91 | 106 | 107 | 108 | 108 |

## Put in your own pool and weather
Edit these two files, and then run the `cc` command again. If a number is out of range, `season` stops, and tells you its name and its range.

**Your pool goes in hosts/c/farmhouse.h.** The fields are described in dist/c/pool.h, which `stet build` writes.
- The surface, the heights in millimeters and the starting liters take whole numbers, and `cc` stops with an error that points to any fraction. If you change the surface, change the starting liters too.
- If you have no panels, give them an area of 0. The roof then stays shut, and no sun counts as useful.
- Two numbers matter most for speeds. The pump's `fixed_watts` is the part of its power that doesn't fall with speed, and the filter's `rinse_flow_m3h` is the flow that a good rinse needs.

**Your weather and prices go in hosts/c/summer.h.** Its functions `weather_at` and `tariff_at` are given a day and an hour, where day 0 is the first of May. Change their formulas, or have them look up your own records. A price is a whole number in which 100000 is a euro, so write EUR 0.15 as `15000`.

### Rinses and refills
`season` refills the pool from the tap when the level falls below the refill mark, and rinses a full filter for three minutes. A rinse stirs up the filter's sand, which would cloud the pool, so it's followed at once by a settling run: 30 seconds of pumping to waste, even if the timer's hours are over. Both run at full speed. The table counts them as one rinse, and includes their water and electricity.

A rinse ends sooner if it has to, so that the skimmer stays covered, with a reserve for evaporation. A pool that can never spare the water isn't rinsed at all. So no rinse leaves the pump dry, if your tap replaces its worst day's evaporation within that day. That has two limits:
- The reserve allows for water at 30 °C, in your season's worst weather, for 12 hours. Warmer water, or a longer spell of that weather, can take more.
- Between rinses, the tap waits for the refill mark. A slow tap needs that mark high enough to last through such weather, or the pump can run dry days after a rinse.

## Call the library from your daemon
Your daemon keeps the clock, the sensors and the relays. It passes in the weather, the tariff, the valve positions and the pump command. It gets back clarity, temperature, cost, and warnings to rinse the filter or refill. To try that, save this as hosts/c/mine.c, and compile it as you did season.c.

```c
#include <stdio.h>
#include "farmhouse.h"

int main(void) {
  pool_PoolOrOutOfRange made = pool_Pool_new(&farmhouse, &first_of_may);
  if (made.kind != pool_PoolOrOutOfRange_ok) return 1;

  pool_Weather noon = {.air_celsius = 30, .humidity_percent = 35, .wind_m_per_second = 1, .sun_watts_per_m2 = 900};
  pool_Tariff tariff = {.electricity_per_kwh = 18250, .water_per_m3 = 180000};  // EUR 0.1825 and 1.80
  pool_Controls heating = {.pump_on = true, .intakes.skimmer = true,
                           .filter_valve = pool_FilterValve_filter, .roof_open = true};

  pool_ReportOrOutOfRange result = pool_Pool_advance(&made.ok, 4 * HOUR, &noon, &tariff, &heating);
  if (result.kind != pool_ReportOrOutOfRange_ok) return 1;  // result.failed has the field and its range.
  printf("%.1f C, for %d cents\n", result.ok.celsius, (int)result.ok.cost.electricity);  // 21.0 C, for 49 cents
}
```

- **To slow the pump,** add `.speed_percent = 70` to the controls. The library never changes a speed or a valve, so a pump that's too slow for an open roof is blocked. A call of 0 seconds shows the flow that you'd get.
- **To settle the sand after a rinse,** ask for the run yourself, with `.filter_valve = pool_FilterValve_waste`. End the rinse while there's still water for that, as hosts/c/season/rinse.h does.
- **To see how fast some weather evaporates water,** call `pool_evaporation_mm_per_hour(&noon, 30)`, where 30 is the water's temperature. It needs no pool.
- **To carry on after a restart,** or to try a timer from today, make a new pool from a report's `liters`, `celsius` and `dust`. Its totals then begin at zero, and fractions of a liter are dropped. So keep one pool between calls: if it's made anew every minute, the farmhouse's level never falls. `new` refuses over 1,000 tonnes of dust, even from a report.

If you leave `speed_percent`, `fixed_watts` and `rinse_flow_m3h` out of their initializers, they're 0, which means full speed, no fixed power, and a good rinse at any flow. So a daemon from before them needs only recompiling, if it names its fields in initializers or zeroes its structures first.

The library allocates nothing, and uses no clock, file or thread. Use a pool from one thread at a time.

## What's proved
These rules hold for every call of the library that returns. None of them covers `season`. `stet prove` checks them, and `stet build` doesn't, so the pool.h that it writes lists them as not proved.

- **Steps.** A call of `advance` sets the controls, and then moves the pool on in steps. It does nothing else to the pool. A step is up to a minute, or a second while the pump is set to rinse or drain.
- **Water.** Every report's liters are exactly the start, plus rain and tap water, less evaporation, waste and overflow. The level stays between the floor and the rim. All the rain and all that an open tap gives are counted. A pump that's rinsing or draining sends its whole flow to waste, until it loses suction. For those three, fractions of a liter are carried forward, to within a hundredth of a milliliter a step. That evaporation's fractions are carried too is only tested.
- **Suction.** A pump that's on is reported as dry exactly when no open intake is under water, and then has no flow. Water only goes to waste when the pump is told to send it there, and only through an open intake that's under water. Each second that the pump is on is counted as pumping, dry or blocked, by its state at the start of that step. A call with no time spent pumping moves nothing to waste, and nothing into or out of the filter.
- **Panels.** They do nothing unless water flows through them. If the valves send no water to the roof, the report is the same whatever panels you have. While the pump is off, dry or blocked, each step leaves the temperature, dust and liters just as it would with the pump off, the roof valve shut and any other panels.
- **Speed.** At full speed, the pump's curve is exactly the data sheet's. At a share s of that, the greatest flow is s times as much, the shutoff pressure s² times, and each of the data sheet's two powers is the fixed power plus s³ times the rest. So slowing the pump never saves its fixed power, and never raises either power beyond rounding. A speed of 0 does exactly what 100 would.
- **Flow.** While the pump is on and has suction, its pressure and power are on the curve for its speed, at the reported flow. It takes all of that curve's shutoff power when blocked, and half when dry. A closed valve, or a roof that's too high for that speed, blocks it. Otherwise its pressure is what the pipes, the filter and the roof need, to within a thousandth of a pascal. That last part isn't proved if the pump reaches the roof with less than that to spare, or if the filter's dust is below zero or over 100,000 tonnes.
- **Warnings.** The refill warning is on exactly when the level is below its mark, and so whenever any intake is dry. One call can bring both the warning and the loss of suction. The rinse warning is on exactly when the filter holds its capacity or more.
- **Cost.** Each step counts the pump's power for the whole of that step, however the valves are set. No electricity is used while the pump is off, and no tap water while the tap is shut. Each joule and liter is charged at the price given in that call, and the totals are right to the nearest cent.
- **Bad readings.** `advance` refuses exactly those times, readings, prices, speeds and valve positions that are out of range, including NaN, and then changes nothing. `new` refuses exactly those designs and starts that are out of range, and `evaporation_mm_per_hour` exactly those readings and temperatures.
- **A sensor's small errors.** Sunshine from -30 to 0 W/m² does exactly what 0 would, and humidity from 100 to 105% does exactly what 100 would. For `evaporation_mm_per_hour`, that's only tested.
- **Labels.** `pool_Field_label` gives each field's name for its number, and "unknown" for any other 64-bit number.

It's also proved that `new`, `report`, `evaporation_mm_per_hour` and `pool_Field_label` never panic, and that `advance` comes to an end, and can only panic at the first two checks below.

## What's checked at run time
These would abort the process:
- One step moves over a billion liters or joules. The ranges of the inputs should rule that out, which is only tested.
- A total overflows, which takes thousands of simulated years.
- An argument of `advance` overlaps the pool's own memory.

## What's only tested
In the library, these rules are only tested:
- The amounts of dust that fall, are trapped or are rinsed out, of heat that's gained or lost, and of water that evaporates, are right, and so is the water's clarity. The tests use figures worked out by hand and a separate plain model. That model has the same textbook formulas, so it catches slips in the code, and not in the physics.
- The dust never goes below zero, and a refusal gives the right field and range.
- A daemon from before speeds gets exactly its old reports.

All of `season` is only tested. Its tests run a few hundred summers with different pools and weather, and check these rules:
- Each rinse is followed by its whole settling run and is counted once, and nothing else goes to waste.
- No rinse leaves the pump dry, within the limits above, and the pump is never blocked.
- The tap opens at the refill warning, and never overflows the pool.
- A full filter is rinsed within two days, if the timer runs the pump and the pool and the tap have the water for it.
- The roof is open just when the sun is useful and the flow is enough.
- The net water and the lines under a row match what happened.
- A mistyped timer, a number that's out of range, and a fraction where the pool takes a whole number are refused.

## Work on it
| Where | What it holds |
|-|-|
| pool.stet and model/ | The library and its claims. The other .stet files beside pool.stet hold more of its laws. |
| hosts/c/season.c and hosts/c/season/ | `season`, with a file each for its daemon, rinses, table, timers and calls of the library. |
| tests/ and model/*.tests | The tests in Stet, and the plain model. |
| hosts/c/tests/ | The tests in C, which test/hosts.sh runs. |
| test/season.sh | Cases that run `season` as its owner would. |
| NOTES.md | The rules that must always hold, and the fine print. |

To check a change, run `stet prove --thorough` and then `stet test --thorough --scripts`. The tests need farmhouse.h and summer.h as they're committed.
