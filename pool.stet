// Models a swimming pool for a C program that keeps the clock, the sensors and the relays.

// A panic would abort that program.
must only panic explicitly

import ./model/controls { Controls }
import ./model/input { OutOfRange }
import ./model/meter { Meter }
import ./model/water { Basin, Ledger, Water }
import ./model/weather { Weather }

// The pool and its equipment.
pub data Design { basin: Basin, tap_liters_per_minute: F64 }

// The state that the pool is in when the model begins.
pub data Start { liters: Int }

pub data Warnings {
  // The level is below the basin's refill mark.
  refill: Bool,
}

// The pool as it is now, and its totals since it was made.
pub data Report { liters: Int, level_mm: Int, ledger: Ledger, warnings: Warnings }

// A pool owns no memory, so there's nothing to free.
pub type Pool {
  design: Design,
  water: Water,
  controls: Controls = Controls {},
  rain_meter: Meter = Meter.new(),
  tap_meter: Meter = Meter.new(),
}

// Makes a pool whose pump is off.
export fn Pool.new(design: Design, start: Start) -> Pool fails OutOfRange {
  input.check(:tap_liters_per_minute, design.tap_liters_per_minute, 0.0, 10_000.0)
  Pool { design, water: Water.new(design.basin, start.liters) }
}

// The longest time that one call can cover, which keeps a wild clock from tying up the caller.
export const max_seconds = 366 * 24 * 3600

// Runs the pool for `seconds`, during which the weather and the controls stay the same. If a number
// is refused, nothing has changed.
export fn Pool.advance(edit self, seconds: Int, weather: Weather, controls: Controls) -> Report
    fails OutOfRange {
  input.check_whole(:seconds, seconds, 0, max_seconds)
  weather.check()

  @controls = controls
  var left = seconds
  while left > 0 {
    step = min(left, 60)
    @step(step, weather)
    left -= step
  }

  @report()
}

// Reports on the pool, under the controls that it was last given.
export fn Pool.report(self) -> Report {
  // No liter appears or vanishes.
  claim result.liters == result.ledger.balance()

  Report {
    liters: @water.liters,
    level_mm: @water.level_mm(),
    ledger: @water.ledger,
    warnings: Warnings { refill: @water.needs_refill() },
  }
}

// A step is short enough that its rates can be taken as constant.
type StepSeconds = Int where 1 <= it <= 60

fn Pool.step(edit self, seconds: StepSeconds, weather: Weather) {
  @take_in_water(F64(seconds), weather)
}

fn Pool.take_in_water(edit self, seconds: F64, weather: Weather) {
  rain_per_second = weather.rain_mm_per_hour * F64(@design.basin.surface_m2) / 3600.0
  tap_per_second = if @controls.tap_open { @design.tap_liters_per_minute / 60.0 } else { 0.0 }
  rain = @rain_meter.count(rain_per_second * seconds)
  tap = @tap_meter.count(tap_per_second * seconds)
  _ = @water.pour(rain, tap)
}
