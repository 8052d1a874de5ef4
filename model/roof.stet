// The solar panels on the roof. They drain when the flow stops, so they store no heat.

import ./heat { Gain }
import ./hydraulics
import ./input { OutOfRange }
import ./weather { Weather }

// The panels are taken to get the same sunshine as level ground.
pub data Panels {
  area_m2: F64,
  // The share of the sunshine that reaches the water when that's at the air's temperature.
  efficiency: F64,
  // What they lose for each degree that the water is warmer than the air.
  loss_watts_per_m2_kelvin: F64,
  // The pressure that they and their pipes cost at 10 m³/h.
  pipes_kpa: F64,
  // Their height above the pool. A vent lets air in at the top, so the pump does all the lifting.
  height_m: F64,
}

pub spec fn Panels.is_valid(self) -> Bool {
  0.0 <= @area_m2 <= 10_000.0
    and 0.0 <= @efficiency <= 1.0
    and 0.1 <= @loss_watts_per_m2_kelvin <= 100.0
    and 0.0 <= @pipes_kpa <= 1000.0
    and 0.0 <= @height_m <= 100.0
}

pub fn Panels.check(self) fails OutOfRange {
  input.check(:panels_area_m2, @area_m2, 0.0, 10_000.0)
  input.check(:panels_efficiency, @efficiency, 0.0, 1.0)
  input.check(:panels_loss_watts_per_m2_kelvin, @loss_watts_per_m2_kelvin, 0.1, 100.0)
  input.check(:panels_pipes_kpa, @pipes_kpa, 0.0, hydraulics.max_kpa)
  input.check(:panels_height_m, @height_m, 0.0, 100.0)
}

const kpa_per_meter = 9.81

pub fn Panels.lift_kpa(self) -> F64 { @height_m * kpa_per_meter }

// As water crosses a panel, it nears the temperature at which the panel loses all that it absorbs.
// The slower it flows, the nearer it gets, and the less heat it brings back.
pub fn Panels.gain(self, flow_m3h: F64, pool_celsius: F64, weather: Weather) -> Gain {
  proved require flow_m3h > 0.0

  stagnant_celsius =
    weather.air_celsius + @efficiency * weather.sun_watts_per_m2 / @loss_watts_per_m2_kelvin
  flow_watts_per_kelvin = flow_m3h * 1000.0 / 3600.0 * heat.joules_per_liter_kelvin
  share_of_the_way = -(-@loss_watts_per_m2_kelvin * @area_m2 / flow_watts_per_kelvin).expm1()
  watts_per_kelvin = flow_watts_per_kelvin * share_of_the_way
  Gain { watts: watts_per_kelvin * (stagnant_celsius - pool_celsius), watts_per_kelvin }
}
