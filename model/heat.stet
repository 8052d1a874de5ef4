// The heat that the pool trades with the sun, the sky and the air, and the water that evaporates.

import ./input { OutOfRange }
import ./weather { Weather }

pub const joules_per_liter_kelvin = 4186.0
const joules_to_evaporate_a_liter = 2.44e6

// About 10 cm of concrete warms and cools with the water.
const shell_joules_per_m2_kelvin = 200_000.0

// Ice and steam aren't modeled, so the temperature stops at these.
pub const freezing = 0.0
pub const boiling = 100.0

// The heat that flows into the pool, and how much less would flow if the pool were a degree warmer.
pub data Gain { watts: F64 = 0.0, watts_per_kelvin: F64 = 0.0 }

fn Gain.plus(self, other: Gain) -> Gain {
  Gain { watts: @watts + other.watts, watts_per_kelvin: @watts_per_kelvin + other.watts_per_kelvin }
}

// The water and the shell around it, which are all at one temperature.
pub data Body { celsius: F64, liters: Size, surface_m2: F64 }

pub fn Body.joules_per_kelvin(self) -> F64 {
  F64(@liters) * joules_per_liter_kelvin + @surface_m2 * shell_joules_per_m2_kelvin
}

// Returns the temperature after that long. The gain is taken at the end of the time, so that a
// puddle in a gale settles toward its balance and doesn't swing past it.
pub fn Body.celsius_after(self, gain: Gain, seconds: F64) -> F64 {
  rise = gain.watts * seconds / (@joules_per_kelvin() + gain.watts_per_kelvin * seconds)
  (@celsius + rise).clamp(freezing, boiling)
}

// Returns the temperature after more water has been mixed in.
pub fn Body.celsius_with(self, liters: Size, celsius: F64) -> F64 {
  added = F64(liters) * joules_per_liter_kelvin
  rise = (celsius - @celsius) * added / (@joules_per_kelvin() + added)
  (@celsius + rise).clamp(freezing, boiling)
}

pub fn Body.surface_gain(self, weather: Weather) -> Gain {
  @sunshine(weather)
    .plus(@radiation(weather))
    .plus(@convection(weather))
    .plus(@evaporation(weather))
}

pub fn Body.evaporating_liters_per_second(self, weather: Weather) -> F64 {
  -@evaporation(weather).watts / joules_to_evaporate_a_liter
}

// Returns how fast that weather lowers the level of water at that temperature. The weather counts
// as it does in `advance`, and a temperature outside 0 to 100 is refused as `start_celsius`.
export fn evaporation_mm_per_hour(weather: Weather, celsius: F64) -> F64 fails OutOfRange {
  claim never panics
  claim succeeds == (weather.is_valid() and 0.0 <= celsius <= 100.0)

  corrected = weather.checked()
  input.check(:start_celsius, celsius, freezing, boiling)
  top_millimeter = Body { celsius, liters: 1, surface_m2: 1.0 }
  top_millimeter.evaporating_liters_per_second(corrected) * 3600.0
}

const absorbed_share_of_sun = 0.85

fn Body.sunshine(self, weather: Weather) -> Gain {
  Gain { watts: absorbed_share_of_sun * weather.sun_watts_per_m2 * @surface_m2 }
}

const water_emissivity = 0.95
const stefan_boltzmann = 5.67e-8

// The sky's emissivity is Brunt's formula for a clear sky.
fn Body.radiation(self, weather: Weather) -> Gain {
  sky_emissivity = min(0.605 + 0.0048 * air_vapor_pa(weather).sqrt(), 1.0)
  (water, air) = (kelvin(@celsius), kelvin(weather.air_celsius))
  scale = water_emissivity * stefan_boltzmann * @surface_m2
  Gain {
    watts: scale * (sky_emissivity * air.powi(4) - water.powi(4)),
    watts_per_kelvin: scale * 4.0 * water.powi(3),
  }
}

fn kelvin(celsius: F64) -> F64 { celsius + 273.15 }

// This and evaporation use the usual fits for an outdoor pool with nobody in it (ISO TC 180).
fn Body.convection(self, weather: Weather) -> Gain {
  watts_per_kelvin = (3.1 + 4.1 * weather.wind_m_per_second) * @surface_m2
  Gain { watts: watts_per_kelvin * (weather.air_celsius - @celsius), watts_per_kelvin }
}

// Dew is left out, so this never warms the pool or adds to it.
fn Body.evaporation(self, weather: Weather) -> Gain {
  surface_pa = saturated_vapor_pa(@celsius)
  excess_pa = surface_pa - air_vapor_pa(weather)
  if @liters == 0 or excess_pa <= 0.0 { return Gain {} }

  watts_per_pa = (0.0506 + 0.0669 * weather.wind_m_per_second) * @surface_m2
  pa_per_kelvin = surface_pa * magnus_b * magnus_c / (@celsius + magnus_c).powi(2)
  Gain { watts: -watts_per_pa * excess_pa, watts_per_kelvin: watts_per_pa * pa_per_kelvin }
}

fn air_vapor_pa(weather: Weather) -> F64 {
  saturated_vapor_pa(weather.air_celsius) * weather.humidity_percent / 100.0
}

// The constants of the Magnus formula.
const magnus_a = 610.94
const magnus_b = 17.625
const magnus_c = 243.04

fn saturated_vapor_pa(celsius: F64) -> F64 {
  magnus_a * (magnus_b * celsius / (celsius + magnus_c)).exp()
}
