// Compares every amount with a plain model, under every position of the valves. The model takes a
// step's rates from its start, and calls nothing in the library, so keep the two apart.

import ../model/controls { FilterValve, Intakes, Settings }
import ../model/dust { Dust, Filter }
import ../model/hydraulics { Pump }
import ../model/roof { Panels }
import ../model/water { Basin }
import ../model/weather { Weather }
import ../pool { Design, Pool, PumpTime, Report, Start }
import ./farmhouse { minute, night, noon, tariff }

// The totals are in liters, and keep their fractions.
data Plain {
  design: Design,
  start: Int,
  celsius: F64,
  in_water_grams: F64,
  in_filter_grams: F64,
  rain: F64 = 0.0,
  tap: F64 = 0.0,
  evaporated: F64 = 0.0,
  waste: F64 = 0.0,
  overflow: Int = 0,
  joules: F64 = 0.0,
  roof_joules: F64 = 0.0,
  pump_time: PumpTime = PumpTime {},
}

fn whole(liters: F64) -> Int { liters.round().to_int() else panic("a total is finite") }

fn Plain.liters(self) -> Int {
  @start + whole(@rain) + whole(@tap) - whole(@evaporated) - whole(@waste) - @overflow
}

// The liters that the pump can take before the level is below every open intake.
fn Plain.in_reach(self, open: Intakes) -> Int {
  basin = @design.basin
  var most = if open.floor_drain { @liters() } else { 0 }
  if open.wall {
    most = max(most, @liters() - basin.wall_intake_mm * basin.surface_m2 + 1)
  }

  if open.skimmer {
    most = max(most, @liters() - basin.skimmer_mm * basin.surface_m2 + 1)
  }

  most
}

fn passes_roof(settings: Settings) -> Bool {
  settings.roof_open and settings.filter_valve is :filter | :recirculate
}

// Closes in on the flow at which the pump has no pressure to spare.
fn Plain.flow_m3h(self, settings: Settings) -> F64 {
  (pump, filter, panels) = (@design.pump, @design.filter, @design.panels)
  fullness = @in_filter_grams / filter.capacity_grams
  sand_kpa = filter.clean_kpa * (1.0 - fullness) + filter.full_kpa * fullness
  speed = F64(settings.speed) / 100.0
  var low = 0.0, high = pump.max_flow_m3h * speed
  for _ in 0..30 {
    flow = (low + high) / 2.0
    (of_rated, of_max) = (flow / 10.0, flow / pump.max_flow_m3h)
    var needed = @design.pipes_kpa * of_rated * of_rated
    if settings.filter_valve is :filter | :rinse { needed += sand_kpa * of_rated }
    if passes_roof(settings) {
      needed += panels.pipes_kpa * of_rated * of_rated + 9.81 * panels.height_m
    }

    if pump.shutoff_kpa * (speed * speed - of_max * of_max) > needed {
      low = flow
    } else {
      high = flow
    }
  }

  low
}

// What one of the data sheet's powers falls to, at the speed that's set.
fn Plain.slowed(self, watts: F64, settings: Settings) -> F64 {
  cubed = F64(settings.speed).powi(3) / 1e6
  watts * cubed + @design.pump.fixed_watts * (1.0 - cubed)
}

// Runs the pump, and returns the liters that it moves.
fn Plain.pump(edit self, seconds: Int, settings: Settings) -> F64 {
  (pump, time) = (@design.pump, F64(seconds))
  if not settings.pump_on { return 0.0 }
  shutoff_watts = @slowed(pump.shutoff_watts, settings)
  if @in_reach(settings.intakes) <= 0 {
    @pump_time.no_suction_seconds += seconds
    @joules += shutoff_watts / 2.0 * time
    return 0.0
  }

  flow = if settings.filter_valve == :closed { 0.0 } else { @flow_m3h(settings) }
  if flow == 0.0 {
    @pump_time.blocked_seconds += seconds
    @joules += shutoff_watts * time
    return 0.0
  }

  load = flow / (pump.max_flow_m3h * F64(settings.speed) / 100.0)
  @pump_time.pumping_seconds += seconds
  @joules += (shutoff_watts * (1.0 - load) + @slowed(pump.max_flow_watts, settings) * load) * time
  flow / 3.6 * time
}

// The heat that those liters bring back from the panels, which is less as the pool warms.
fn Plain.joules_from_roof(
  self,
  liters: F64,
  seconds: F64,
  weather: Weather,
  pool_per_kelvin: F64,
) -> F64 {
  (panels, loss) = (@design.panels, @design.panels.loss_watts_per_m2_kelvin)
  hottest = weather.air_celsius + panels.efficiency * weather.sun_watts_per_m2 / loss
  shortfall = (-loss * panels.area_m2 * seconds / (4186.0 * liters)).exp()
  carried_per_kelvin = 4186.0 * liters * (1.0 - shortfall)
  (hottest - @celsius) / (1.0 / carried_per_kelvin + 1.0 / pool_per_kelvin)
}

fn vapor_pa(celsius: F64) -> F64 { 610.94 * (17.625 * celsius / (celsius + 243.04)).exp() }

// Returns what a square meter gains in all, and what it loses by evaporation, in watts.
fn Plain.surface_watts(self, weather: Weather) -> (F64, F64) {
  (air, wind) = (weather.air_celsius, weather.wind_m_per_second)
  air_pa = vapor_pa(air) * weather.humidity_percent / 100.0
  evaporation = (0.0506 + 0.0669 * wind) * max(vapor_pa(@celsius) - air_pa, 0.0)
  sky = min(0.605 + 0.0048 * air_pa.sqrt(), 1.0) * (air + 273.15).powi(4)
  radiation = 0.95 * 5.67e-8 * (sky - (@celsius + 273.15).powi(4))
  convection = (3.1 + 4.1 * wind) * (air - @celsius)
  (0.85 * weather.sun_watts_per_m2 + radiation + convection - evaporation, evaporation)
}

fn Plain.step(edit self, seconds: Int, weather: Weather, settings: Settings) {
  (time, liters, valve) = (F64(seconds), F64(@liters()), settings.filter_valve)
  area = F64(@design.basin.surface_m2)
  pumped = @pump(seconds, settings)
  wasted = if valve is :rinse | :waste and pumped > 0.0 {
    min(pumped, F64(@in_reach(settings.intakes)))
  } else {
    0.0
  }

  rain = weather.rain_mm_per_hour * area * time / 3600.0
  tap = if settings.tap_open { @design.tap_liters_per_minute * time / 60.0 } else { 0.0 }
  (gain, evaporation) = @surface_watts(weather)

  @waste += wasted
  @rain += rain
  @tap += tap
  @evaporated += evaporation * area * time / 2.44e6
  spilled = max(@liters() - @design.basin.rim_mm * @design.basin.surface_m2, 0)
  @overflow += spilled

  trapped = if valve == :filter { @design.filter.trapped_share * pumped } else { 0.0 }
  grams_per_liter = @in_water_grams / liters
  @in_filter_grams += trapped * grams_per_liter
  if valve == :rinse {
    (flow, needed) = (pumped * 3.6 / time, @design.filter.rinse_flow_m3h)
    cleaning = if flow < needed { wasted * flow * flow / (needed * needed) } else { wasted }
    @in_filter_grams /= F64(20.0).pow(cleaning / @design.filter.rinse_liters)
  }

  @in_water_grams += weather.dust_mg_per_m2_hour * area * time / 3.6e6
    - (trapped + wasted + F64(spilled)) * grams_per_liter

  joules_per_kelvin = 4186.0 * liters + 200_000.0 * area
  from_roof = if passes_roof(settings) and pumped > 0.0 {
    @joules_from_roof(pumped, time, weather, joules_per_kelvin)
  } else {
    0.0
  }

  poured = 4186.0
    * (rain * (max(weather.air_celsius, 0.0) - @celsius) + tap * (@design.tap_celsius - @celsius))
  @roof_joules += from_roof
  @celsius += (gain * area * time + from_roof + poured) / joules_per_kelvin
}

fn Plain.advance(edit self, seconds: Int, weather: Weather, settings: Settings) {
  length = if settings.pump_on and settings.filter_valve is :rinse | :waste { 1 } else { minute }
  for _ in 0..seconds / length { @step(length, weather, settings) }
  if seconds % length > 0 { @step(seconds % length, weather, settings) }
}

// The tolerances allow for rounding to whole liters, and for the order of a step's parts.
fn expect_agreement(report: Report, plain: Plain) {
  expect report.pump_time == plain.pump_time
  expect F64(report.ledger.rain).is_near(plain.rain, 0.501)
  expect F64(report.ledger.tap).is_near(plain.tap, 0.501)
  expect F64(report.ledger.evaporated).is_near(plain.evaporated, 0.55)
  expect F64(report.ledger.waste).is_near(plain.waste, 1.0)
  expect (report.ledger.overflow - plain.overflow).abs() <= 1
  expect (report.cost.kwh * 3.6e6).is_near(plain.joules, 1.0 + plain.joules * 0.001)
  expect report.celsius.is_near(plain.celsius, 0.001)
  expect report.roof_heat_kwh.is_near(plain.roof_joules / 3.6e6, 0.001)
  expect report.dust.in_water_grams.is_near(plain.in_water_grams, 0.02)

  // A rinse can be a liter out, and a liter takes 0.75% of the filter's dust.
  expect report.dust.in_filter_grams.is_near(plain.in_filter_grams, 0.008 * plain.in_filter_grams)
}

data Spell { seconds: Int, weather: Weather, settings: Settings }

fn compare(design: Design, liters: Int, spells: [Spell]) {
  (celsius, in_water_grams, in_filter_grams) = (27.0, 150.0, 80.0)
  var pool =
    Pool.new(design, Start { liters, celsius, dust: Dust { in_water_grams, in_filter_grams } })
  var plain = Plain { design, start: liters, celsius, in_water_grams, in_filter_grams }
  for spell in spells {
    plain.advance(spell.seconds, spell.weather, spell.settings)
    report = pool.advance(spell.seconds, spell.weather, tariff, spell.settings.controls())
    expect_agreement(report, plain)

    // This keeps the rounding of one rinse from being multiplied by the next one's.
    plain.in_filter_grams = report.dust.in_filter_grams
  }
}

// It shares no number with the farmhouse, and its wall intake is above its skimmer.
const hotel = Design {
  basin: Basin {
    surface_m2: 70,
    rim_mm: 1200,
    skimmer_mm: 950,
    wall_intake_mm: 1100,
    refill_mm: 1120,
  },
  pump: Pump {
    shutoff_kpa: 210.0,
    shutoff_watts: 1100.0,
    max_flow_m3h: 17.0,
    max_flow_watts: 800.0,
    fixed_watts: 65.0,
  },
  pipes_kpa: 85.0,
  filter: Filter {
    clean_kpa: 22.0,
    full_kpa: 130.0,
    capacity_grams: 450.0,
    trapped_share: 0.55,
    rinse_liters: 700.0,
    rinse_flow_m3h: 9.0,
  },
  panels: Panels {
    area_m2: 45.0,
    efficiency: 0.65,
    loss_watts_per_m2_kelvin: 7.0,
    pipes_kpa: 48.0,
    height_m: 9.0,
  },
  tap_liters_per_minute: 37.01,
  tap_celsius: 12.0,
}

type Sky = calima | dark | storm | sleet | steam

// The rain and the hotel's tap have odd rates, so that no total falls on half a liter. That may
// round either way, and so move the loss of suction by a step.
table weather_under(sky: Sky) -> Weather {
  :calima => Weather { ..noon, wind_m_per_second: 4.0, dust_mg_per_m2_hour: 140.0 }
  :dark   => night
  :storm  => Weather { ..night, wind_m_per_second: 3.0, rain_mm_per_hour: 13.01 }
  :sleet  => Weather { ..night, air_celsius: -3.0, rain_mm_per_hour: 9.01 }
  :steam  => Weather { ..noon, air_celsius: 45.0, humidity_percent: 95.0 }
}

test "every setting gives the plain model's amounts" {
  // These are at the rim, just over and just under the skimmer, and under it and the wall's intake.
  (design, levels) = each(
    (farmhouse.design, [48_000, 42_243, 42_200, 31_000]),
    (hotel, [84_000, 66_504, 66_410, 60_000]),
  )
  liters = levels[each(0..4)]
  weather = weather_under(each(Sky.all))
  filter_valve = each(FilterValve.all)

  // Each bit is a switch.
  for switches in 0..64 {
    on = [1, 2, 4, 8, 16, 32].map(bit => (switches & bit) != 0)
    intakes = Intakes { skimmer: on[0], wall: on[1], floor_drain: on[2] }
    settings = Settings { pump_on: on[3], intakes, filter_valve, roof_open: on[4], tap_open: on[5] }
    compare(design, liters, [Spell { seconds: 10 * minute + 7, weather, settings }])
  }
}

test "every speed gives the plain model's amounts" {
  (design, liters) = each((farmhouse.design, 44_800), (hotel, 80_000))
  filter_valve = each(FilterValve.all)
  (skimmer, roof_open) = each((true, true), (true, false), (false, true))
  for speed in 20..=100 {
    settings = Settings {
      pump_on: true,
      intakes: Intakes { skimmer },
      filter_valve,
      roof_open,
      speed,
    }

    compare(design, liters, [Spell { seconds: 10 * minute + 7, weather: noon, settings }])
  }
}

test "one setting after another gives the plain model's amounts" (
  changes: [(u8, Sky, Settings); 6],
) {
  // The level stays between two intakes, where a liter of rounding can't decide on suction.
  compare(farmhouse.design, 40_000, changes.map(((seconds, sky, settings)) => Spell {
    seconds,
    weather: weather_under(sky),
    settings,
  }))
}

test "the roof's heat agrees with the plain model's over a long, hot run" {
  settings = Settings {
    pump_on: true,
    intakes: Intakes { floor_drain: true },
    filter_valve: :recirculate,
    roof_open: true,
  }

  spell = Spell { seconds: 253, weather: weather_under(:steam), settings }
  compare(farmhouse.design, 40_000, [spell; 6])
}
