// Runs pools whose numbers are usual, or at either end of what's allowed, through any controls.

import ../model/controls { Controls, Settings }
import ../model/dust { Dust, Filter }
import ../model/hydraulics { Pump }
import ../model/input { Field, OutOfRange }
import ../model/roof { Panels }
import ../model/water { Basin }
import ../model/weather { Weather }
import ../pool { Design, Pool, Report, Start }
import ./farmhouse { hour, idle, minute, noon, pumping, tariff }

type Pick = usual | low | high

fn Pick.of(self, low: F64, usual: F64, high: F64) -> F64 {
  match self {
    :low => low
    :usual => usual
    :high => high
  }
}

fn Pick.whole(self, low: Int, usual: Int, high: Int) -> Int {
  match self {
    :low => low
    :usual => usual
    :high => high
  }
}

fn design_of(picks: [Pick; 21]) -> Design {
  rim_mm = picks[0].whole(1, 1500, 10_000)
  clean_kpa = picks[1].of(0.0, 30.0, 1000.0)
  shutoff_watts = picks[4].of(1.0, 500.0, 100_000.0)
  max_flow_watts = picks[6].of(1.0, 900.0, 100_000.0)
  Design {
    basin: Basin {
      surface_m2: picks[2].whole(1, 32, 10_000),
      rim_mm,
      skimmer_mm: rim_mm - 1,
      wall_intake_mm: rim_mm / 2,
      refill_mm: rim_mm,
    },
    pump: Pump {
      shutoff_kpa: picks[3].of(1.0, 160.0, 1000.0),
      shutoff_watts,
      max_flow_m3h: picks[5].of(0.1, 20.0, 1000.0),
      max_flow_watts,
      fixed_watts: picks[19].of(0.0, 0.08, 1.0) * min(shutoff_watts, max_flow_watts),
    },
    pipes_kpa: picks[7].of(0.0, 60.0, 1000.0),
    filter: Filter {
      clean_kpa,
      full_kpa: max(picks[8].of(0.0, 100.0, 1000.0), clean_kpa),
      capacity_grams: picks[9].of(1.0, 200.0, 1e9),
      trapped_share: picks[10].of(0.0, 0.8, 1.0),
      rinse_liters: picks[11].of(1.0, 400.0, 1e6),
      rinse_flow_m3h: picks[20].of(0.0, 8.0, 1000.0),
    },
    panels: Panels {
      area_m2: picks[12].of(0.0, 20.0, 10_000.0),
      efficiency: picks[13].of(0.0, 0.8, 1.0),
      loss_watts_per_m2_kelvin: picks[14].of(0.1, 18.0, 100.0),
      pipes_kpa: picks[15].of(0.0, 30.0, 1000.0),
      height_m: picks[16].of(0.0, 4.0, 100.0),
    },
    tap_liters_per_minute: picks[17].of(0.0, 15.0, 10_000.0),
    tap_celsius: picks[18].of(0.0, 18.0, 100.0),
  }
}

fn start_of(picks: [Pick; 4], basin: Basin) -> Start {
  full = basin.rim_mm * basin.surface_m2
  Start {
    liters: picks[0].whole(0, full, full / 2),
    celsius: picks[1].of(0.0, 25.0, 100.0),
    dust: Dust {
      in_water_grams: picks[2].of(0.0, 20.0, 1e9),
      in_filter_grams: picks[3].of(0.0, 100.0, 1e9),
    },
  }
}

fn weather_of(picks: [Pick; 6]) -> Weather {
  Weather {
    air_celsius: picks[0].of(-90.0, 25.0, 60.0),
    humidity_percent: picks[1].of(0.0, 40.0, 100.0),
    wind_m_per_second: picks[2].of(0.0, 1.0, 120.0),
    sun_watts_per_m2: picks[3].of(0.0, 800.0, 2500.0),
    rain_mm_per_hour: picks[4].of(0.0, 1.0, 3000.0),
    dust_mg_per_m2_hour: picks[5].of(0.0, 8.0, 1e6),
  }
}

data Spell { seconds: u8, weather: [Pick; 6], settings: Settings }

// The pressure that the reported flow needs, from the design's own descriptions.
fn needed_kpa(design: Design, settings: Settings, report: Report) -> F64 {
  share = report.pump.flow_m3h / 10.0
  var kpa = design.pipes_kpa * share * share
  if settings.filter_valve is :filter | :rinse {
    fullness = report.dust.in_filter_grams / design.filter.capacity_grams
    kpa += (design.filter.clean_kpa + (design.filter.full_kpa - design.filter.clean_kpa) * fullness)
      * share
  }

  if settings.roof_open and settings.filter_valve is :filter | :recirculate {
    kpa += design.panels.pipes_kpa * share * share + design.panels.height_m * 9.81
  }

  kpa
}

fn all_dust(report: Report) -> F64 { report.dust.in_water_grams + report.dust.in_filter_grams }

test "every report makes sense" (equipment: [Pick; 21], state: [Pick; 4], spells: List<Spell>) {
  design = design_of(equipment)
  var pool = Pool.new(design, start_of(state, design.basin))
  for spell in spells {
    before = pool.report()
    weather = weather_of(spell.weather)
    report = pool.advance(spell.seconds, weather, tariff, spell.settings.controls())
    expect 0.0 <= report.celsius <= 100.0 and report.roof_heat_kwh.is_finite()
    expect 0.0 <= report.turbidity_ntu < F64.infinity()
    expect report.dust.in_water_grams >= 0.0 and report.dust.in_filter_grams >= 0.0
    expect (report.pump.watts > 0.0) == spell.settings.pump_on
    if report.pump.state == :pumping {
      expect report.pump.kpa.is_near(needed_kpa(design, spell.settings, report), 1e-9)
    }

    // Dust only comes from the air, and only leaves with water.
    fallen = weather.dust_mg_per_m2_hour * F64(design.basin.surface_m2) * F64(spell.seconds) / 3.6e6
    supply = all_dust(before) + fallen
    expect all_dust(report) <= supply * (1.0 + 1e-12)
    if report.ledger.waste + report.ledger.overflow
        == before.ledger.waste + before.ledger.overflow {
      expect all_dust(report) >= supply * (1.0 - 1e-12)
    }
  }
}

test "a slower pump never moves more water" (
  equipment: [Pick; 21],
  state: [Pick; 4],
  settings: Settings,
) {
  design = design_of(equipment)
  var pool = Pool.new(design, start_of(state, design.basin)), slower_m3h = 0.0
  for speed_percent in 20..=100 {
    controls = Controls { ..settings.controls(), pump_on: true, speed_percent }
    flow_m3h = pool.advance(0, noon, tariff, controls).pump.flow_m3h
    expect slower_m3h <= flow_m3h
    slower_m3h = flow_m3h
  }
}

test "one long call gives just what its minutes do" (weather: [Pick; 6], settings: Settings) {
  controls = settings.controls()
  var whole = farmhouse.pool_with(44_800), by_minutes = farmhouse.pool_with(44_800)
  for _ in 0..10 {
    _ = by_minutes.advance(minute, weather_of(weather), tariff, controls)
  }

  expect whole.advance(10 * minute, weather_of(weather), tariff, controls) == by_minutes.report()
}

test "a sensor's small error gives the report that a true reading would" (
  picks: [Pick; 6],
  settings: Settings,
) {
  weather = weather_of(picks)
  (sun_watts_per_m2, humidity_percent) = each((-30.0, 105.0), (-2.0, 100.0), (0.0, 100.5))
  sensed = Weather { ..weather, sun_watts_per_m2, humidity_percent }
  exact = Weather { ..weather, sun_watts_per_m2: 0.0, humidity_percent: 100.0 }
  var pool = farmhouse.pool_with(44_800), twin = farmhouse.pool_with(44_800)
  expect pool.advance(2 * minute, sensed, tariff, settings.controls())
    == twin.advance(2 * minute, exact, tariff, settings.controls())
}

test "steps of a minute are short enough to agree with steps of a second" {
  start = Start { ..farmhouse.start, dust: Dust { in_water_grams: 200.0, in_filter_grams: 0.0 } }
  controls = Controls { ..pumping(:filter), roof_open: true, tap_open: true }
  var coarse_pool = Pool.new(farmhouse.design, start), fine_pool = Pool.new(farmhouse.design, start)
  for _ in 0..6 * hour { _ = fine_pool.advance(1, noon, tariff, controls) }

  (coarse, fine) = (coarse_pool.advance(6 * hour, noon, tariff, controls), fine_pool.report())
  expect coarse.celsius.is_near(fine.celsius, 0.005)
  expect coarse.turbidity_ntu.is_near(fine.turbidity_ntu, 0.005)
  expect coarse.cost.kwh.is_near(fine.cost.kwh, 0.001)
  expect (coarse.ledger.evaporated - fine.ledger.evaporated).abs() <= 1
}

// Returns the farmhouse's design and start, with one float replaced. It's none for other fields.
fn spoiled(field: Field, value: F64) -> (Design, Start)? {
  var design = farmhouse.design, start = farmhouse.start
  match field {
    :start_celsius => start.celsius = value
    :dust_in_water_grams => start.dust.in_water_grams = value
    :dust_in_filter_grams => start.dust.in_filter_grams = value
    :shutoff_kpa => design.pump.shutoff_kpa = value
    :shutoff_watts => design.pump.shutoff_watts = value
    :max_flow_m3h => design.pump.max_flow_m3h = value
    :max_flow_watts => design.pump.max_flow_watts = value
    :fixed_watts => design.pump.fixed_watts = value
    :pipes_kpa => design.pipes_kpa = value
    :filter_clean_kpa => design.filter.clean_kpa = value
    :filter_full_kpa => design.filter.full_kpa = value
    :filter_capacity_grams => design.filter.capacity_grams = value
    :filter_trapped_share => design.filter.trapped_share = value
    :filter_rinse_liters => design.filter.rinse_liters = value
    :filter_rinse_flow_m3h => design.filter.rinse_flow_m3h = value
    :panels_area_m2 => design.panels.area_m2 = value
    :panels_efficiency => design.panels.efficiency = value
    :panels_loss_watts_per_m2_kelvin => design.panels.loss_watts_per_m2_kelvin = value
    :panels_pipes_kpa => design.panels.pipes_kpa = value
    :panels_height_m => design.panels.height_m = value
    :tap_liters_per_minute => design.tap_liters_per_minute = value
    :tap_celsius => design.tap_celsius = value
    else => return none
  }

  (design, start)
}

const absurd = [F64.nan(), F64.infinity(), -100.0, 1e10]

test "an absurd number in a design is refused by name" {
  for field in Field.all {
    for value in absurd {
      (design, start) = spoiled(field, value) else continue
      expect Pool.new(design, start) fails OutOfRange { field: named, .. } and named == field
    }
  }
}

test "an absurd reading is refused by name" {
  value = each(absurd)
  (field, weather) = each(
    (Field.air_celsius, Weather { ..noon, air_celsius: value }),
    (Field.humidity_percent, Weather { ..noon, humidity_percent: value }),
    (Field.wind_m_per_second, Weather { ..noon, wind_m_per_second: value }),
    (Field.sun_watts_per_m2, Weather { ..noon, sun_watts_per_m2: value }),
    (Field.rain_mm_per_hour, Weather { ..noon, rain_mm_per_hour: value }),
    (Field.dust_mg_per_m2_hour, Weather { ..noon, dust_mg_per_m2_hour: value }),
  )

  var pool = farmhouse.pool_with(44_800)
  expect pool.advance(hour, weather, tariff, idle) fails OutOfRange { field: named, .. }
    and named == field
}

test "a valve position that doesn't exist is refused by name" {
  var pool = farmhouse.pool_with(44_800)
  before = pool.advance(minute, noon, tariff, pumping(:filter))
  faulty = Controls { filter_valve: each(-1, 5, 256), tap_open: true }
  expect pool.advance(hour, noon, tariff, faulty) fails OutOfRange { field: :filter_valve, .. }
  expect pool.report() == before
}

test "a refusal gives the range that's allowed" {
  var pool = farmhouse.pool_with(44_800)
  fog = Weather { ..noon, humidity_percent: 105.01 }
  expect pool.advance(hour, fog, tariff, idle) fails OutOfRange { low, high, .. }
    and (low, high) == (0.0, 105.0)
}
