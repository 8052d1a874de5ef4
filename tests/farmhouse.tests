// The pool, weather and controls that the tests begin from.

import ../model/bill { Tariff }
import ../model/controls { Controls, FilterValve, Intakes }
import ../model/dust { Dust, Filter }
import ../model/hydraulics { Pump }
import ../model/roof { Panels }
import ../model/water { Basin }
import ../model/weather { Weather }
import ../pool { Design, Pool, Start }

pub const minute = 60
pub const hour = 3600

// 8 m by 4 m, which holds 32 liters for each millimeter.
//
// This isn't quite the farmhouse of hosts/c/farmhouse.h. Its pipes cost 120 kPa, not 60, so that
// past the filter the pump gives exactly 10 m³/h for 700 W, and figures are easy to work out by
// hand. It also has no fixed power, and rinses well at any flow.
pub const design = Design {
  basin: Basin {
    surface_m2: 32,
    rim_mm: 1500,
    skimmer_mm: 1320,
    wall_intake_mm: 1000,
    refill_mm: 1350,
  },
  pump: Pump {
    shutoff_kpa: 160.0,
    shutoff_watts: 500.0,
    max_flow_m3h: 20.0,
    max_flow_watts: 900.0,
  },
  pipes_kpa: 120.0,
  filter: Filter {
    clean_kpa: 30.0,
    full_kpa: 100.0,
    capacity_grams: 200.0,
    trapped_share: 0.8,
    rinse_liters: 400.0,
  },
  panels: Panels {
    area_m2: 20.0,
    efficiency: 0.8,
    loss_watts_per_m2_kelvin: 18.0,
    pipes_kpa: 30.0,
    height_m: 4.0,
  },
  tap_liters_per_minute: 15.0,
  tap_celsius: 18.0,
}

pub const start = Start {
  liters: 1400 * 32,
  celsius: 18.0,
  dust: Dust { in_water_grams: 0.0, in_filter_grams: 0.0 },
}

// Nothing falls into the pool in this weather, and the air is too damp for it to evaporate.
pub const still = Weather {
  air_celsius: 20.0,
  humidity_percent: 100.0,
  wind_m_per_second: 0.0,
  sun_watts_per_m2: 0.0,
  rain_mm_per_hour: 0.0,
  dust_mg_per_m2_hour: 0.0,
}

pub const noon = Weather {
  ..still,
  air_celsius: 32.0,
  humidity_percent: 30.0,
  wind_m_per_second: 1.0,
  sun_watts_per_m2: 900.0,
}

pub const night = Weather {
  ..still,
  air_celsius: 14.0,
  humidity_percent: 60.0,
  wind_m_per_second: 0.5,
}

pub const tariff = Tariff { electricity_per_kwh: 0.2, water_per_m3: 2.0 }

pub const idle = Controls {}

pub fn pool_with(liters: Int) -> Pool { Pool.new(design, Start { ..start, liters }) }

pub fn pumping(
  filter_valve: FilterValve,
  intakes: Intakes = Intakes { skimmer: true },
) -> Controls {
  Controls { pump_on: true, intakes, filter_valve: Int(filter_valve) }
}
