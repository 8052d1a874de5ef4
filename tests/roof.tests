import ../model/controls { Controls, FilterValve, Intakes }
import ../model/dust { Dust }
import ../model/roof { Panels }
import ../model/water { Basin }
import ../model/weather { Weather }
import ../pool { Design, Pool, Report, Start }
import ./farmhouse { design, hour, idle, minute, night, noon, pumping, start, tariff }

fn over_roof(valve: FilterValve) -> Controls { Controls { ..pumping(valve), roof_open: true } }

fn run(panels: Panels, seconds: Int, weather: Weather, controls: Controls) -> Report {
  var pool = Pool.new(Design { ..design, panels }, Start { ..start, celsius: 25.0 })
  pool.advance(seconds, weather, tariff, controls)
}

test "the panels warm the pool at noon, by the heat that they report" {
  heated = run(design.panels, hour, noon, over_roof(each(:filter, :recirculate)))

  // By hand, 20 m² at (720 + 18 × 6.7) W/m² is 16.8 kW, less 2% as the water warms on its way.
  expect heated.roof_heat_kwh.is_near(16.5, 0.1)

  // The pool holds 53.9 kWh for each degree.
  rise = heated.celsius - run(design.panels, hour, noon, idle).celsius
  expect rise.is_near(heated.roof_heat_kwh / 53.9, 0.005)
}

test "the panels cool the pool at night" {
  cooled = run(design.panels, hour, night, over_roof(:filter))
  expect cooled.roof_heat_kwh.is_near(-3.8, 0.1)
  expect cooled.celsius < run(design.panels, hour, night, idle).celsius
}

test "with no flow through them, the panels might as well not be there" {
  weather = each(noon, night)
  controls = each(
    pumping(:filter),
    Controls { ..over_roof(:filter), pump_on: false },
    Controls { ..over_roof(:filter), intakes: Intakes {} },
    over_roof(:closed),
    over_roof(:rinse),
    over_roof(:waste),
  )

  report = run(design.panels, 5 * minute, weather, controls)
  expect report.roof_heat_kwh == 0.0
  expect report
    == run(Panels { ..design.panels, area_m2: 0.0, height_m: 0.0 }, 5 * minute, weather, controls)
}

test "a pump that runs dry for hours with the roof open neither warms nor cleans the pool" {
  weather = each(noon, night)
  low = Start { ..start, liters: 42_000, dust: Dust { in_water_grams: 50.0, in_filter_grams: 9.0 } }
  var running = Pool.new(design, low), resting = Pool.new(design, low)
  dry = running.advance(4 * hour, weather, tariff, over_roof(each(:filter, :recirculate)))
  off = resting.advance(4 * hour, weather, tariff, idle)
  expect dry.pump_time.no_suction_seconds == 4 * hour and dry.roof_heat_kwh == 0.0
  expect (dry.celsius, dry.dust, dry.ledger) == (off.celsius, off.dust, off.ledger)
}

test "the pump's pressure also pays for the lift and the panels' pipes" {
  pump = run(design.panels, 0, noon, over_roof(:filter)).pump
  share = pump.flow_m3h / 10.0
  expect pump.kpa.is_near(4.0 * 9.81 + 150.0 * share * share + 30.0 * share, 1e-9)
}

test "a roof that's too high for the pump blocks it, and brings no heat" {
  report = run(Panels { ..design.panels, height_m: 17.0 }, hour, noon, over_roof(:filter))
  expect report.pump.state == :blocked and report.roof_heat_kwh == 0.0
}

test "a trickle brings back no more heat than it can carry" {
  report = run(Panels { ..design.panels, height_m: 16.3 }, minute, noon, over_roof(:filter))

  // A panel can't get hotter than 72 °C in this sun.
  most_kwh = report.pump.flow_m3h * 1000.0 / 60.0 * 4186.0 * (72.0 - 25.0) / 3.6e6
  expect 0.99 * most_kwh < report.roof_heat_kwh <= most_kwh
}

test "a huge roof never makes a tiny pool hotter than its panels" {
  tub = Design {
    ..design,
    basin: Basin { ..design.basin, surface_m2: 1 },
    panels: Panels { ..design.panels, area_m2: 10_000.0 },
  }

  // The pump turns this pool over every few seconds, and the panels stop at 72 °C in this sun.
  var pool = Pool.new(tub, Start { ..start, liters: 10 }), before = start.celsius
  heating = Controls { ..over_roof(:filter), intakes: Intakes { floor_drain: true } }
  for _ in 0..5 {
    celsius = pool.advance(minute, noon, tariff, heating).celsius
    expect before < celsius < 72.0
    before = celsius
  }
}

test "a pump that only just reaches the roof still balances, and is paid for" {
  spare_kpa = each(1e-7, 1e-10, 1e-12)
  panels = Panels { ..design.panels, height_m: (160.0 - spare_kpa) / 9.81 }
  report = run(panels, hour, noon, over_roof(:filter))

  // So slow a flow spends what's spare on the sand, which takes 3 kPa for each m³/h.
  expect report.pump.state == :pumping and (3.0 * report.pump.flow_m3h).is_near(spare_kpa, 1e-13)
  expect report.cost.kwh == 0.5
}
