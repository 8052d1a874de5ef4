import ../model/controls { Controls, FilterValve, Intakes }
import ../model/dust { Clarity, Dust }
import ../model/weather { Weather }
import ../pool { Pool, Start }
import ./farmhouse { design, hour, idle, minute, pumping, start, still, tariff }

fn dusty_pool(in_water_grams: F64, in_filter_grams: F64, liters: Int = 44_800) -> Pool {
  Pool.new(design, Start { ..start, liters, dust: Dust { in_water_grams, in_filter_grams } })
}

test "dust that falls stays in the water unless it's filtered" {
  var pool = dusty_pool(0.0, 0.0)
  calima = Weather { ..still, dust_mg_per_m2_hour: 140.0 }
  report =
    pool.advance(10 * hour, calima, tariff, each(idle, pumping(:recirculate), pumping(:closed)))
  expect report.dust.in_water_grams.is_near(44.8, 1e-9) and report.dust.in_filter_grams == 0.0
  expect report.turbidity_ntu.is_near(1.0, 1e-9)
}

fn clarity_of(grams: F64, liters: Int) -> Clarity {
  dusty_pool(grams, 0.0, liters).report().clarity
}

test clarity_of {
  20.0, 40_000  => :clear
  20.1, 40_000  => :hazy
  200.0, 40_000 => :hazy
  200.1, 40_000 => :cloudy
  1.0, 0        => :no_water
}

test "one turnover traps what mixing allows, and no dust is lost" {
  var pool = dusty_pool(1.0, 0.0)
  flow_m3h = pool.advance(0, still, tariff, pumping(:filter)).pump.flow_m3h
  turnover = (44.8 / flow_m3h * 3600.0).round().to_int() else panic("the pump is running")
  dust = pool.advance(turnover, still, tariff, pumping(:filter)).dust
  expect dust.in_water_grams.is_near(F64(-0.8).exp(), 0.001)
  expect (dust.in_water_grams + dust.in_filter_grams).is_near(1.0, 1e-12)
}

test "a clogging filter slows the flow, raises the pressure, and then asks to be rinsed" {
  var pool = dusty_pool(400.0, 0.0)
  var before = pool.advance(0, still, tariff, pumping(:filter))
  for _ in 0..10 {
    report = pool.advance(hour, still, tariff, pumping(:filter))
    expect report.pump.flow_m3h < before.pump.flow_m3h and report.pump.kpa > before.pump.kpa
    expect report.warnings.rinse_filter == (report.dust.in_filter_grams >= 200.0)
    before = report
  }

  expect before.warnings.rinse_filter
}

test "the pump's pressure is spent on the pipes and the filter" {
  (grams, filter_kpa) = each((0.0, 30.0), (200.0, 100.0), (400.0, 170.0))
  var pool = dusty_pool(0.0, grams)
  pump = pool.advance(0, still, tariff, pumping(each(:filter, :rinse))).pump
  share = pump.flow_m3h / 10.0
  expect pump.kpa.is_near(120.0 * share * share + filter_kpa * share, 1e-9)
}

test "rinsing cleans the filter, and its water is counted as waste" {
  var pool = dusty_pool(44.8, 200.0)
  expect pool.report().warnings.rinse_filter
  while pool.report().ledger.waste < 400 { _ = pool.advance(1, still, tariff, pumping(:rinse)) }

  report = pool.report()
  expect report.dust.in_filter_grams.is_near(10.0, 0.2) and not report.warnings.rinse_filter
  expect report.liters == 44_800 - report.ledger.waste
  expect report.turbidity_ntu.is_near(1.0, 1e-9)
}

test "the filter stays dirty if no water goes backward through it" {
  var pool = dusty_pool(0.0, 200.0)
  controls = each(pumping(:waste), pumping(:rinse, Intakes {}), Controls {
    filter_valve: Int(FilterValve.rinse),
  })

  expect pool.advance(3 * minute, still, tariff, controls).dust.in_filter_grams == 200.0
}

test "a dry pump filters nothing" {
  var pool = dusty_pool(10.0, 0.0, 42_000)
  expect pool.advance(hour, still, tariff, pumping(:filter)).dust.in_water_grams == 10.0
}

test "an overflow carries dust away" {
  var pool = dusty_pool(48.0, 0.0, 48_000)
  report = pool.advance(320 * minute, still, tariff, Controls { tap_open: true })
  expect report.ledger.overflow == 4800 and report.turbidity_ntu.is_near(F64(-0.1).exp(), 1e-4)
}
