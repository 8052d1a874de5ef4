import ../model/controls { Controls }
import ../model/heat
import ../model/input { OutOfRange }
import ../model/water { Basin, Ledger }
import ../model/weather { Weather }
import ../pool { Design, Pool, Start, max_seconds }
import ./farmhouse { design, hour, idle, minute, night, noon, pool_with, start, still, tariff }

test "10 mm of rain raises the level by 10 mm, however the time is cut up" {
  seconds = each(1, 45, minute, hour)
  var pool = pool_with(44_800)
  for _ in 0..2 * hour / seconds {
    _ = pool.advance(seconds, Weather { ..still, rain_mm_per_hour: 5.0 }, tariff, idle)
  }

  expect pool.report().level_mm == 1410
  expect pool.report().ledger == Ledger { start: 44_800, rain: 320 }
}

test "the tap ends the refill warning, and overflows the pool if it's forgotten" {
  filling = Controls { tap_open: true }
  var pool = pool_with(43_000)
  expect pool.advance(13 * minute, still, tariff, filling).warnings.refill
  expect not pool.advance(minute, still, tariff, filling).warnings.refill

  report = pool.advance(386 * minute, still, tariff, filling)
  expect report.liters == 48_000
  expect report.ledger == Ledger { start: 43_000, tap: 6000, overflow: 1000 }
}

test "a clock that jumps is refused" {
  var pool = pool_with(44_800)
  expect pool.advance(each(-1, max_seconds + 1), still, tariff, idle) fails OutOfRange {
    field: :seconds,
    ..,
  }
}

test "the rate of evaporation is what a pool then loses" {
  weather = Weather {
    ..each(still, noon, night, Weather { ..still, humidity_percent: 105.0 }),
    wind_m_per_second: each(0.0, 5.0, 120.0),
  }

  celsius = each(0.0, 30.0, 100.0)
  lake = Design { ..design, basin: Basin { ..design.basin, surface_m2: 10_000 } }
  var pool = Pool.new(lake, Start { ..start, liters: 1400 * 10_000, celsius })

  lost = pool.advance(minute, weather, tariff, idle).ledger.evaporated
  expect F64(lost).is_near(heat.evaporation_mm_per_hour(weather, celsius) * 10_000.0 / 60.0, 0.5)
}

test "the rate of evaporation names a number that's out of range" {
  gale = Weather { ..noon, wind_m_per_second: 121.0 }
  expect heat.evaporation_mm_per_hour(gale, 30.0) fails OutOfRange { field: :wind_m_per_second, .. }
  expect heat.evaporation_mm_per_hour(noon, 101.0) fails OutOfRange { field: :start_celsius, .. }
}
