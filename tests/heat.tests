import ../model/controls { Controls }
import ../model/weather { Weather }
import ../pool { Design, Pool, Start }
import ./farmhouse {
  design, hour, idle, minute, night, noon, pool_with, pumping, start, still, tariff,
}

test "the sun warms the pool, and a clear night cools it" {
  var pool = Pool.new(design, Start { ..start, celsius: 25.0 })

  // By hand, each square meter holds 6.06 MJ/K, and gains 550 W at noon and loses 381 W at night.
  expect pool.advance(hour, noon, tariff, idle).celsius.is_near(25.33, 0.02)
  expect pool.advance(6 * hour, night, tariff, idle).celsius.is_near(23.97, 0.02)
}

test "a summer's day takes about 7 mm off the level" {
  var pool = Pool.new(design, Start { ..start, celsius: 26.0 })
  report = pool.advance(
    24 * hour,
    Weather { ..noon, air_celsius: 26.0, humidity_percent: 50.0, sun_watts_per_m2: 320.0 },
    tariff,
    idle,
  )
  expect report.level_mm == 1393
  expect report.liters == 44_800 - report.ledger.evaporated
}

fn evaporated(weather: Weather) -> Int {
  var pool = pool_with(44_800)
  pool.advance(10 * hour, weather, tariff, idle).ledger.evaporated
}

expect evaporated(still) == 0
expect evaporated(Weather { ..noon, wind_m_per_second: 4.0 }) > evaporated(noon)
expect evaporated(Weather { ..noon, humidity_percent: 10.0 }) > evaporated(noon)

test "evaporation alone brings the refill warning, and later the loss of suction" {
  var pool = pool_with(1351 * 32), warned_hours = 0
  while pool.advance(hour, noon, tariff, pumping(:filter)).pump.state == :pumping {
    if pool.report().warnings.refill { warned_hours += 1 }
  }

  expect warned_hours > 24 and pool.report().level_mm == 1319
}

test "cold tap water cools the pool in proportion" {
  var pool = Pool.new(
    Design { ..design, tap_liters_per_minute: 10_000.0 },
    Start { ..start, liters: 8471, celsius: 30.0 },
  )

  // The shell holds as much heat as 1,529 liters, so this mixes equal parts.
  expect pool.advance(minute, still, tariff, Controls { tap_open: true }).celsius
    .is_near(24.0, 0.01)
}

test "rain falls at the air's temperature" {
  var wet = pool_with(40_000), dry = pool_with(40_000)
  cold = Weather { ..still, air_celsius: 8.0 }
  cooling = dry.advance(hour, cold, tariff, idle).celsius
    - wet.advance(hour, Weather { ..cold, rain_mm_per_hour: 50.0 }, tariff, idle).celsius
  expect cooling.is_near(10.0 * 1600.0 / (41_529.0 + 1600.0), 0.01)
}

test "a puddle in a gale cools without swinging, and dries up" {
  gale = Weather { ..noon, wind_m_per_second: 120.0, sun_watts_per_m2: 0.0 }
  var pool = Pool.new(design, Start { ..start, liters: 2000, celsius: 100.0 }), before = 100.0
  for _ in 0..5 {
    celsius = pool.advance(minute, gale, tariff, idle).celsius
    expect 18.0 < celsius < before
    before = celsius
  }

  report = pool.advance(24 * hour, gale, tariff, idle)
  expect report.liters == 0 and report.ledger.evaporated == 2000 and report.clarity == :no_water
}

test "the water gets no colder than freezing" {
  var pool = pool_with(1000)
  expect pool.advance(24 * hour, Weather { ..night, air_celsius: -20.0 }, tariff, idle).celsius
    == 0.0
}
