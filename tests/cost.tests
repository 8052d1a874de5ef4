import ../model/bill { Cost, Euros, Price, Tariff }
import ../model/controls { Controls, Intakes }
import ../model/input { OutOfRange }
import ../model/weather { Weather }
import ./farmhouse { hour, idle, noon, pool_with, pumping, still, tariff }

fn at(electricity_per_kwh: Price) -> Tariff { Tariff { ..tariff, electricity_per_kwh } }

test "each hour is charged at its own price" {
  // The pump takes 700 W.
  var pool = pool_with(44_800)
  expect pool.advance(10 * hour, still, at(0.1), pumping(:recirculate)).cost
    == Cost { kwh: 7.0, electricity: 0.70, water: 0.00 }
  expect pool.advance(10 * hour, still, at(0.3), pumping(:recirculate)).cost.electricity == 2.80
  expect pool.advance(10 * hour, still, at(-0.5), pumping(:recirculate)).cost.electricity == -0.70
}

test "fractions of a cent add up" {
  var pool = pool_with(44_800)
  for _ in 0..hour { _ = pool.advance(1, still, tariff, pumping(:recirculate)) }
  expect pool.report().cost.electricity == 0.14
}

// The cost of a blocked pump, which takes a kilowatt-hour in two hours.
fn cost_of_a_kwh(price: Price) -> Euros {
  var pool = pool_with(44_800)
  pool.advance(2 * hour, still, at(price), pumping(:closed)).cost.electricity
}

test cost_of_a_kwh {
  0.12499  => 0.12
  0.125    => 0.13
  -0.125   => -0.12
  -0.12501 => -0.13
  1000.0   => 1000.00
}

test "a dry pump still costs money" {
  var pool = pool_with(44_800)
  expect pool.advance(4 * hour, still, tariff, pumping(:filter, Intakes {})).cost.electricity
    == 0.20
}

test "tap water is paid for even if it overflows, and rain is free" {
  var pool = pool_with(48_000)
  expect pool.advance(hour, Weather { ..noon, rain_mm_per_hour: 9.0 }, tariff, idle).cost
    == Cost { kwh: 0.0, electricity: 0.00, water: 0.00 }
  expect pool.advance(hour, still, tariff, Controls { tap_open: true }).cost.water == 1.80
}

test "an absurd price is refused" {
  var pool = pool_with(44_800)
  expect pool.advance(hour, still, at(each(1000.00001, -1000.00001)), idle) fails OutOfRange {
    field: :electricity_per_kwh,
    ..,
  }

  expect pool.advance(
    hour,
    still,
    Tariff { ..tariff, water_per_m3: -0.00001 },
    idle,
  ) fails OutOfRange { field: :water_per_m3, .. }
}
