import ../model/controls { Controls }
import ../model/input { OutOfRange }
import ../model/water { Ledger }
import ../model/weather { Weather }
import ../pool { max_seconds }
import ./farmhouse { hour, idle, minute, pool_with, still, tariff }

test "10 mm of rain raises the level by 10 mm, however the time is cut up" {
  seconds = each(1, 45, minute, hour)
  var pool = pool_with(44_800)
  for _ in 0..2 * hour / seconds {
    _ = pool.advance(seconds, Weather { ..still, rain_mm_per_hour: 5.0 }, tariff, idle)
  }

  expect pool.report().level_mm == 1410
  expect pool.report().ledger == Ledger { start: 44_800, rain: 320 }
}

test "the tap ends the refill warning, and overflows the pool if it's forgotten" {
  filling = Controls { tap_open: true }
  var pool = pool_with(43_000)
  expect pool.advance(13 * minute, still, tariff, filling).warnings.refill
  expect not pool.advance(minute, still, tariff, filling).warnings.refill

  report = pool.advance(386 * minute, still, tariff, filling)
  expect report.liters == 48_000
  expect report.ledger == Ledger { start: 43_000, tap: 6000, overflow: 1000 }
}

test "a clock that jumps is refused" {
  var pool = pool_with(44_800)
  expect pool.advance(each(-1, max_seconds + 1), still, tariff, idle) fails OutOfRange {
    field: :seconds,
    ..,
  }
}
