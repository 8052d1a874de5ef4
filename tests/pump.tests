import ../model/controls { Controls, Intakes }
import ../model/hydraulics { Duty }
import ../pool { PumpTime }
import ./farmhouse { hour, minute, pool_with, pumping, still, tariff }

test "recirculating moves water and loses none" {
  var pool = pool_with(44_800)
  report = pool.advance(hour, still, tariff, pumping(:recirculate))
  expect report.pump.state == :pumping and report.pump.flow_m3h.is_near(10.0, 1e-9)
  expect report.pump.kpa.is_near(120.0, 1e-9) and report.pump.watts.is_near(700.0, 1e-9)
  expect report.liters == 44_800 and report.pump_time == PumpTime { pumping_seconds: hour }
}

test "three minutes at 10 m³/h send 500 liters to waste" {
  var pool = pool_with(44_800)
  report = pool.advance(3 * minute, still, tariff, pumping(:waste))
  expect report.ledger.waste == 500 and report.liters == 44_300
}

test "the pool drains to just below its lowest open intake" {
  (open, left) = each(
    (Intakes { skimmer: true }, 1320 * 32 - 1),
    (Intakes { wall: true }, 1000 * 32 - 1),
    (Intakes { skimmer: true, wall: true }, 1000 * 32 - 1),
    (Intakes { skimmer: true, floor_drain: true }, 0),
    (Intakes {}, 44_800),
  )

  var pool = pool_with(44_800)
  report = pool.advance(5 * hour, still, tariff, pumping(:waste, open))
  expect report.liters == left and report.ledger.waste == 44_800 - left
  expect report.pump == Duty { state: :no_suction, watts: 250.0 }
}

test "the moment when suction is lost is found to the second" {
  var pool = pool_with(1320 * 32 + 249)
  expect pool.advance(hour, still, tariff, pumping(:waste)).pump_time
    == PumpTime { pumping_seconds: 90, no_suction_seconds: hour - 90 }
}

test "a rinse loses suction to the second too" {
  // By hand, the clean filter slows the flow to 9.106 m³/h, so the 250th liter goes in second 99.
  var pool = pool_with(1320 * 32 + 249)
  expect pool.advance(hour, still, tariff, pumping(:rinse)).pump_time
    == PumpTime { pumping_seconds: 99, no_suction_seconds: hour - 99 }
}

test "one more liter brings suction back" {
  var pool = pool_with(1320 * 32 - 1)
  filling = Controls { ..pumping(:recirculate), tap_open: true }
  expect pool.advance(0, still, tariff, filling).pump.state == :no_suction
  report = pool.advance(4, still, tariff, filling)
  expect report.ledger.tap == 1 and report.pump.state == :pumping
}

test "a closed valve blocks the pump" {
  var pool = pool_with(44_800)
  report = pool.advance(minute, still, tariff, pumping(:closed))
  expect report.pump == Duty { state: :blocked, kpa: 160.0, watts: 500.0 }
  expect report.pump_time == PumpTime { blocked_seconds: minute }
}

test "an open waste valve loses nothing while the pump is off" {
  var pool = pool_with(44_800)
  report = pool.advance(hour, still, tariff, Controls { ..pumping(:waste), pump_on: false })
  expect report.liters == 44_800 and report.pump == Duty { state: :off }
}
