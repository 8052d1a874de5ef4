const stock = Pump {
  shutoff_kpa: 160.0,
  shutoff_watts: 500.0,
  max_flow_m3h: 20.0,
  max_flow_watts: 900.0,
}

test "the flow is where the curves cross" {
  // At 10 m³/h this pump gives three quarters of 160 kPa.
  flow = stock.flow_through(Circuit { pipes_kpa: 50.0, filter_kpa: 40.0, lift_kpa: 30.0 })
  expect flow.is_near(10.0, 1e-12)
  expect stock.kpa_at(10.0) == 120.0 and stock.watts_at(10.0) == 700.0
}

expect stock.flow_through(Circuit { pipes_kpa: 0.0 }).is_near(20.0, 1e-12)
expect stock.flow_through(Circuit { pipes_kpa: 1.0, lift_kpa: each(160.0, 161.0) }) == 0.0

// Closes in on the flow at which the pump has no pressure to spare.
fn flow_by_bisection(pump: Pump, circuit: Circuit) -> F64 {
  var low = 0.0, high = pump.max_flow_m3h
  for _ in 0..100 {
    flow = (low + high) / 2.0
    given = pump.shutoff_kpa - pump.shutoff_kpa * (flow / pump.max_flow_m3h).powi(2)
    needed = circuit.lift_kpa
      + circuit.filter_kpa * flow / 10.0
      + circuit.pipes_kpa * (flow / 10.0).powi(2)
    if given > needed { low = flow } else { high = flow }
  }

  low
}

type Kpa = Int where 0 <= it <= 1000
type DeciM3h = Int where 1 <= it <= 10_000

test "the flow agrees with a search" (
  shutoff: Kpa,
  max_flow: DeciM3h,
  pipes: Kpa,
  filter: u32,
  lift: Kpa,
) {
  any_pump = Pump { ..stock, shutoff_kpa: F64(max(shutoff, 1)), max_flow_m3h: F64(max_flow) / 10.0 }
  circuit = Circuit { pipes_kpa: F64(pipes), filter_kpa: F64(filter), lift_kpa: F64(lift) }
  expected = flow_by_bisection(any_pump, circuit)
  expect (any_pump.flow_through(circuit) - expected).abs() <= expected * 1e-9
}
