test "vapor pressures agree with the steam tables" {
  (celsius, pa) = each((0.0, 611.0), (10.0, 1228.0), (25.0, 3170.0), (40.0, 7385.0))
  expect saturated_vapor_pa(celsius).is_near(pa, pa * 0.005)
}

const afternoon = Weather {
  air_celsius: 30.0,
  humidity_percent: 40.0,
  wind_m_per_second: 1.0,
  sun_watts_per_m2: 800.0,
  rain_mm_per_hour: 0.0,
  dust_mg_per_m2_hour: 0.0,
}

const square_meter = Body { celsius: 25.0, liters: 1400, surface_m2: 1.0 }

test "each gain agrees with one worked out by hand" {
  // The air holds 1,698 Pa of vapor, so the sky's emissivity is 0.803.
  expect square_meter.sunshine(afternoon).watts.is_near(680.0, 0.01)
  expect square_meter.radiation(afternoon).watts.is_near(-60.5, 0.5)
  expect square_meter.convection(afternoon).watts.is_near(36.0, 0.01)
  expect square_meter.evaporation(afternoon).watts.is_near(-173.0, 1.0)
  expect square_meter.surface_gain(afternoon).watts.is_near(482.5, 1.0)
}

test "the gain falls by watts_per_kelvin for each degree" {
  gain = square_meter.surface_gain(afternoon)
  warmer = Body { ..square_meter, celsius: 25.001 }.surface_gain(afternoon)
  expect ((gain.watts - warmer.watts) / 0.001).is_near(gain.watts_per_kelvin, 0.01)
}

test "an empty pool isn't cooled by evaporation" {
  expect Body { ..square_meter, liters: 0 }.evaporation(afternoon) == Gain {}
}
