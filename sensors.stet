// Shows that a sensor's small error makes no difference. Each law runs the real code on a pool, and
// on a twin that's given the true reading.

part of pool

pub fn sunshine_just_below_0_counts_as_0(
  pool: Pool,
  seconds: Int,
  weather: Weather,
  tariff: Tariff,
  controls: Controls,
) -> ProofOnly<Bool> {
  proved require -30.0 <= weather.sun_watts_per_m2 <= 0.0
  claim result

  dark = Weather { ..weather, sun_watts_per_m2: 0.0 }
  real = pool.outcome(seconds, weather, tariff, controls)
  twin = pool.outcome(seconds, dark, tariff, controls)
  proof_only(identical(real, twin))
}

pub fn humidity_just_over_100_counts_as_100(
  pool: Pool,
  seconds: Int,
  weather: Weather,
  tariff: Tariff,
  controls: Controls,
) -> ProofOnly<Bool> {
  proved require 100.0 <= weather.humidity_percent <= 105.0
  claim result

  saturated = Weather { ..weather, humidity_percent: 100.0 }
  real = pool.outcome(seconds, weather, tariff, controls)
  twin = pool.outcome(seconds, saturated, tariff, controls)
  proof_only(identical(real, twin))
}
