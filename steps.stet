// What a call of `advance` is made of.

part of pool

spec fn Pool.under(self, settings: Settings) -> Pool { Pool { ..self, settings } }

// Time runs in steps of a minute, or of a second while the pump is set to send water to waste.
spec fn pace(settings: Settings) -> StepSeconds {
  if settings.pump_on and settings.filter_valve is :rinse | :waste { 1 } else { 60 }
}

// The pool after that long in steps of `longest`, or none if one of them panics.
spec fn Pool.after(
  self,
  seconds: Int,
  longest: StepSeconds,
  weather: Weather,
  tariff: Tariff,
) -> Pool? {
  decreases max(seconds, 0)
  claim if result is some(last) { last.pump_time.pumping_seconds >= @pump_time.pumping_seconds }

  if seconds <= 0 { return self }
  length = min(seconds, longest)
  (try @stepped(length, weather, tariff)).after(seconds - length, longest, weather, tariff)
}

// Lets a claim speak of `step`, which edits its pool.
fn Pool.stepped(self, seconds: StepSeconds, weather: Weather, tariff: Tariff) -> Pool? {
  tariff.check() catch _ { return none }
  var pool = copy self
  pool.step(seconds, weather, tariff)
  pool
}

// Lets a law compare two calls of `advance`. Returns the pool after a call, and the call's report
// unless it was refused.
fn Pool.outcome(
  self,
  seconds: Int,
  weather: Weather,
  tariff: Tariff,
  controls: Controls,
) -> (Pool, Report?) {
  var pool = copy self
  report = pool.advance(seconds, weather, tariff, controls) catch _ { return (pool, none) }
  (pool, report)
}

// Every joule that the pump takes is billed, wherever the valves send its water.
spec fn Pool.counts_electricity(self, before: Pool, joules: F64) -> Bool {
  @electricity_meter.accounts_for(
    before.electricity_meter,
    @bill.joules - before.bill.joules,
    joules,
  )
}

// A pump that's rinsing or draining sends all of its flow to waste, unless it loses suction first.
spec fn Pool.counts_waste(self, before: Pool, pumped_liters: F64) -> Bool {
  wasted = @water.ledger.waste - before.water.ledger.waste
  @settings.filter_valve is not :rinse | :waste
    or @waste_meter.accounts_for(before.waste_meter, wasted, pumped_liters)
    or (not @water.basin.feeds(@settings.intakes, before.water.liters - wasted)
      and F64(wasted) <= pumped_liters + 2.0)
}

// A millimeter of rain is a liter on each square meter.
spec fn Pool.counts_rain_and_tap(self, before: Pool, seconds: F64, weather: Weather) -> Bool {
  (now, then) = (@water.ledger, before.water.ledger)
  rain = weather.rain_mm_per_hour * F64(@design.basin.surface_m2) / 3600.0 * seconds
  tap = if @settings.tap_open { @design.tap_liters_per_minute / 60.0 * seconds } else { 0.0 }
  @rain_meter.accounts_for(before.rain_meter, now.rain - then.rain, rain)
    and @tap_meter.accounts_for(before.tap_meter, now.tap - then.tap, tap)
}
