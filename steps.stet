// What a call of `advance` is made of.

part of pool

spec fn Pool.under(self, settings: Settings) -> Pool { Pool { ..self, settings } }

// Time runs in steps of a minute, or of a second while the pump is set to send water to waste.
spec fn pace(settings: Settings) -> StepSeconds {
  if settings.pump_on and settings.filter_valve is :rinse | :waste { 1 } else { 60 }
}

// The pool after that long in steps of `longest`, or none if one of them panics.
spec fn Pool.after(
  self,
  seconds: Int,
  longest: StepSeconds,
  weather: Weather,
  tariff: Tariff,
) -> Pool? {
  decreases max(seconds, 0)
  claim if result is some(last) { last.pump_time.pumping_seconds >= @pump_time.pumping_seconds }

  if seconds <= 0 { return self }
  length = min(seconds, longest)
  (try @stepped(length, weather, tariff)).after(seconds - length, longest, weather, tariff)
}

// Lets a claim speak of `step`, which edits its pool.
fn Pool.stepped(self, seconds: StepSeconds, weather: Weather, tariff: Tariff) -> Pool? {
  tariff.check() catch _ { return none }
  var pool = copy self
  pool.step(seconds, weather, tariff)
  pool
}
