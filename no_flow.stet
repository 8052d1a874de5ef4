// Shows that equipment does nothing unless water flows through it. Each law runs the real code on a
// pool and on a twin that does without, and claims that their water ends up the same.

part of pool

// While the valves send no water to the roof, a call leaves the pool as it would with the roof
// valve shut and any other panels.
pub fn bypassed_panels_do_nothing(
  pool: Pool,
  other_panels: Panels,
  seconds: Int,
  weather: Weather,
  tariff: Tariff,
  settings: Settings,
) -> ProofOnly<Bool> {
  proved require bypasses_roof(settings)
  claim if succeeds { result }

  var real = copy pool, twin = pool.with_panels(other_panels)
  shut = Settings { ..settings, roof_open: false }
  proof bypassed_steps(
    real.under(settings),
    twin.under(shut),
    seconds,
    pace(settings),
    weather.as_counted(),
    tariff,
  )

  report = real.advance(seconds, weather, tariff, settings.controls())
  twin_report = twin.advance(seconds, weather, tariff, shut.controls())
  proof_only(identical(report, twin_report))
}

// If the pump is off, dry or blocked for all of a call, the water ends up as it would with the pump
// off, the roof valve shut and any other panels. A pump that's set to waste takes shorter steps
// than its twin, so this compares it a second at a time, and `idle_steps` does for any length.
pub fn an_idle_pump_and_its_panels_do_nothing(
  pool: Pool,
  other_panels: Panels,
  seconds: Int,
  weather: Weather,
  tariff: Tariff,
  settings: Settings,
) -> ProofOnly<Bool> {
  claim if succeeds and (pace(settings) == 60 or seconds <= 1) { result }

  var real = copy pool, twin = pool.with_panels(other_panels)
  off = Settings { tap_open: settings.tap_open }
  proof idle_steps(real.under(settings), twin.under(off), seconds, 60, weather.as_counted(), tariff)

  report = real.advance(seconds, weather, tariff, settings.controls())
  _ = twin.advance(seconds, weather, tariff, off.controls())
  has_pumped = report.pump_time.pumping_seconds > pool.pump_time.pumping_seconds
  proof_only(has_pumped or real.has_same_water_as(twin))
}

spec fn bypasses_roof(settings: Settings) -> Bool {
  not settings.roof_open or settings.filter_valve is :rinse | :waste | :closed
}

fn Pool.with_panels(self, panels: Panels) -> Pool {
  Pool { ..self, design: Design { ..@design, panels } }
}

// The two differ at most in their panels, their settings, and their pump's time and electricity. So
// they have the same liters, temperature, dust and heat from the roof.
spec fn Pool.has_same_water_as(self, twin: Pool) -> Bool {
  identical(twin, Pool {
    ..self,
    design: Design { ..@design, panels: twin.design.panels },
    settings: twin.settings,
    pump_time: twin.pump_time,
    electricity_meter: twin.electricity_meter,
    bill: twin.bill,
  })
}

spec fn Pool.has_twin_with_roof_shut(self, twin: Pool) -> Bool {
  identical(twin, Pool {
    ..self,
    design: Design { ..@design, panels: twin.design.panels },
    settings: Settings { ..@settings, roof_open: false },
  })
}

spec fn Pool.has_twin_with_pump_off(self, twin: Pool) -> Bool {
  @has_same_water_as(twin) and twin.settings == Settings { tap_open: @settings.tap_open }
}

proof fn bypassed_step(
  pool: Pool,
  twin: Pool,
  seconds: StepSeconds,
  weather: Weather,
  tariff: Tariff,
) {
  require bypasses_roof(pool.settings), pool.has_twin_with_roof_shut(twin)
  claim if pool.stepped(seconds, weather, tariff) is some(next)
      and twin.stepped(seconds, weather, tariff) is some(next_twin) {
    bypasses_roof(next.settings) and next.has_twin_with_roof_shut(next_twin)
  }
}

proof fn bypassed_steps(
  pool: Pool,
  twin: Pool,
  seconds: Int,
  longest: StepSeconds,
  weather: Weather,
  tariff: Tariff,
) {
  require bypasses_roof(pool.settings), pool.has_twin_with_roof_shut(twin)
  decreases max(seconds, 0)
  claim if pool.after(seconds, longest, weather, tariff) is some(last)
      and twin.after(seconds, longest, weather, tariff) is some(last_twin) {
    last.has_twin_with_roof_shut(last_twin)
  }

  if seconds <= 0 { return }
  length = min(seconds, longest)
  bypassed_step(pool, twin, length, weather, tariff)
  next = pool.stepped(length, weather, tariff) else return
  next_twin = twin.stepped(length, weather, tariff) else return
  bypassed_steps(next, next_twin, seconds - length, longest, weather, tariff)
}

proof fn idle_step(pool: Pool, twin: Pool, seconds: StepSeconds, weather: Weather, tariff: Tariff) {
  require pool.has_twin_with_pump_off(twin)
  claim if pool.stepped(seconds, weather, tariff) is some(next)
      and twin.stepped(seconds, weather, tariff) is some(next_twin) {
    next.pump_time.pumping_seconds > pool.pump_time.pumping_seconds
      or next.has_twin_with_pump_off(next_twin)
  }
}

pub proof fn idle_steps(
  pool: Pool,
  twin: Pool,
  seconds: Int,
  longest: StepSeconds,
  weather: Weather,
  tariff: Tariff,
) {
  require pool.has_twin_with_pump_off(twin)
  decreases max(seconds, 0)
  claim if pool.after(seconds, longest, weather, tariff) is some(last)
      and twin.after(seconds, longest, weather, tariff) is some(last_twin) {
    last.pump_time.pumping_seconds > pool.pump_time.pumping_seconds
      or last.has_same_water_as(last_twin)
  }

  if seconds <= 0 { return }
  length = min(seconds, longest)
  idle_step(pool, twin, length, weather, tariff)
  next = pool.stepped(length, weather, tariff) else return
  next_twin = twin.stepped(length, weather, tariff) else return
  if next.has_twin_with_pump_off(next_twin) {
    idle_steps(next, next_twin, seconds - length, longest, weather, tariff)
  }
}
