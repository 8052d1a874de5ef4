// What the pump has to be doing, worked out from the design's own descriptions.

part of pool

spec fn Pool.is_right_duty(self, duty: Duty) -> Bool {
  pump = @slowed_curve()
  if not @settings.pump_on { return duty.state == :off and duty.watts == 0.0 }
  if not @water.basin.feeds(@settings.intakes, @water.liters) {
    return duty.state == :no_suction and identical(duty.watts, pump.shutoff_watts * 0.5)
  }

  spare_kpa = pump.shutoff_kpa - @route().lift_kpa
  if @settings.filter_valve == :closed or spare_kpa <= 0.0 { return is_blocked(pump, duty) }

  // The bound on rounding needs one on dust, and a pump that doesn't all but fail to reach the
  // roof. Beyond those, it's still somewhere on its curve.
  if not (spare_kpa >= 1e-6 and 0.0 <= @dust.in_filter_grams <= 1e11) {
    return is_blocked(pump, duty) or is_on_curve(pump, duty)
  }

  is_on_curve(pump, duty) and (duty.kpa - @route().kpa_at(duty.flow_m3h)).abs() <= 1e-6
}

// The data sheet at the speed that's set. It checks `at_speed`, so it mustn't call it.
spec fn Pool.slowed_curve(self) -> Pump {
  (sheet, fixed) = (@design.pump, @design.pump.fixed_watts)
  if @settings.speed == 100 { return sheet }

  s = F64(@settings.speed) / 100.0
  Pump {
    ..sheet,
    max_flow_m3h: sheet.max_flow_m3h * s,
    shutoff_kpa: sheet.shutoff_kpa * (s * s),
    shutoff_watts: fixed + (sheet.shutoff_watts - fixed) * (s * s * s),
    max_flow_watts: fixed + (sheet.max_flow_watts - fixed) * (s * s * s),
  }
}

spec fn is_blocked(pump: Pump, duty: Duty) -> Bool {
  duty.state == :blocked
    and identical(duty.kpa, pump.shutoff_kpa)
    and identical(duty.watts, pump.shutoff_watts)
}

spec fn is_on_curve(pump: Pump, duty: Duty) -> Bool {
  share = duty.flow_m3h / pump.max_flow_m3h
  extra_watts = (pump.max_flow_watts - pump.shutoff_watts) * duty.flow_m3h / pump.max_flow_m3h
  duty.state == :pumping
    and duty.flow_m3h > 0.0
    and identical(duty.kpa, pump.shutoff_kpa * (1.0 - share * share))
    and identical(duty.watts, pump.shutoff_watts + extra_watts)
}

// What the valves put in the water's way. It checks `circuit`, so it mustn't share its helpers.
spec fn Pool.route(self) -> Circuit {
  (filter, panels) = (@design.filter, @design.panels)
  passes_sand = @settings.filter_valve is :filter | :rinse
  passes_roof = @settings.roof_open and @settings.filter_valve is :filter | :recirculate
  clogging_kpa =
    (filter.full_kpa - filter.clean_kpa) * @dust.in_filter_grams / filter.capacity_grams
  Circuit {
    pipes_kpa: if passes_roof { @design.pipes_kpa + panels.pipes_kpa } else { @design.pipes_kpa },
    filter_kpa: if passes_sand { filter.clean_kpa + clogging_kpa } else { 0.0 },
    lift_kpa: if passes_roof { panels.height_m * 9.81 } else { 0.0 },
  }
}

// A call that leaves the speed out does just what one at full speed does.
pub fn no_speed_is_full_speed(
  pool: Pool,
  seconds: Int,
  weather: Weather,
  tariff: Tariff,
  controls: Controls,
) -> ProofOnly<Bool> {
  claim result

  real = pool.outcome(seconds, weather, tariff, Controls { ..controls, speed_percent: 0 })
  twin = pool.outcome(seconds, weather, tariff, Controls { ..controls, speed_percent: 100 })
  proof_only(identical(real, twin))
}
