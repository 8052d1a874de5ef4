// Models a swimming pool for a C program that keeps the clock, the sensors and the relays.

part flow, no_flow, rules, sensors, steps

// A panic would abort that program.
must only panic explicitly

import ./model/bill { Bill, Cost, Tariff }
import ./model/controls { Controls, Intakes, Settings }
import ./model/dust { Clarity, Dust, Filter }
import ./model/heat { Body }
import ./model/hydraulics { Circuit, Duty, Pump, PumpState }
import ./model/input { OutOfRange }
import ./model/meter { Meter }
import ./model/roof { Panels }
import ./model/totals
import ./model/water { Basin, Ledger, Water }
import ./model/weather { Weather }

// The pool and its equipment.
pub data Design {
  basin: Basin,
  pump: Pump,
  // The pressure that's lost in the pipes and valves at 10 m³/h.
  pipes_kpa: F64,
  filter: Filter,
  panels: Panels,
  tap_liters_per_minute: F64,
  tap_celsius: F64,
}

spec fn Design.is_valid(self) -> Bool {
  @basin.is_valid()
    and @pump.is_valid()
    and 0.0 <= @pipes_kpa <= 1000.0
    and @filter.is_valid()
    and @panels.is_valid()
    and 0.0 <= @tap_liters_per_minute <= 10_000.0
    and 0.0 <= @tap_celsius <= 100.0
}

fn Design.check_equipment(self) fails OutOfRange {
  @pump.check()
  input.check(:pipes_kpa, @pipes_kpa, 0.0, hydraulics.max_kpa)
  @filter.check()
  @panels.check()
  input.check(:tap_liters_per_minute, @tap_liters_per_minute, 0.0, 10_000.0)
  input.check(:tap_celsius, @tap_celsius, heat.freezing, heat.boiling)
}

// The state that the pool is in when the model begins.
pub data Start { liters: Int, celsius: F64, dust: Dust }

spec fn Start.fits(self, basin: Basin) -> Bool {
  0 <= @liters <= basin.rim_mm * basin.surface_m2 and 0.0 <= @celsius <= 100.0 and @dust.is_valid()
}

pub data Warnings {
  // The filter holds its capacity of dust, or more.
  rinse_filter: Bool,
  // The level is below the basin's refill mark.
  refill: Bool,
}

// How long the pump has spent in each state but `off`.
pub data PumpTime {
  pumping_seconds: Size = 0,
  no_suction_seconds: Size = 0,
  blocked_seconds: Size = 0,
}

// The pool as it is now, and its totals since it was made.
pub data Report {
  clarity: Clarity,
  turbidity_ntu: F64,
  dust: Dust,
  celsius: F64,
  // The heat that the panels have brought, less what they've taken away.
  roof_heat_kwh: F64,
  liters: Int,
  level_mm: Int,
  ledger: Ledger,
  pump: Duty,
  pump_time: PumpTime,
  cost: Cost,
  warnings: Warnings,
}

// A pool owns no memory, so there's nothing to free.
pub type Pool {
  design: Design,
  water: Water,
  celsius: F64,
  dust: Dust,
  settings: Settings = Settings {},
  bill: Bill = Bill.new(),
  roof_joules: F64 = 0.0,
  pump_time: PumpTime = PumpTime {},
  electricity_meter: Meter = Meter.new(),
  waste_meter: Meter = Meter.new(),
  rain_meter: Meter = Meter.new(),
  evaporation_meter: Meter = Meter.new(),
  tap_meter: Meter = Meter.new(),
}

// Makes a pool whose pump is off.
export fn Pool.new(design: Design, start: Start) -> Pool fails OutOfRange {
  claim never panics
  claim succeeds == (design.is_valid() and start.fits(design.basin))
  claim if succeeds {
    identical(result.design, design)
      and result.water.basin == design.basin
      and result.water.ledger == Ledger { start: start.liters }
      and identical(result.celsius, start.celsius)
      and identical(result.dust, start.dust)
      and not result.settings.pump_on
      and result.pump_time.total() == 0
      and result.roof_joules == 0.0
      and result.bill.joules == 0
      and result.bill.priced_joules == 0
      and result.bill.priced_liters == 0
  }

  design.check_equipment()
  input.check(:start_celsius, start.celsius, heat.freezing, heat.boiling)
  start.dust.check()
  Pool {
    design,
    water: Water.new(design.basin, start.liters),
    celsius: start.celsius,
    dust: start.dust,
  }
}

// The longest time that one call can cover, which keeps a wild clock from tying up the caller.
export const max_seconds = 366 * 24 * 3600

// Runs the pool for `seconds`, during which the weather, the tariff and the controls stay the same.
// If a number is refused, nothing has changed.
export fn Pool.advance(
  edit self,
  seconds: Int,
  weather: Weather,
  tariff: Tariff,
  controls: Controls,
) -> Report fails OutOfRange {
  spec before = old self
  spec counted = weather.as_counted()

  // It comes back to the daemon, unless a step moves an absurd amount or a total overflows.
  claim terminates
  claim never allocates
  claim never panics except [meter.moved_too_much, totals.add]

  // A call is refused only for a number that's out of range, and then it changes nothing.
  claim succeeds
    == (0 <= seconds <= max_seconds
      and weather.is_valid()
      and tariff.is_valid()
      and controls.is_valid())
  claim if fails { identical(self, before) }
  claim if succeeds {
    @settings.controls() == controls.as_counted() and identical(result, @report())
  }

  claim if succeeds { @follows_rules_since(before, tariff) }

  // Each second that the pump is on is counted, as pumping, dry or blocked.
  claim if succeeds {
    @pump_time.total() - before.pump_time.total() == if controls.pump_on { seconds } else { 0 }
  }

  // A call takes its steps and does nothing else, so what's proved of a step holds all through it.
  claim if succeeds {
    identical(before.under(@settings).after(seconds, pace(@settings), counted, tariff), some(self))
  }

  input.check_whole(:seconds, seconds, 0, max_seconds)
  corrected = weather.checked()
  tariff.check()
  @settings = controls.checked()

  // A pump can empty a pool quickly, so the moment when it loses suction is found to the second.
  longest_step = if @settings.pumps_to_waste() { 1 } else { 60 }
  var left = seconds
  while left > 0 {
    // The rules hold for the steps so far, and the steps that are left will finish the call.
    invariant @settings.controls() == controls.as_counted() and @follows_rules_since(before, tariff)
    invariant @pump_time.total() - before.pump_time.total()
      == if controls.pump_on { seconds - left } else { 0 }
    invariant identical(
      @after(left, pace(@settings), counted, tariff),
      before.under(@settings).after(seconds, pace(@settings), counted, tariff),
    )

    step = min(left, longest_step)
    spec last = self
    @step(step, corrected, tariff)
    proof rules_carry_on(before, last, self, tariff)
    left -= step
  }

  @report()
}

// Reports on the pool, under the controls that it was last given.
export fn Pool.report(self) -> Report {
  claim never panics

  // No liter appears or vanishes.
  claim result.liters == result.ledger.balance()
  claim result.liters == @water.liters and result.ledger == @water.ledger
  claim 0 <= result.level_mm <= @water.basin.rim_mm
  claim result.level_mm == result.liters / @water.basin.surface_m2
  claim identical(result.cost, @bill.cost())
  claim identical(result.celsius, @celsius) and identical(result.dust, @dust)
  claim identical(result.pump, @duty()) and result.pump_time == @pump_time

  // A pump that's on runs dry exactly when no open intake is under water, and then nothing flows.
  claim (result.pump.state == :no_suction)
    == (@settings.pump_on and not @water.basin.feeds(@settings.intakes, result.liters))
  claim if result.pump.state != :pumping { result.pump.flow_m3h == 0.0 }

  // Otherwise it runs where its curve meets the resistance.
  claim if @design.is_valid() { @is_right_duty(result.pump) }

  // The owner has been told to refill by the time that any intake is dry.
  claim result.warnings.refill == (result.level_mm < @water.basin.refill_mm)
  claim every open: Intakes {
    if open != Intakes {} and not @water.basin.feeds(open, result.liters) { result.warnings.refill }
  }

  claim result.warnings.rinse_filter
    == (result.dust.in_filter_grams >= @design.filter.capacity_grams)

  Report {
    clarity: @dust.clarity(@water.liters),
    turbidity_ntu: @dust.turbidity_ntu(@water.liters),
    dust: @dust,
    celsius: @celsius,
    roof_heat_kwh: @roof_joules / F64(bill.joules_per_kwh),
    liters: @water.liters,
    level_mm: @water.level_mm(),
    ledger: @water.ledger,
    pump: @duty(),
    pump_time: @pump_time,
    cost: @bill.cost(),
    warnings: Warnings {
      rinse_filter: @design.filter.is_full(@dust),
      refill: @water.needs_refill(),
    },
  }
}

fn Pool.duty(self) -> Duty {
  claim if @design.is_valid() { @is_right_duty(result) }

  if not @settings.pump_on { return Duty { state: :off } }
  pump = @design.pump.at_speed(@settings.speed)
  if not @water.has_suction(@settings.intakes) { return pump.running_dry() }
  if @settings.filter_valve.outlet == :nowhere { return pump.running_at(0.0) }
  pump.running_at(pump.flow_through(@circuit()))
}

fn Pool.circuit(self) -> Circuit {
  var circuit = Circuit { pipes_kpa: @design.pipes_kpa }
  if @settings.filter_valve.passes_sand {
    circuit.filter_kpa = @design.filter.resistance_kpa(@dust)
  }

  if @settings.routes_over_roof() {
    circuit.pipes_kpa += @design.panels.pipes_kpa
    circuit.lift_kpa = @design.panels.lift_kpa()
  }

  circuit
}

// A step is short enough that its rates can be taken as constant.
type StepSeconds = Int where 1 <= it <= 60

fn Pool.step(edit self, seconds: StepSeconds, weather: Weather, tariff: Tariff) {
  proved require tariff.is_valid()
  claim @settings == old @settings and @follows_rules_since(old self, tariff)

  // Without suction, nothing goes to waste or through the filter.
  claim if not @water.basin.feeds(@settings.intakes, old @water.liters) {
    @water.ledger.waste == old @water.ledger.waste
      and identical(@dust.in_filter_grams, old @dust.in_filter_grams)
  }

  // The step's time goes to the state that a report would have shown at its start.
  spec shown = (old self).duty()
  claim @pump_time.pumping_seconds - old @pump_time.pumping_seconds
    == if shown.flow_m3h > 0.0 { seconds } else { 0 }
  claim @pump_time.no_suction_seconds - old @pump_time.no_suction_seconds
    == if shown.state == :no_suction { seconds } else { 0 }
  claim @pump_time.total() - (old @pump_time).total() == if @settings.pump_on { seconds } else { 0 }

  // It moves what that report's power and flow, the rain and the tap come to in this time.
  claim @counts_electricity(old self, shown.watts * F64(seconds))
  claim @counts_waste(old self, shown.flow_m3h * 1000.0 * F64(seconds) / 3600.0)
  claim @counts_rain_and_tap(old self, F64(seconds), weather)

  duty = @duty()
  @pump_time.add(duty.state, seconds)
  @bill.charge_electricity(@electricity_meter.count(duty.watts * F64(seconds)), tariff)
  if duty.state == :pumping { @move_water(F64(seconds), duty.flow_m3h) }
  if duty.state == :pumping and @settings.routes_over_roof() {
    @trade_heat_on_roof(F64(seconds), duty.flow_m3h, weather)
  }

  @trade_heat_at_surface(F64(seconds), weather)
  @catch_dust(F64(seconds), weather)
  @take_in_water(F64(seconds), weather, tariff)
}

fn PumpTime.add(edit self, state: PumpState, seconds: StepSeconds) {
  match state {
    :off => {}
    :pumping => totals.add(edit @pumping_seconds, seconds)
    :no_suction => totals.add(edit @no_suction_seconds, seconds)
    :blocked => totals.add(edit @blocked_seconds, seconds)
  }
}

fn Pool.move_water(edit self, seconds: F64, flow_m3h: F64) {
  liters = flow_m3h * 1000.0 * seconds / 3600.0
  match @settings.filter_valve {
    :filter => @dust.trap(@design.filter, liters, @water.liters)
    :rinse => {
      gone = @send_to_waste(liters)
      @dust.rinse(@design.filter, gone, flow_m3h)
    }
    :waste => _ = @send_to_waste(liters)
    :recirculate | :closed => {}
  }
}

// Returns the whole liters that went.
fn Pool.send_to_waste(edit self, liters: F64) -> Size {
  claim @counts_waste(old self, liters)

  gone = @water.pump_to_waste(@waste_meter.count(liters), @settings.intakes)
  @dust.carry_off(gone, @water.liters)
  gone
}

fn Pool.body(self) -> Body {
  Body { celsius: @celsius, liters: @water.liters, surface_m2: F64(@design.basin.surface_m2) }
}

fn Pool.trade_heat_on_roof(edit self, seconds: F64, flow_m3h: F64, weather: Weather) {
  proved require flow_m3h > 0.0

  body = @body()
  @celsius = body.celsius_after(@design.panels.gain(flow_m3h, @celsius, weather), seconds)
  @roof_joules += (@celsius - body.celsius) * body.joules_per_kelvin()
}

fn Pool.trade_heat_at_surface(edit self, seconds: F64, weather: Weather) {
  body = @body()
  @celsius = body.celsius_after(body.surface_gain(weather), seconds)
  @water.evaporate(@evaporation_meter.count(body.evaporating_liters_per_second(weather) * seconds))
}

fn Pool.catch_dust(edit self, seconds: F64, weather: Weather) {
  grams_per_hour = weather.dust_mg_per_m2_hour * F64(@design.basin.surface_m2) / 1000.0
  @dust.in_water_grams += grams_per_hour * seconds / 3600.0
}

fn Pool.take_in_water(edit self, seconds: F64, weather: Weather, tariff: Tariff) {
  proved require tariff.is_valid()
  claim @counts_rain_and_tap(old self, seconds, weather)

  rain_per_second = weather.rain_mm_per_hour * F64(@design.basin.surface_m2) / 3600.0
  tap_per_second = @design.tap_liters_per_minute / 60.0
  rain = @rain_meter.count(rain_per_second * seconds)
  tap = if @settings.tap_open { @tap_meter.count(tap_per_second * seconds) } else { 0 }
  @celsius = @body().celsius_with(rain, max(weather.air_celsius, heat.freezing))
  @celsius = @body().celsius_with(tap, @design.tap_celsius)
  spilled = @water.pour(rain, tap)
  @dust.carry_off(spilled, @water.liters)
  @bill.charge_water(tap, tariff)
}
