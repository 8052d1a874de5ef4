// Finds the flow at which the pump's pressure meets the resistance of what it pumps through.

import ./input { OutOfRange }

// The two ends of the curve on the pump's data sheet, where a meter of head is 9.81 kPa. Between
// them, the pressure falls with the square of the flow, and the power changes in a straight line.
pub data Pump {
  // The pressure and the power against a closed valve.
  shutoff_kpa: F64,
  shutoff_watts: F64,
  // The flow and the power with nothing in the way.
  max_flow_m3h: F64,
  max_flow_watts: F64,
  // The part of both powers that doesn't fall with speed. It's 0 if it's left out.
  fixed_watts: F64 = 0.0,
}

pub const max_kpa = 1000.0

pub spec fn Pump.is_valid(self) -> Bool {
  1.0 <= @shutoff_kpa <= 1000.0
    and 1.0 <= @shutoff_watts <= 100_000.0
    and 0.1 <= @max_flow_m3h <= 1000.0
    and 1.0 <= @max_flow_watts <= 100_000.0
    and 0.0 <= @fixed_watts <= @shutoff_watts
    and @fixed_watts <= @max_flow_watts
}

pub fn Pump.check(self) fails OutOfRange {
  input.check(:shutoff_kpa, @shutoff_kpa, 1.0, max_kpa)
  input.check(:shutoff_watts, @shutoff_watts, 1.0, 100_000.0)
  input.check(:max_flow_m3h, @max_flow_m3h, 0.1, 1000.0)
  input.check(:max_flow_watts, @max_flow_watts, 1.0, 100_000.0)
  input.check(:fixed_watts, @fixed_watts, 0.0, min(@shutoff_watts, @max_flow_watts))
}

pub const min_speed = 20
pub const full_speed = 100

// A percentage of the speed that the data sheet is for.
pub type Speed = Int where min_speed <= it <= full_speed

// Returns the pump's curve at that speed, by the affinity laws.
pub fn Pump.at_speed(self, speed: Speed) -> Pump {
  claim if @is_valid() { result.is_bounded() }

  // Slowing the pump never saves any of its fixed power, and never costs more, beyond rounding.
  claim if @is_valid() {
    @fixed_watts <= result.shutoff_watts <= @shutoff_watts + 1e-9
      and @fixed_watts <= result.max_flow_watts <= @max_flow_watts + 1e-9
  }

  // Taking the fixed power out and adding it back could round the data sheet's own figures.
  if speed == full_speed { return self }

  share = F64(speed) / F64(full_speed)
  cubed = share * share * share
  Pump {
    shutoff_kpa: @shutoff_kpa * (share * share),
    shutoff_watts: @fixed_watts + (@shutoff_watts - @fixed_watts) * cubed,
    max_flow_m3h: @max_flow_m3h * share,
    max_flow_watts: @fixed_watts + (@max_flow_watts - @fixed_watts) * cubed,
    fixed_watts: @fixed_watts,
  }
}

fn Pump.kpa_at(self, flow_m3h: F64) -> F64 {
  share = flow_m3h / @max_flow_m3h
  @shutoff_kpa * (1.0 - share * share)
}

fn Pump.watts_at(self, flow_m3h: F64) -> F64 {
  @shutoff_watts + (@max_flow_watts - @shutoff_watts) * flow_m3h / @max_flow_m3h
}

pub type PumpState =
  | off
  | pumping
  // No open intake is under water, so the pump is running dry.
  | no_suction
  // The pump has water, but nowhere that it can push it.
  | blocked

// What the pump is doing.
pub data Duty { state: PumpState, flow_m3h: F64 = 0.0, kpa: F64 = 0.0, watts: F64 = 0.0 }

// An impeller that's spinning in air has little to push against.
const dry_share_of_power = 0.5

pub fn Pump.running_dry(self) -> Duty {
  Duty { state: :no_suction, watts: @shutoff_watts * dry_share_of_power }
}

pub fn Pump.running_at(self, flow_m3h: F64) -> Duty {
  if not flow_m3h > 0.0 {
    return Duty { state: :blocked, kpa: @shutoff_kpa, watts: @shutoff_watts }
  }

  Duty { state: :pumping, flow_m3h, kpa: @kpa_at(flow_m3h), watts: @watts_at(flow_m3h) }
}

// Each resistance is given as the pressure that it costs at this flow.
const rated_flow_m3h = 10.0

// What the water is pushed through.
pub data Circuit {
  // The water in a pipe is turbulent, so this grows with the square of the flow.
  pipes_kpa: F64,
  // It seeps through sand, so this grows in proportion to the flow.
  filter_kpa: F64 = 0.0,
  // This is the same at any flow.
  lift_kpa: F64 = 0.0,
}

// The pressure that it takes to push this flow through.
pub spec fn Circuit.kpa_at(self, flow_m3h: F64) -> F64 {
  share = flow_m3h / 10.0
  @pipes_kpa * share * share + @filter_kpa * share + @lift_kpa
}

// The ranges in which the flow's rounding is proved to be small.
spec fn Circuit.is_bounded(self) -> Bool {
  0.0 <= @pipes_kpa <= 2001.0 and 0.0 <= @filter_kpa <= 1e15 and 0.0 <= @lift_kpa <= 1000.0
}

// These take in any valid pump at any speed.
spec fn Pump.is_bounded(self) -> Bool {
  0.03 <= @shutoff_kpa <= 1000.0 and 0.01 <= @max_flow_m3h <= 1000.0
}

// A thousandth of a pascal.
const negligible_kpa = 1e-6

// Returns 0 if the pump can't lift the water as high as the circuit goes.
pub fn Pump.flow_through(self, circuit: Circuit) -> F64 {
  spec can_lift =
    @is_bounded() and circuit.is_bounded() and @shutoff_kpa - circuit.lift_kpa >= negligible_kpa
  claim if can_lift {
    result > 0.0 and (@kpa_at(result) - circuit.kpa_at(result)).abs() <= negligible_kpa
  } by {
    root_balances_pressures(self, circuit, result)
  }

  spare_kpa = @shutoff_kpa - circuit.lift_kpa
  if spare_kpa <= 0.0 { return 0.0 }

  pump_droop = @shutoff_kpa / (@max_flow_m3h * @max_flow_m3h)
  friction = circuit.pipes_kpa / (rated_flow_m3h * rated_flow_m3h)
  positive_root(pump_droop + friction, circuit.filter_kpa / rated_flow_m3h, spare_kpa)
}

// Solves a x² + b x = c. The usual formula would lose its digits when a clogged filter makes b
// large.
fn positive_root(a: F64, b: F64, c: F64) -> F64 {
  claim if 1e-8 <= a <= 1e8 and 0.0 <= b <= 1e15 and 1e-6 <= c <= 1001.0 {
    0.0 < result <= 1e6 and (a * result * result + b * result - c).abs() <= 1e-9
  }

  2.0 * c / (b + (b * b + 4.0 * a * c).sqrt())
}

proof fn root_balances_pressures(pump: Pump, circuit: Circuit, flow: F64) {
  spec droop = pump.shutoff_kpa / (pump.max_flow_m3h * pump.max_flow_m3h)
  spec friction = circuit.pipes_kpa / (10.0 * 10.0)
  spec squared = (droop + friction) * flow * flow
  spec linear = circuit.filter_kpa / 10.0 * flow

  require pump.is_bounded(), circuit.is_bounded(), 0.0 < flow <= 1e6
  require (squared + linear - (pump.shutoff_kpa - circuit.lift_kpa)).abs() <= 1e-9

  claim (pump.kpa_at(flow) - circuit.kpa_at(flow)).abs() <= negligible_kpa

  // No term can be more than the pump's pressure, so each loses little when it's regrouped.
  prove 0.0 <= squared <= 1001.0 and 0.0 <= linear <= 1001.0
  share = flow / 10.0
  prove (circuit.filter_kpa * share - linear).abs() <= 1e-9
  prove (droop * flow * flow + friction * flow * flow - squared).abs() <= 1e-9
  prove 0.0 <= droop * flow * flow <= 1002.0 and 0.0 <= friction * flow * flow <= 1002.0
  prove (circuit.pipes_kpa * share * share - friction * flow * flow).abs() <= 1e-9
  prove (pump.kpa_at(flow) - (pump.shutoff_kpa - droop * flow * flow)).abs() <= 1e-9
}
