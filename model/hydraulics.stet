// Finds the flow at which the pump's pressure meets the resistance of what it pumps through.

import ./input { OutOfRange }

// The two ends of the curve on the pump's data sheet, where a meter of head is 9.81 kPa. Between
// them, the pressure falls with the square of the flow, and the power changes in a straight line.
pub data Pump {
  // The pressure and the power against a closed valve.
  shutoff_kpa: F64,
  shutoff_watts: F64,
  // The flow and the power with nothing in the way.
  max_flow_m3h: F64,
  max_flow_watts: F64,
}

pub const max_kpa = 1000.0

pub spec fn Pump.is_valid(self) -> Bool {
  1.0 <= @shutoff_kpa <= 1000.0
    and 1.0 <= @shutoff_watts <= 100_000.0
    and 0.1 <= @max_flow_m3h <= 1000.0
    and 1.0 <= @max_flow_watts <= 100_000.0
}

pub fn Pump.check(self) fails OutOfRange {
  input.check(:shutoff_kpa, @shutoff_kpa, 1.0, max_kpa)
  input.check(:shutoff_watts, @shutoff_watts, 1.0, 100_000.0)
  input.check(:max_flow_m3h, @max_flow_m3h, 0.1, 1000.0)
  input.check(:max_flow_watts, @max_flow_watts, 1.0, 100_000.0)
}

fn Pump.kpa_at(self, flow_m3h: F64) -> F64 {
  share = flow_m3h / @max_flow_m3h
  @shutoff_kpa * (1.0 - share * share)
}

fn Pump.watts_at(self, flow_m3h: F64) -> F64 {
  @shutoff_watts + (@max_flow_watts - @shutoff_watts) * flow_m3h / @max_flow_m3h
}

pub type PumpState =
  | off
  | pumping
  // No open intake is under water, so the pump is running dry.
  | no_suction
  // The pump has water, but nowhere that it can push it.
  | blocked

// What the pump is doing.
pub data Duty { state: PumpState, flow_m3h: F64 = 0.0, kpa: F64 = 0.0, watts: F64 = 0.0 }

// An impeller that's spinning in air has little to push against.
const dry_share_of_power = 0.5

pub fn Pump.running_dry(self) -> Duty {
  Duty { state: :no_suction, watts: @shutoff_watts * dry_share_of_power }
}

pub fn Pump.running_at(self, flow_m3h: F64) -> Duty {
  if not flow_m3h > 0.0 {
    return Duty { state: :blocked, kpa: @shutoff_kpa, watts: @shutoff_watts }
  }

  Duty { state: :pumping, flow_m3h, kpa: @kpa_at(flow_m3h), watts: @watts_at(flow_m3h) }
}

// Each resistance is given as the pressure that it costs at this flow.
const rated_flow_m3h = 10.0

// What the water is pushed through.
pub data Circuit {
  // The water in a pipe is turbulent, so this grows with the square of the flow.
  pipes_kpa: F64,
  // It seeps through sand, so this grows in proportion to the flow.
  filter_kpa: F64 = 0.0,
  // This is the same at any flow.
  lift_kpa: F64 = 0.0,
}

// Returns 0 if the pump can't lift the water as high as the circuit goes.
pub fn Pump.flow_through(self, circuit: Circuit) -> F64 {
  spare_kpa = @shutoff_kpa - circuit.lift_kpa
  if spare_kpa <= 0.0 { return 0.0 }

  pump_droop = @shutoff_kpa / (@max_flow_m3h * @max_flow_m3h)
  friction = circuit.pipes_kpa / (rated_flow_m3h * rated_flow_m3h)
  positive_root(pump_droop + friction, circuit.filter_kpa / rated_flow_m3h, spare_kpa)
}

// Solves a x² + b x = c. The usual formula would lose its digits when a clogged filter makes b
// large.
fn positive_root(a: F64, b: F64, c: F64) -> F64 { 2.0 * c / (b + (b * b + 4.0 * a * c).sqrt()) }
