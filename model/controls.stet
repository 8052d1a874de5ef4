// Which of the valves on the pump's suction side are open.
pub data Intakes { skimmer: Bool = false, wall: Bool = false, floor_drain: Bool = false }

pub type Outlet = pool | waste | nowhere

// The position of the multiport valve that follows the pump.
pub table FilterValve | outlet: Outlet {
  // Past the filter, and back to the pool.
  recirculate         | :pool
  // Past the filter, and to waste.
  waste               | :waste
  closed              | :nowhere
}

// The valve positions and the pump command.
pub data Controls {
  pump_on: Bool = false,
  intakes: Intakes = Intakes {},
  filter_valve: FilterValve = :closed,
  // The tap that refills the pool.
  tap_open: Bool = false,
}

pub fn Controls.pumps_to_waste(self) -> Bool { @pump_on and @filter_valve.outlet == :waste }
