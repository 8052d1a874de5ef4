// Which of the valves on the pump's suction side are open.
pub data Intakes { skimmer: Bool = false, wall: Bool = false, floor_drain: Bool = false }

pub type Outlet = pool | waste | nowhere

// The position of the multiport valve that follows the pump.
pub table FilterValve | passes_sand: Bool | outlet: Outlet {
  // Through the filter, and back to the pool.
  filter              | true              | :pool
  // Backward through the filter, and to waste. Valves label this "backwash".
  rinse               | true              | :waste
  // Past the filter, and back to the pool.
  recirculate         | false             | :pool
  // Past the filter, and to waste.
  waste               | false             | :waste
  closed              | false             | :nowhere
}

// The valve positions and the pump command.
pub data Controls {
  pump_on: Bool = false,
  intakes: Intakes = Intakes {},
  filter_valve: FilterValve = :filter,
  // Sends all the water that returns to the pool by way of the roof panels.
  roof_open: Bool = false,
  // The tap that refills the pool.
  tap_open: Bool = false,
}

pub fn Controls.pumps_to_waste(self) -> Bool { @pump_on and @filter_valve.outlet == :waste }

// The roof comes after the filter valve, so water that goes to waste never gets there.
pub fn Controls.routes_over_roof(self) -> Bool { @roof_open and @filter_valve.outlet == :pool }
