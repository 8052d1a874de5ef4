import ./hydraulics { Speed, full_speed, min_speed }
import ./input { OutOfRange }

// Which of the valves on the pump's suction side are open.
pub data Intakes { skimmer: Bool = false, wall: Bool = false, floor_drain: Bool = false }

pub type Outlet = pool | waste | nowhere

// The position of the multiport valve that follows the pump.
pub table FilterValve | passes_sand: Bool | outlet: Outlet {
  // Through the filter, and back to the pool.
  filter              | true              | :pool
  // Backward through the filter, and to waste. Valves label this "backwash".
  rinse               | true              | :waste
  // Past the filter, and back to the pool.
  recirculate         | false             | :pool
  // Past the filter, and to waste.
  waste               | false             | :waste
  closed              | false             | :nowhere
}

// Returns the position that has this number, or refuses a number that none has. No C program has
// to call this. It's exported because pool.h only declares the types that an export uses, and would
// otherwise lose FilterValve's constants.
export fn FilterValve.at(position: Int) -> FilterValve fails OutOfRange {
  claim succeeds == (0 <= position <= 4)
  claim if succeeds { Int(result) == position }

  input.check_whole(:filter_valve, position, 0, FilterValve.all.size - 1)
  FilterValve.all[position]
}

// The valve positions and the pump command.
pub data Controls {
  pump_on: Bool = false,
  intakes: Intakes = Intakes {},
  // One of FilterValve's constants. It's a plain number so that any other can be refused, where a
  // bad FilterValve would abort the caller.
  filter_valve: Int = Int(FilterValve.filter),
  // Sends all the water that returns to the pool by way of the roof panels.
  roof_open: Bool = false,
  // The tap that refills the pool.
  tap_open: Bool = false,
  // The pump's speed, from 20 to 100. If it's left out, it's 0, which means 100.
  speed_percent: Int = 0,
}

pub spec fn Controls.is_valid(self) -> Bool {
  0 <= @filter_valve <= 4 and (@speed_percent == 0 or 20 <= @speed_percent <= 100)
}

// What valid controls count as.
pub spec fn Controls.as_counted(self) -> Controls {
  Controls { ..self, speed_percent: if @speed_percent == 0 { 100 } else { @speed_percent } }
}

// Controls that have been checked.
pub data Settings {
  pump_on: Bool = false,
  intakes: Intakes = Intakes {},
  filter_valve: FilterValve = :filter,
  roof_open: Bool = false,
  tap_open: Bool = false,
  speed: Speed = full_speed,
}

pub fn Controls.checked(self) -> Settings fails OutOfRange {
  claim succeeds == @is_valid()
  claim if succeeds { result.controls() == @as_counted() }

  filter_valve = FilterValve.at(@filter_valve)
  speed = if @speed_percent == 0 { full_speed } else { @speed_percent }
  input.check_whole(:speed_percent, speed, min_speed, full_speed)
  Settings {
    pump_on: @pump_on,
    intakes: @intakes,
    filter_valve,
    roof_open: @roof_open,
    tap_open: @tap_open,
    speed,
  }
}

// Returns the controls that ask for these settings.
pub fn Settings.controls(self) -> Controls {
  Controls {
    pump_on: @pump_on,
    intakes: @intakes,
    filter_valve: Int(@filter_valve),
    roof_open: @roof_open,
    tap_open: @tap_open,
    speed_percent: @speed,
  }
}

pub fn Settings.pumps_to_waste(self) -> Bool { @pump_on and @filter_valve.outlet == :waste }

// The roof comes after the filter valve, so water that goes to waste never gets there.
pub fn Settings.routes_over_roof(self) -> Bool { @roof_open and @filter_valve.outlet == :pool }
