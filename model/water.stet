// Keeps the account of the pool's water, in whole liters.

import ./controls { Intakes }
import ./input { OutOfRange }
import ./meter { Count }
import ./totals

// The basin has straight sides, so a millimeter of level is one liter for each square meter.
// Heights are measured from the floor.
pub data Basin {
  surface_m2: Int,
  // Water above this height overflows.
  rim_mm: Int,
  skimmer_mm: Int,
  // The intake in the wall, where a vacuum hose is plugged in.
  wall_intake_mm: Int,
  // Below this level, the owner is told to refill. It has to be above both of those intakes.
  refill_mm: Int,
}

const max_surface_m2 = 10_000
const max_depth_mm = 10_000

pub spec fn Basin.is_valid(self) -> Bool {
  1 <= @surface_m2 <= max_surface_m2
    and 0 <= @skimmer_mm < @refill_mm
    and 0 <= @wall_intake_mm < @refill_mm
    and @refill_mm <= @rim_mm <= max_depth_mm
}

fn Basin.check(self) fails OutOfRange {
  claim succeeds == @is_valid()

  input.check_whole(:surface_m2, @surface_m2, 1, max_surface_m2)
  input.check_whole(:rim_mm, @rim_mm, 1, max_depth_mm)
  input.check_whole(:skimmer_mm, @skimmer_mm, 0, @rim_mm - 1)
  input.check_whole(:wall_intake_mm, @wall_intake_mm, 0, @rim_mm - 1)
  input.check_whole(:refill_mm, @refill_mm, max(@skimmer_mm, @wall_intake_mm) + 1, @rim_mm)
}

// Where the water has come from and gone since the pool was made, in liters.
pub data Ledger {
  start: Size,
  rain: Size = 0,
  tap: Size = 0,
  evaporated: Size = 0,
  // What the pump sent to waste, by rinsing the filter or by draining the pool.
  waste: Size = 0,
  overflow: Size = 0,
}

pub spec fn Ledger.balance(self) -> Int { @start + @rain + @tap - @evaporated - @waste - @overflow }

pub type Water { pub readonly basin: Basin, pub readonly liters: Size, pub readonly ledger: Ledger }
  claim @basin.is_valid()
  // No liter appears or vanishes, and the pool never holds more than fits.
  claim @liters == @ledger.balance()
  claim @liters <= @basin.rim_mm * @basin.surface_m2

pub fn Water.new(basin: Basin, liters: Int) -> Water fails OutOfRange {
  claim succeeds == (basin.is_valid() and 0 <= liters <= basin.rim_mm * basin.surface_m2)
  claim if succeeds {
    result.basin == basin and result.ledger == Ledger { start: liters }
  }

  basin.check()
  input.check_whole(:start_liters, liters, 0, basin.rim_mm * basin.surface_m2)
  Water { basin, liters, ledger: Ledger { start: liters } }
}

// The level, rounded down.
pub fn Water.level_mm(self) -> Int { @liters / @basin.surface_m2 }

pub fn Water.needs_refill(self) -> Bool { @level_mm() < @basin.refill_mm }

// Whether an open intake is under water, when the pool holds that much.
pub spec fn Basin.feeds(self, open: Intakes, liters: Int) -> Bool {
  level_mm = liters / @surface_m2
  liters > 0
    and (open.floor_drain
      or (open.wall and level_mm >= @wall_intake_mm)
      or (open.skimmer and level_mm >= @skimmer_mm))
}

// Returns the height of the lowest open intake, or none if they're all closed.
fn Basin.lowest_mm(self, open: Intakes) -> Int? {
  if open.floor_drain { return 0 }
  if open.wall and open.skimmer { return min(@wall_intake_mm, @skimmer_mm) }
  if open.wall { @wall_intake_mm } else if open.skimmer { @skimmer_mm } else { none }
}

// How much the pump can take. The last of those liters leaves the level below every open intake.
fn Water.within_reach(self, open: Intakes) -> Size {
  lowest_mm = @basin.lowest_mm(open) else return 0
  out_of_reach = max(lowest_mm * @basin.surface_m2 - 1, 0)
  max(@liters - out_of_reach, 0)
}

pub fn Water.has_suction(self, open: Intakes) -> Bool {
  claim result == @basin.feeds(open, @liters)

  @within_reach(open) > 0
}

// Pumps that many liters to waste, or fewer if suction is lost first, and returns how many.
pub fn Water.pump_to_waste(edit self, liters: Count, open: Intakes) -> Size {
  claim @basin == old @basin
  claim @ledger == Ledger { ..old @ledger, waste: old @ledger.waste + result }

  // Even the last liter came through an intake that was under water.
  claim if result > 0 { @basin.feeds(open, @liters + 1) }
  claim result == liters or (result < liters and not @basin.feeds(open, @liters))

  gone = min(liters, @within_reach(open))
  totals.add(edit @ledger.waste, gone)
  @liters -= gone
  gone
}

// Adds rain and tap water. What doesn't fit goes over the rim, and is returned.
pub fn Water.pour(edit self, rain: Count, tap: Count) -> Size {
  claim @basin == old @basin
  claim @liters == min(old @liters + rain + tap, @basin.rim_mm * @basin.surface_m2)
  claim @ledger == Ledger {
    ..old @ledger,
    rain: old @ledger.rain + rain,
    tap: old @ledger.tap + tap,
    overflow: old @ledger.overflow + result,
  }

  room = @basin.rim_mm * @basin.surface_m2 - @liters
  spilled = max(rain + tap - room, 0)
  totals.add(edit @ledger.rain, rain)
  totals.add(edit @ledger.tap, tap)
  totals.add(edit @ledger.overflow, spilled)
  @liters += rain + tap - spilled
  spilled
}

// Evaporates that many liters, or all that's left.
pub fn Water.evaporate(edit self, liters: Count) {
  claim @basin == old @basin
  claim @liters == max(old @liters - liters, 0)
  claim @ledger == Ledger { ..old @ledger, evaporated: @ledger.evaporated }

  gone = min(liters, @liters)
  totals.add(edit @ledger.evaporated, gone)
  @liters -= gone
}
