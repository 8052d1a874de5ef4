// Keeps the account of the pool's water, in whole liters.

import ./input { OutOfRange }

// The basin has straight sides, so a millimeter of level is one liter for each square meter.
// Heights are measured from the floor.
pub data Basin {
  surface_m2: Int,
  // Water above this height overflows.
  rim_mm: Int,
  skimmer_mm: Int,
  // The intake in the wall, where a vacuum hose is plugged in.
  wall_intake_mm: Int,
  // Below this level, the owner is told to refill. It has to be above both of those intakes.
  refill_mm: Int,
}

const max_surface_m2 = 10_000
const max_depth_mm = 10_000

pub spec fn Basin.is_valid(self) -> Bool {
  1 <= @surface_m2 <= max_surface_m2
    and 0 <= @skimmer_mm < @refill_mm
    and 0 <= @wall_intake_mm < @refill_mm
    and @refill_mm <= @rim_mm <= max_depth_mm
}

fn Basin.check(self) fails OutOfRange {
  claim succeeds == @is_valid()

  input.check_whole(:surface_m2, @surface_m2, 1, max_surface_m2)
  input.check_whole(:rim_mm, @rim_mm, 1, max_depth_mm)
  input.check_whole(:skimmer_mm, @skimmer_mm, 0, @rim_mm - 1)
  input.check_whole(:wall_intake_mm, @wall_intake_mm, 0, @rim_mm - 1)
  input.check_whole(:refill_mm, @refill_mm, max(@skimmer_mm, @wall_intake_mm) + 1, @rim_mm)
}

// Where the water has come from and gone since the pool was made, in liters.
pub data Ledger {
  start: Size,
  rain: Size = 0,
  tap: Size = 0,
  evaporated: Size = 0,
  // What the pump sent to waste, by rinsing the filter or by draining the pool.
  waste: Size = 0,
  overflow: Size = 0,
}

pub spec fn Ledger.balance(self) -> Int { @start + @rain + @tap - @evaporated - @waste - @overflow }

pub type Water { pub readonly basin: Basin, pub readonly liters: Size, pub readonly ledger: Ledger }
  claim @basin.is_valid()
  // No liter appears or vanishes, and the pool never holds more than fits.
  claim @liters == @ledger.balance()
  claim @liters <= @basin.rim_mm * @basin.surface_m2

pub fn Water.new(basin: Basin, liters: Int) -> Water fails OutOfRange {
  claim succeeds == (basin.is_valid() and 0 <= liters <= basin.rim_mm * basin.surface_m2)
  claim if succeeds {
    result.basin == basin and result.ledger == Ledger { start: liters }
  }

  basin.check()
  input.check_whole(:start_liters, liters, 0, basin.rim_mm * basin.surface_m2)
  Water { basin, liters, ledger: Ledger { start: liters } }
}

// The level, rounded down.
pub fn Water.level_mm(self) -> Int { @liters / @basin.surface_m2 }

pub fn Water.needs_refill(self) -> Bool { @level_mm() < @basin.refill_mm }

// Adds rain and tap water. What doesn't fit goes over the rim, and is returned.
pub fn Water.pour(edit self, rain: Size, tap: Size) -> Size {
  claim @basin == old @basin
  claim @liters == min(old @liters + rain + tap, @basin.rim_mm * @basin.surface_m2)
  claim @ledger == Ledger {
    ..old @ledger,
    rain: old @ledger.rain + rain,
    tap: old @ledger.tap + tap,
    overflow: old @ledger.overflow + result,
  }

  room = @basin.rim_mm * @basin.surface_m2 - @liters
  spilled = max(rain + tap - room, 0)
  record(edit @ledger.rain, rain)
  record(edit @ledger.tap, tap)
  record(edit @ledger.overflow, spilled)
  @liters += rain + tap - spilled
  spilled
}

// Evaporates that many liters, or all that's left.
pub fn Water.evaporate(edit self, liters: Size) {
  claim @basin == old @basin
  claim @liters == max(old @liters - liters, 0)
  claim @ledger == Ledger { ..old @ledger, evaporated: @ledger.evaporated }

  gone = min(liters, @liters)
  record(edit @ledger.evaporated, gone)
  @liters -= gone
}

fn record(edit total: Size, liters: Size) {
  total = Size.of(total + liters) else panic("the largest flow takes a million years to fill this")
}
