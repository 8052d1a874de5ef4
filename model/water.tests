const basin = Basin {
  surface_m2: 10,
  rim_mm: 1000,
  skimmer_mm: 800,
  wall_intake_mm: 500,
  refill_mm: 850,
}

test "what doesn't fit goes over the rim" {
  var water = Water.new(basin, 9990)
  expect water.pour(4, 6) == 0
  expect water.pour(5, 2) == 7
  expect water.liters == 10_000
  expect water.ledger == Ledger { start: 9990, rain: 9, tap: 8, overflow: 7 }
}

test "only water that's there can evaporate" {
  var water = Water.new(basin, 5)
  water.evaporate(3)
  water.evaporate(3)
  expect water.liters == 0 and water.ledger == Ledger { start: 5, evaporated: 5 }
}

test "the refill warning begins one liter below the mark" {
  expect not Water.new(basin, 8500).needs_refill()
  expect Water.new(basin, 8499).needs_refill()
}

test "a basin that makes no sense is refused" {
  expect Water.new(Basin { ..basin, surface_m2: 0 }, 0) fails OutOfRange { field: :surface_m2, .. }
  expect Water.new(Basin { ..basin, skimmer_mm: 1000 }, 0) fails OutOfRange {
    field: :skimmer_mm,
    ..,
  }

  expect Water.new(Basin { ..basin, wall_intake_mm: 1000 }, 0) fails OutOfRange {
    field: :wall_intake_mm,
    ..,
  }

  expect Water.new(Basin { ..basin, rim_mm: 0 }, 0) fails OutOfRange { field: :rim_mm, .. }
  expect Water.new(Basin { ..basin, refill_mm: 800 }, 0) fails OutOfRange { field: :refill_mm, .. }
  expect Water.new(basin, each(-1, 10_001)) fails OutOfRange { field: :start_liters, .. }
}
