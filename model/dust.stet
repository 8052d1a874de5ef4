// Follows dust from the air into the water, then into the filter, and out to waste. The water is
// taken to be well mixed, and nothing settles.

import ./hydraulics
import ./input { OutOfRange }

// A sand filter.
pub data Filter {
  // The pressure that it costs at 10 m³/h when it's clean, and when it holds `capacity_grams`. That
  // rises in a straight line, and goes on rising if the filter isn't rinsed.
  clean_kpa: F64,
  full_kpa: F64,
  // The dust that it holds when it's due for a rinse.
  capacity_grams: F64,
  // The share of the dust in the water that one pass traps, from 0 to 1.
  trapped_share: F64,
  // The water that it takes to rinse out 95% of the dust.
  rinse_liters: F64,
  // The flow that a good rinse needs. If it's left out, it's 0, and any flow will do.
  rinse_flow_m3h: F64 = 0.0,
}

const max_grams = 1e9

pub spec fn Filter.is_valid(self) -> Bool {
  0.0 <= @clean_kpa <= @full_kpa <= 1000.0
    and 1.0 <= @capacity_grams <= 1e9
    and 0.0 <= @trapped_share <= 1.0
    and 1.0 <= @rinse_liters <= 1e6
    and 0.0 <= @rinse_flow_m3h <= 1000.0
}

pub fn Filter.check(self) fails OutOfRange {
  input.check(:filter_clean_kpa, @clean_kpa, 0.0, hydraulics.max_kpa)
  input.check(:filter_full_kpa, @full_kpa, @clean_kpa, hydraulics.max_kpa)
  input.check(:filter_capacity_grams, @capacity_grams, 1.0, max_grams)
  input.check(:filter_trapped_share, @trapped_share, 0.0, 1.0)
  input.check(:filter_rinse_liters, @rinse_liters, 1.0, 1e6)
  input.check(:filter_rinse_flow_m3h, @rinse_flow_m3h, 0.0, 1000.0)
}

// Where the dust is.
pub data Dust { in_water_grams: F64, in_filter_grams: F64 }

pub spec fn Dust.is_valid(self) -> Bool {
  0.0 <= @in_water_grams <= 1e9 and 0.0 <= @in_filter_grams <= 1e9
}

pub fn Dust.check(self) fails OutOfRange {
  input.check(:dust_in_water_grams, @in_water_grams, 0.0, max_grams)
  input.check(:dust_in_filter_grams, @in_filter_grams, 0.0, max_grams)
}

pub fn Filter.is_full(self, dust: Dust) -> Bool { dust.in_filter_grams >= @capacity_grams }

pub fn Filter.resistance_kpa(self, dust: Dust) -> F64 {
  @clean_kpa + (@full_kpa - @clean_kpa) * dust.in_filter_grams / @capacity_grams
}

// Passes `liters` through the filter, and back into a pool that holds `pool_liters`. The clean
// water mixes with the rest, so each liter traps a little less than the one before.
pub fn Dust.trap(edit self, filter: Filter, liters: F64, pool_liters: Size) {
  turnovers = liters / F64(pool_liters)
  trapped = @in_water_grams * (1.0 - (-filter.trapped_share * turnovers).exp())
  @in_water_grams -= trapped
  @in_filter_grams += trapped
}

// How well a liter rinses at this flow, where 1 is as well as it can.
fn Filter.rinse_strength(self, flow_m3h: F64) -> F64 {
  // No liter rinses better than in a good rinse, or puts dust back.
  claim if @is_valid() and flow_m3h >= 0.0 { 0.0 <= result <= 1.0 }

  if flow_m3h >= @rinse_flow_m3h { return 1.0 }
  share = flow_m3h / @rinse_flow_m3h
  share * share
}

// Passes `liters` backward through the filter at that flow, and on to waste.
pub fn Dust.rinse(edit self, filter: Filter, liters: Size, flow_m3h: F64) {
  useful_liters = F64(liters) * filter.rinse_strength(flow_m3h)
  @in_filter_grams *= F64(0.05).pow(useful_liters / filter.rinse_liters)
}

// Water that's pumped out or overflows takes its share of the dust with it.
pub fn Dust.carry_off(edit self, gone_liters: Size, remaining_liters: Size) {
  if gone_liters == 0 { return }
  @in_water_grams *= F64(remaining_liters) / F64(remaining_liters + gone_liters)
}

pub type Clarity =
  // Up to 0.5 NTU.
  | clear
  // Up to 5 NTU.
  | hazy
  | cloudy
  | no_water

// Takes a milligram of fine dust in a liter to be 1 NTU. Returns 0 for an empty pool.
pub fn Dust.turbidity_ntu(self, pool_liters: Size) -> F64 {
  if pool_liters == 0 { 0.0 } else { @in_water_grams * 1000.0 / F64(pool_liters) }
}

pub fn Dust.clarity(self, pool_liters: Size) -> Clarity {
  if pool_liters == 0 { return :no_water }
  ntu = @turbidity_ntu(pool_liters)
  if ntu <= 0.5 { :clear } else if ntu <= 5.0 { :hazy } else { :cloudy }
}
