// Checks the numbers that come from C. They arrive as plain Ints and floats, because a value that
// broke a type's range would abort the caller, and a faulty sensor mustn't be able to do that.

// Names the number that was refused.
pub type Field =
  | surface_m2
  | rim_mm
  | skimmer_mm
  | wall_intake_mm
  | refill_mm
  | start_liters
  | start_celsius
  | shutoff_kpa
  | shutoff_watts
  | max_flow_m3h
  | max_flow_watts
  | pipes_kpa
  | filter_clean_kpa
  | filter_full_kpa
  | filter_capacity_grams
  | filter_trapped_share
  | filter_rinse_liters
  | panels_area_m2
  | panels_efficiency
  | panels_loss_watts_per_m2_kelvin
  | panels_pipes_kpa
  | panels_height_m
  | dust_in_water_grams
  | dust_in_filter_grams
  | tap_liters_per_minute
  | tap_celsius
  | seconds
  | air_celsius
  | humidity_percent
  | wind_m_per_second
  | sun_watts_per_m2
  | rain_mm_per_hour
  | dust_mg_per_m2_hour
  | electricity_per_kwh
  | water_per_m3
  | filter_valve
  // A daemon may rely on a field's number, which is its position here. So these three are out of
  // order, to keep the numbers of those above, and a new field has to go last too.
  | speed_percent
  | fixed_watts
  | filter_rinse_flow_m3h

// The field had to be from `low` to `high`, inclusive.
pub data OutOfRange { field: Field, low: F64, high: F64 }

// Returns the name of the field that has this number, or "unknown" if none has, for a log. The text
// is static, and has no zero byte after it.
export fn Field.label(number: Int) -> Str {
  claim never panics
  claim every field: Field {
    if Int(field) == number { result == field.name }
  }

  claim if not 0 <= number <= 38 { result == "unknown" }

  field = Field.all.get(number) else return "unknown"
  field.name
}

pub fn check_whole(field: Field, value: Int, low: Int, high: Int) fails OutOfRange {
  claim succeeds == (low <= value <= high)

  if not low <= value <= high { fail OutOfRange { field, low: F64(low), high: F64(high) } }
}

// NaN is in no range, so it's refused too.
pub fn check(field: Field, value: F64, low: F64, high: F64) fails OutOfRange {
  claim succeeds == (low <= value <= high)

  if not low <= value <= high { fail OutOfRange { field, low, high } }
}
