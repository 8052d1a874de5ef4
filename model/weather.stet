import ./input { OutOfRange }

// The weather at the pool. The ranges are wider than any on record.
pub data Weather {
  rain_mm_per_hour: F64,
  // The dust that falls. It's about 5 on a dry day in the country, and 100 or more in a calima.
  dust_mg_per_m2_hour: F64,
}

pub fn Weather.check(self) fails OutOfRange {
  input.check(:rain_mm_per_hour, @rain_mm_per_hour, 0.0, 3000.0)
  input.check(:dust_mg_per_m2_hour, @dust_mg_per_m2_hour, 0.0, 1e6)
}
