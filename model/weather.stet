import ./input { OutOfRange }

// The weather at the pool. The ranges are wider than any on record.
pub data Weather { rain_mm_per_hour: F64 }

pub fn Weather.check(self) fails OutOfRange {
  input.check(:rain_mm_per_hour, @rain_mm_per_hour, 0.0, 3000.0)
}
