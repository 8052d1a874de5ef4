import ./input { OutOfRange }

// The weather at the pool. The ranges are wider than any on record.
pub data Weather {
  air_celsius: F64,
  // A sensor may read a little high in dew, so from 100 to 105 counts as 100.
  humidity_percent: F64,
  // The wind just above the water. In a sheltered yard, that's about a quarter of a forecast's.
  wind_m_per_second: F64,
  // The sunshine on level ground. A sensor may read a little low at night, so from -30 to 0 counts
  // as 0.
  sun_watts_per_m2: F64,
  rain_mm_per_hour: F64,
  // The dust that falls. It's about 5 on a dry day in the country, and 100 or more in a calima.
  dust_mg_per_m2_hour: F64,
}

pub spec fn Weather.is_valid(self) -> Bool {
  -90.0 <= @air_celsius <= 60.0
    and 0.0 <= @humidity_percent <= 105.0
    and 0.0 <= @wind_m_per_second <= 120.0
    and -30.0 <= @sun_watts_per_m2 <= 2500.0
    and 0.0 <= @rain_mm_per_hour <= 3000.0
    and 0.0 <= @dust_mg_per_m2_hour <= 1e6
}

// What valid readings count as.
pub spec fn Weather.as_counted(self) -> Weather {
  Weather {
    ..self,
    humidity_percent: if 100.0 <= @humidity_percent <= 105.0 { 100.0 } else { @humidity_percent },
    sun_watts_per_m2: if -30.0 <= @sun_watts_per_m2 <= 0.0 { 0.0 } else { @sun_watts_per_m2 },
  }
}

// Returns the weather without its sensors' small errors.
pub fn Weather.checked(self) -> Weather fails OutOfRange {
  claim succeeds == @is_valid()
  claim if succeeds { identical(result, @as_counted()) }

  input.check(:air_celsius, @air_celsius, -90.0, 60.0)
  input.check(:humidity_percent, @humidity_percent, 0.0, 105.0)
  input.check(:wind_m_per_second, @wind_m_per_second, 0.0, 120.0)
  input.check(:sun_watts_per_m2, @sun_watts_per_m2, -30.0, 2500.0)
  input.check(:rain_mm_per_hour, @rain_mm_per_hour, 0.0, 3000.0)
  input.check(:dust_mg_per_m2_hour, @dust_mg_per_m2_hour, 0.0, 1e6)
  Weather {
    ..self,
    humidity_percent: min(@humidity_percent, 100.0),
    sun_watts_per_m2: if @sun_watts_per_m2 > 0.0 { @sun_watts_per_m2 } else { 0.0 },
  }
}
