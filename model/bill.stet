// Charges for electricity and tap water. The sums are exact, and are only rounded to be shown.

import ./input { OutOfRange }
import ./totals

pub type Euros = Decimal(2)

// A price in euros. Spain's hourly prices are published to five places.
pub type Price = Decimal(5)

pub data Tariff {
  // In C, 18250 is €0.18250. It may be negative, as market prices sometimes are.
  electricity_per_kwh: Price,
  water_per_m3: Price,
}

const units_per_cent = 1000

// €1,000, in a Price's units.
const max_units = 100_000_000

pub spec fn Tariff.is_valid(self) -> Bool {
  -max_units <= @electricity_per_kwh.units <= max_units and 0 <= @water_per_m3.units <= max_units
}

pub fn Tariff.check(self) fails OutOfRange {
  claim succeeds == @is_valid()

  input.check_whole(:electricity_per_kwh, @electricity_per_kwh.units, -max_units, max_units)
  input.check_whole(:water_per_m3, @water_per_m3.units, 0, max_units)
}

pub const joules_per_kwh = 3_600_000
const liters_per_m3 = 1000

pub type Bill {
  pub readonly joules: Size = 0,
  pub readonly liters: Size = 0,
  // Each joule or liter adds the price that held when it was used, in a Price's units.
  pub readonly priced_joules: i128 = 0,
  pub readonly priced_liters: i128 = 0,
}
  claim -@joules * max_units <= @priced_joules <= @joules * max_units
  claim 0 <= @priced_liters <= @liters * max_units

pub fn Bill.new() -> Bill { Bill {} }

pub fn Bill.charge_electricity(edit self, joules: Size, tariff: Tariff) {
  proved require tariff.is_valid()

  totals.add(edit @joules, joules)
  @priced_joules += i128(joules) * tariff.electricity_per_kwh.units
}

pub fn Bill.charge_water(edit self, liters: Size, tariff: Tariff) {
  proved require tariff.is_valid()

  totals.add(edit @liters, liters)
  @priced_liters += i128(liters) * tariff.water_per_m3.units
}

// What has been used and paid since the pool was made. In C, the amounts are in cents.
pub data Cost { kwh: F64, electricity: Euros, water: Euros }

pub fn Bill.cost(self) -> Cost {
  // Each amount is within half a cent of the exact one.
  claim (result.electricity.units * 3_600_000_000 - @priced_joules).abs() <= 1_800_000_000
  claim (result.water.units * 1_000_000 - @priced_liters).abs() <= 500_000
  claim identical(result.kwh, F64(@joules) / 3.6e6)

  Cost {
    kwh: F64(@joules) / F64(joules_per_kwh),
    electricity: nearest_cent(@priced_joules, joules_per_kwh * units_per_cent),
    water: nearest_cent(@priced_liters, liters_per_m3 * units_per_cent),
  }
}

// Half a cent is rounded up.
fn nearest_cent(amount: i128, per_cent: Int) -> Euros {
  proved require 0 < per_cent <= 1 << 32
  proved require -i128(per_cent) * Int.max_value() <= amount <= i128(per_cent) * Int.max_value()
  claim -per_cent < 2 * (result.units * per_cent - amount) <= per_cent

  Euros.units(Int((2 * amount + per_cent).floor_div(2 * per_cent)))
}
