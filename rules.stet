// What may happen to a pool over a time in which its controls and the tariff stay the same.

part of pool

spec fn Pool.follows_rules_since(self, before: Pool, tariff: Tariff) -> Bool {
  identical(@design, before.design)
    and @water.basin == before.water.basin
    and @only_adds_to_totals(before)
    and @wastes_only_through_an_intake(before)
    and @pumps_only_with_suction(before)
    and @uses_roof_only_with_flow(before)
    and @charges_for_what_was_used(before, tariff)
}

spec fn Pool.only_adds_to_totals(self, before: Pool) -> Bool {
  (now, then) = (@water.ledger, before.water.ledger)
  now.start == then.start
    and now.rain >= then.rain
    and now.tap >= then.tap
    and now.evaporated >= then.evaporated
    and now.waste >= then.waste
    and now.overflow >= then.overflow
    and @bill.joules >= before.bill.joules
    and @pump_time.pumping_seconds >= before.pump_time.pumping_seconds
}

// Water only goes to waste when the pump is told to send it there, and never more than stood above
// an open intake or has been poured in since.
spec fn Pool.wastes_only_through_an_intake(self, before: Pool) -> Bool {
  wasted = @water.ledger.waste - before.water.ledger.waste
  before_last_liter = before.water.liters + @poured_since(before) - (wasted - 1)
  wasted == 0
    or (@settings.pump_on
      and @settings.filter_valve is :rinse | :waste
      and @water.basin.feeds(@settings.intakes, before_last_liter))
}

// Nothing goes to waste, or into or out of the filter, unless the pump spends time pumping. That
// takes an open intake that was under water, or that what's been poured in since could have
// covered.
spec fn Pool.pumps_only_with_suction(self, before: Pool) -> Bool {
  if @pump_time.pumping_seconds == before.pump_time.pumping_seconds {
    return @water.ledger.waste == before.water.ledger.waste
      and identical(@dust.in_filter_grams, before.dust.in_filter_grams)
  }

  @settings.pump_on
    and @settings.filter_valve != :closed
    and @water.basin.feeds(@settings.intakes, before.water.liters + @poured_since(before))
}

spec fn Pool.poured_since(self, before: Pool) -> Int {
  (now, then) = (@water.ledger, before.water.ledger)
  now.rain - then.rain + now.tap - then.tap
}

spec fn PumpTime.total(self) -> Int { @pumping_seconds + @no_suction_seconds + @blocked_seconds }

spec fn Pool.uses_roof_only_with_flow(self, before: Pool) -> Bool {
  identical(@roof_joules, before.roof_joules)
    or (@settings.pump_on
      and @settings.roof_open
      and @settings.filter_valve is :filter | :recirculate
      and @pump_time.pumping_seconds > before.pump_time.pumping_seconds)
}

spec fn Pool.charges_for_what_was_used(self, before: Pool, tariff: Tariff) -> Bool {
  joules = @bill.joules - before.bill.joules
  liters = @water.ledger.tap - before.water.ledger.tap
  (@settings.pump_on or joules == 0)
    and (@settings.tap_open or liters == 0)
    and @bill.priced_joules - before.bill.priced_joules == joules * tariff.electricity_per_kwh.units
    and @bill.priced_liters - before.bill.priced_liters == liters * tariff.water_per_m3.units
}

proof fn rules_carry_on(first: Pool, second: Pool, third: Pool, tariff: Tariff) {
  require second.follows_rules_since(first, tariff), third.follows_rules_since(second, tariff)
  require third.settings == second.settings
  claim third.follows_rules_since(first, tariff)
}
