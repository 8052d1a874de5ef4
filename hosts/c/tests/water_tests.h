// The tap opens at the refill warning and never overflows the pool, and a row's net water is all that was lost.
#ifndef TESTS_WATER_TESTS_H
#define TESTS_WATER_TESTS_H

#include "pools.h"
#include "rig.h"

// ---- In every season ----

static void watch_tap(const Call *call) {
  const pool_Report *before = call->before, *after = call->after;
  if (call->from % MINUTE == 0 && before->warnings.refill) {
    EXPECT_OR(call->controls->tap_open == has_room_for_tap(before), "the refill warning didn't open the tap");
  }

  EXPECT_OR(after->ledger.overflow - before->ledger.overflow <= after->ledger.rain - before->ledger.rain,
            "tap water went over the rim");
}

static void check_net_water(void) {
  pool_Ledger ledger = latest.report.ledger;
  EXPECT_OR(printed.net_liters == ledger.evaporated + ledger.overflow + ledger.waste - ledger.rain,
            "the row doesn't end in what evaporated, overflowed and went to waste, less the rain");

  int64_t millionths_of_a_cent = printed.net_liters * latest.tariff.water_per_m3;
  EXPECT_OR(llabs(llround(printed.net_euros * 100) * 1000000 - millionths_of_a_cent) <= 500000,
            "the net liters weren't priced at the last price, to the nearest cent");
}

// ---- Seasons that try those rules hard ----

static void test_marks_up_to_the_rim(void) {
  seed_draws(0x1330e);
  char *timers[] = {"0-24", "10-18", "22-6"};
  const int64_t mm_above_mark[] = {0, 1, 2, 20, 60, 150, 300};
  for (int i = 0; i < 42; i++) {
    draw_pool(mm_above_mark[i % 7]);
    run_season(timers[i % 3]);
  }
}

// Some of these pools start so low, in so much rain, that they gain water over the season.
static void test_net_water_is_what_was_lost(void) {
  seed_draws(0xbe8c6c6c01c8);
  int gains = 0, overflows = 0;
  for (int i = 0; i < 30; i++) {
    use_farmhouse();
    may_fall_behind = true;
    summer.drizzle_mm_per_hour = draw(0, 50) / 100.0;
    summer.water_price_rise_per_hour = draw(-49, 1000);
    first_of_may.liters = draw(0, 1500 * 32);
    run_season(i % 2 ? "10-18" : "0-8@50");
    gains += printed.net_liters < 0;
    overflows += latest.report.ledger.overflow > 0;
  }

  EXPECT_OR(gains > 0 && overflows > 0, "no pool gained water, or none overflowed");
}

static void test_half_cents(void) {
  use_farmhouse();
  EXPECT_OR(euros_for_water(25) == 0.05 && euros_for_water(-25) == -0.04, "half a cent wasn't rounded up");
  EXPECT_OR(euros_for_water(-1) == 0 && !signbit(euros_for_water(-1)), "a liter gained wouldn't print as 0.00");
}

static void run_water_tests(void) {
  test_marks_up_to_the_rim();
  test_net_water_is_what_was_lost();
  test_half_cents();
}

#endif
