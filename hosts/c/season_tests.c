// Runs season.c on many pools that an owner might put in farmhouse.h, and watches every minute.
#include <stdio.h>
#include <stdlib.h>

// farmhouse.h's constants get other names, and variables take their place, so that the pool can change.
#define farmhouse committed_farmhouse
#define first_of_may committed_first_of_may
#include "farmhouse.h"
#undef farmhouse
#undef first_of_may
static pool_Design farmhouse;
static pool_Start first_of_may;

static int64_t seconds_unrinsed;

static void expect(bool is_true, const char *harm) {
  if (is_true) return;
  pool_Basin basin = farmhouse.basin;
  fprintf(stderr, "season_tests: %s, in a pool of %d m2 with its rim at %d mm and its refill mark at %d\n", harm,
          (int)basin.surface_m2, (int)basin.rim_mm, (int)basin.refill_mm);
  exit(1);
}

static pool_ReportOrOutOfRange watched_advance(pool_Pool *pool, int64_t seconds, const pool_Weather *weather,
                                               const pool_Tariff *tariff, const pool_Controls *controls) {
  pool_Ledger before = pool_Pool_report(pool).ledger;
  pool_ReportOrOutOfRange result = pool_Pool_advance(pool, seconds, weather, tariff, controls);
  expect(result.kind == pool_ReportOrOutOfRange_ok, "a minute was refused");

  pool_Report now = result.ok;
  seconds_unrinsed = now.warnings.rinse_filter ? seconds_unrinsed + seconds : 0;
  expect(now.ledger.overflow - before.overflow <= now.ledger.rain - before.rain, "tap water went over the rim");
  expect(seconds_unrinsed < 2 * DAY, "a full filter wasn't rinsed for two days");
  expect(now.pump_time.no_suction_seconds == 0, "the pump ran dry");
  return result;
}

#define pool_Pool_advance watched_advance
#define main season_main
#include "season.c"
#undef main

static void watch_season(const char *timer) {
  seconds_unrinsed = 0;
  try_timer(timer, read_timer(timer));
}

static void use_farmhouse_with(int64_t surface_m2, int64_t refill_mm) {
  farmhouse = committed_farmhouse;
  farmhouse.basin.surface_m2 = surface_m2;
  farmhouse.basin.refill_mm = refill_mm;
  first_of_may = committed_first_of_may;
  first_of_may.liters = 1400 * surface_m2;
}

static void test_farmhouse_with(int64_t surface_m2, int64_t refill_mm) {
  use_farmhouse_with(surface_m2, refill_mm);
  watch_season("10-18");
  watch_season("0-24");
  watch_season("0-8");
}

static int64_t draw(int64_t low, int64_t high) { return low + lrand48() % (high - low + 1); }

// The tap can keep up with the sun, and there's enough water between the mark and the skimmer for a rinse.
static void draw_pool(int64_t mm_above_mark) {
  int64_t surface_m2 = draw(15, 100), rim_mm = draw(700, 2500), refill_mm = rim_mm - mm_above_mark;
  farmhouse = (pool_Design){
    .basin = {.surface_m2 = surface_m2, .rim_mm = rim_mm, .skimmer_mm = refill_mm - draw(50, 100), .refill_mm = refill_mm},
    .pump = {.shutoff_kpa = draw(120, 200), .shutoff_watts = 500, .max_flow_m3h = draw(12, 20), .max_flow_watts = 900},
    .pipes_kpa = 60,
    .filter = {.clean_kpa = 30, .full_kpa = 100, .capacity_grams = draw(100, 400), .trapped_share = 0.8,
               .rinse_liters = draw(200, 600)},
    .panels = {.area_m2 = draw(0, 40), .efficiency = 0.8, .loss_watts_per_m2_kelvin = 18, .pipes_kpa = 30, .height_m = 4},
    .tap_liters_per_minute = surface_m2 * draw(30, 100) / 100.0,
    .tap_celsius = 18,
  };
  first_of_may = (pool_Start){.liters = draw(refill_mm, rim_mm) * surface_m2, .celsius = 18};
}

static void test_drawn_pools(void) {
  const char *timers[] = {"0-24", "10-18", "22-6"};
  const int64_t mm_above_mark[] = {0, 1, 2, 20, 60, 150, 300};
  srand48(1);
  for (int i = 0; i < 42; i++) {
    draw_pool(mm_above_mark[i % 7]);
    watch_season(timers[i % 3]);
  }
}

int main(void) {
  test_drawn_pools();
  test_farmhouse_with(12, 1350);
  test_farmhouse_with(6, 1350);
  test_farmhouse_with(32, 1330);
  test_farmhouse_with(32, 1321);
}
