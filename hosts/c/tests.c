// Tests the library through its C interface.
#include <math.h>
#include <stdio.h>
#include <stdlib.h>
#include <string.h>

#include "farmhouse.h"

#define EXPECT(condition) expect(condition, #condition, __LINE__)

static void expect(bool is_true, const char *condition, int line) {
  if (is_true) return;
  fprintf(stderr, "tests.c:%d: failed: %s\n", line, condition);
  exit(1);
}

// The air is too damp for the pool to evaporate.
static const pool_Weather still = {.air_celsius = 20, .humidity_percent = 100};
static const pool_Tariff tariff = {.electricity_per_kwh = 20000, .water_per_m3 = 200000};
static const pool_Controls idle = {.tap_open = false};

static pool_Pool new_pool(const pool_Design *design, const pool_Start *start) {
  pool_PoolOrOutOfRange made = pool_Pool_new(design, start);
  EXPECT(made.kind == pool_PoolOrOutOfRange_ok);
  return made.ok;
}

static pool_Report run(pool_Pool *pool, int64_t seconds, pool_Weather weather, pool_Controls controls) {
  pool_ReportOrOutOfRange result = pool_Pool_advance(pool, seconds, &weather, &tariff, &controls);
  EXPECT(result.kind == pool_ReportOrOutOfRange_ok);
  pool_Ledger in = result.ok.ledger;
  EXPECT(result.ok.liters == in.start + in.rain + in.tap - in.evaporated - in.waste - in.overflow);
  return result.ok;
}

static void test_the_tap_fills_the_pool(void) {
  pool_Pool pool = new_pool(&farmhouse, &first_of_may);
  pool_Report report = run(&pool, HOUR, still, (pool_Controls){.tap_open = true});
  EXPECT(report.ledger.tap == 900 && report.cost.water == 180);
}

static void test_draining_stops_at_the_skimmer(void) {
  pool_Pool pool = new_pool(&farmhouse, &first_of_may);
  pool_Controls draining = {.pump_on = true, .intakes.skimmer = true, .filter_valve = pool_FilterValve_waste};
  pool_Report report = run(&pool, HOUR, still, draining);
  EXPECT(report.ledger.waste == 80 * 32 + 1 && report.level_mm == 1319);
  EXPECT(report.pump.state == pool_PumpState_no_suction && report.warnings.refill);
}

static void test_a_faulty_sensor_is_named_and_the_pool_carries_on(void) {
  pool_Pool pool = new_pool(&farmhouse, &first_of_may);
  pool_Weather faulty = still;
  faulty.rain_mm_per_hour = NAN;

  pool_ReportOrOutOfRange result = pool_Pool_advance(&pool, HOUR, &faulty, &tariff, &idle);
  EXPECT(result.kind == pool_ReportOrOutOfRange_failed);
  pool_Str label = pool_Field_label(result.failed.field);
  EXPECT(label.size == strlen("rain_mm_per_hour") && !memcmp(label.data, "rain_mm_per_hour", label.size));
  EXPECT(pool_Pool_report(&pool).liters == first_of_may.liters);
  run(&pool, HOUR, still, idle);
}

static void test_an_empty_design_is_refused(void) {
  EXPECT(pool_Pool_new(&(pool_Design){0}, &first_of_may).kind == pool_PoolOrOutOfRange_failed);
}

int main(void) {
  test_the_tap_fills_the_pool();
  test_draining_stops_at_the_skimmer();
  test_a_faulty_sensor_is_named_and_the_pool_carries_on();
  test_an_empty_design_is_refused();
  puts("The C tests passed.");
}
