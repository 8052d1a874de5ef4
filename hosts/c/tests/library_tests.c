// Tests the library through its C interface.
#include <math.h>
#include <stdio.h>
#include <stdlib.h>
#include <string.h>

#include "../farmhouse.h"
#include "check.h"

// The air is too damp for the pool to evaporate.
static const pool_Weather still = {.air_celsius = 20, .humidity_percent = 100};
static const pool_Tariff tariff = {.electricity_per_kwh = 20000, .water_per_m3 = 200000};
static const pool_Controls idle = {.tap_open = false};

static pool_Pool new_pool(const pool_Design *design, const pool_Start *start) {
  pool_PoolOrOutOfRange made = pool_Pool_new(design, start);
  EXPECT(made.kind == pool_PoolOrOutOfRange_ok);
  return made.ok;
}

static pool_Report run(pool_Pool *pool, int64_t seconds, pool_Weather weather, pool_Controls controls) {
  pool_ReportOrOutOfRange result = pool_Pool_advance(pool, seconds, &weather, &tariff, &controls);
  EXPECT(result.kind == pool_ReportOrOutOfRange_ok);
  pool_Ledger in = result.ok.ledger;
  EXPECT(result.ok.liters == in.start + in.rain + in.tap - in.evaporated - in.waste - in.overflow);
  return result.ok;
}

static bool is_text(pool_Str actual, const char *expected) {
  return actual.size == strlen(expected) && !memcmp(actual.data, expected, actual.size);
}

static void test_the_tap_fills_the_pool(void) {
  pool_Pool pool = new_pool(&farmhouse, &first_of_may);
  pool_Report report = run(&pool, HOUR, still, (pool_Controls){.tap_open = true});
  EXPECT(report.ledger.tap == 900 && report.cost.water == 180);
}

static void test_draining_stops_at_the_skimmer(void) {
  pool_Pool pool = new_pool(&farmhouse, &first_of_may);
  pool_Controls draining = {.pump_on = true, .intakes.skimmer = true, .filter_valve = pool_FilterValve_waste};
  pool_Report report = run(&pool, HOUR, still, draining);
  EXPECT(report.ledger.waste == 80 * 32 + 1 && report.level_mm == 1319);
  EXPECT(report.pump.state == pool_PumpState_no_suction && report.warnings.refill);
}

static void test_a_long_rinse_runs_for_its_whole_time(void) {
  pool_Start clogged = first_of_may;
  clogged.dust.in_filter_grams = 200;
  pool_Pool pool = new_pool(&farmhouse, &clogged);
  pool_Controls rinsing = {.pump_on = true, .intakes.skimmer = true, .filter_valve = pool_FilterValve_rinse};
  pool_Report report = run(&pool, HOUR, still, rinsing);
  EXPECT(report.ledger.waste == 2561 && report.warnings.refill);
  EXPECT(report.pump_time.pumping_seconds == 833 && report.pump_time.no_suction_seconds == 2767);
}

static void test_a_faulty_sensor_is_named_and_the_pool_carries_on(void) {
  pool_Pool pool = new_pool(&farmhouse, &first_of_may);
  pool_Weather faulty = still;
  faulty.rain_mm_per_hour = NAN;

  pool_ReportOrOutOfRange result = pool_Pool_advance(&pool, HOUR, &faulty, &tariff, &idle);
  EXPECT(result.kind == pool_ReportOrOutOfRange_failed);
  EXPECT(is_text(pool_Field_label(result.failed.field), "rain_mm_per_hour"));
  EXPECT(pool_Pool_report(&pool).liters == first_of_may.liters);
  run(&pool, HOUR, still, idle);
}

static pool_Report filter_for_a_night(double sun_watts_per_m2, double humidity_percent) {
  pool_Pool pool = new_pool(&farmhouse, &first_of_may);
  pool_Weather night = {.air_celsius = 15, .humidity_percent = humidity_percent, .wind_m_per_second = 1,
                        .sun_watts_per_m2 = sun_watts_per_m2};
  pool_Tariff cheap = {.electricity_per_kwh = 9000};
  pool_Controls filtering = {.pump_on = true, .intakes.skimmer = true, .filter_valve = pool_FilterValve_filter};
  pool_ReportOrOutOfRange result = pool_Pool_advance(&pool, 8 * HOUR, &night, &cheap, &filtering);
  EXPECT(result.kind == pool_ReportOrOutOfRange_ok);
  EXPECT(fabs(result.ok.cost.kwh - 5.798) < 0.0005 && result.ok.cost.electricity == 52);
  return result.ok;
}

static void test_a_night_is_counted_despite_a_sensors_small_error(void) {
  const double suns[] = {-2, -30, 0}, humidities[] = {100.5, 105, 100};
  for (int i = 0; i < 3; i++) {
    pool_Report dark = filter_for_a_night(suns[i], 80);
    EXPECT(dark.ledger.evaporated == 28 && fabs(dark.celsius - 17.11) < 0.005);
    EXPECT(dark.celsius == filter_for_a_night(0, 80).celsius);

    pool_Report dewy = filter_for_a_night(-2, humidities[i]);
    EXPECT(dewy.ledger.evaporated == 14 && fabs(dewy.celsius - 17.32) < 0.005);
    EXPECT(dewy.celsius == filter_for_a_night(0, 100).celsius);
  }
}

static void expect_refusal(pool_Weather weather, pool_Field field, double low, double high) {
  pool_Pool pool = new_pool(&farmhouse, &first_of_may), before = pool;
  pool_Controls busy = {.pump_on = true, .intakes.skimmer = true, .tap_open = true};
  pool_ReportOrOutOfRange result = pool_Pool_advance(&pool, HOUR, &weather, &tariff, &busy);
  EXPECT(result.kind == pool_ReportOrOutOfRange_failed);
  EXPECT(result.failed.field == field && result.failed.low == low && result.failed.high == high);
  EXPECT(!memcmp(&pool, &before, sizeof pool));
}

static void test_a_larger_error_is_refused_with_the_accepted_range(void) {
  expect_refusal((pool_Weather){.sun_watts_per_m2 = -30.01}, pool_Field_sun_watts_per_m2, -30, 2500);
  expect_refusal((pool_Weather){.sun_watts_per_m2 = 2500.01}, pool_Field_sun_watts_per_m2, -30, 2500);
  expect_refusal((pool_Weather){.sun_watts_per_m2 = NAN}, pool_Field_sun_watts_per_m2, -30, 2500);
  expect_refusal((pool_Weather){.humidity_percent = 105.01}, pool_Field_humidity_percent, 0, 105);
  expect_refusal((pool_Weather){.humidity_percent = -0.01}, pool_Field_humidity_percent, 0, 105);
  expect_refusal((pool_Weather){.humidity_percent = NAN}, pool_Field_humidity_percent, 0, 105);
  expect_refusal((pool_Weather){.sun_watts_per_m2 = -2, .wind_m_per_second = -0.01}, pool_Field_wind_m_per_second, 0, 120);
}

static void test_a_number_past_the_last_field_is_unknown(void) {
  EXPECT(is_text(pool_Field_label(0), "surface_m2") && is_text(pool_Field_label(35), "filter_valve"));
  EXPECT(is_text(pool_Field_label(39), "unknown") && is_text(pool_Field_label(255), "unknown"));
}

static void test_every_number_has_a_label(void) {
  const char *names[39] = {
    "surface_m2", "rim_mm", "skimmer_mm", "wall_intake_mm", "refill_mm", "start_liters", "start_celsius",
    "shutoff_kpa", "shutoff_watts", "max_flow_m3h", "max_flow_watts", "pipes_kpa", "filter_clean_kpa",
    "filter_full_kpa", "filter_capacity_grams", "filter_trapped_share", "filter_rinse_liters", "panels_area_m2",
    "panels_efficiency", "panels_loss_watts_per_m2_kelvin", "panels_pipes_kpa", "panels_height_m",
    "dust_in_water_grams", "dust_in_filter_grams", "tap_liters_per_minute", "tap_celsius", "seconds", "air_celsius",
    "humidity_percent", "wind_m_per_second", "sun_watts_per_m2", "rain_mm_per_hour", "dust_mg_per_m2_hour",
    "electricity_per_kwh", "water_per_m3", "filter_valve", "speed_percent", "fixed_watts", "filter_rinse_flow_m3h",
  };

  for (int64_t number = -70000; number <= 70000; number++) {
    EXPECT(is_text(pool_Field_label(number), number >= 0 && number < 39 ? names[number] : "unknown"));
  }

  // Cut to 32 bits, the first two would be field 0.
  const int64_t huge[] = {INT64_C(1) << 32, INT64_MIN, INT64_MAX};
  for (size_t i = 0; i < sizeof huge / sizeof *huge; i++) EXPECT(is_text(pool_Field_label(huge[i]), "unknown"));
}

static void test_a_bad_valve_position_is_refused_and_changes_nothing(void) {
  // A byte would take 256 and 259 for `filter` and `waste`.
  const int64_t positions[] = {5, 6, 255, 256, 259, -1, INT64_MIN, INT64_MAX};
  pool_Pool pool = new_pool(&farmhouse, &first_of_may);
  for (size_t i = 0; i < sizeof positions / sizeof *positions; i++) {
    pool_Controls faulty = {.pump_on = true, .intakes.skimmer = true, .filter_valve = positions[i], .tap_open = true};
    pool_ReportOrOutOfRange result = pool_Pool_advance(&pool, HOUR, &still, &tariff, &faulty);
    EXPECT(result.kind == pool_ReportOrOutOfRange_failed && result.failed.field == pool_Field_filter_valve);
    EXPECT(result.failed.low == pool_FilterValve_filter && result.failed.high == pool_FilterValve_closed);

    pool_Report report = pool_Pool_report(&pool);
    EXPECT(report.liters == first_of_may.liters && report.pump.state == pool_PumpState_off);
  }

  run(&pool, HOUR, still, idle);
}

static pool_Controls filtering_at(int64_t speed_percent) {
  return (pool_Controls){.pump_on = true, .intakes.skimmer = true, .speed_percent = speed_percent};
}

static pool_Report run_new(const pool_Design *design, int64_t seconds, pool_Weather weather, pool_Controls controls) {
  pool_Pool pool = new_pool(design, &first_of_may);
  return run(&pool, seconds, weather, controls);
}

static void test_a_slower_pump_takes_less_power(void) {
  pool_Report half = run_new(&farmhouse, 8 * HOUR, still, filtering_at(50));
  EXPECT(rounds_to(half.pump.flow_m3h, 5, 0.001) && rounds_to(half.pump.kpa, 30, 0.01));
  EXPECT(rounds_to(half.pump.watts, 122.5, 0.1) && rounds_to(half.cost.kwh, 0.98, 0.001) && half.cost.electricity == 20);

  pool_Design ideal = farmhouse;
  ideal.pump.fixed_watts = 0;
  half = run_new(&ideal, 8 * HOUR, still, filtering_at(50));
  EXPECT(rounds_to(half.pump.watts, 87.5, 0.1) && half.cost.electricity == 14);

  pool_Duty slowest = run_new(&farmhouse, 8 * HOUR, still, filtering_at(20)).pump;
  EXPECT(rounds_to(slowest.flow_m3h, 1.441, 0.001) && rounds_to(slowest.watts, 44.83, 0.01));

  for (int speed = 0; speed <= 100; speed += 100) {
    pool_Report full = run_new(&farmhouse, 8 * HOUR, still, filtering_at(speed));
    EXPECT(rounds_to(full.pump.flow_m3h, 11.238, 0.001) && rounds_to(full.cost.kwh, 5.798, 0.001));
  }
}

static void test_a_slow_pump_that_is_blocked_dry_or_off(void) {
  pool_Controls closed = filtering_at(50), shut = filtering_at(50), off = filtering_at(50);
  closed.filter_valve = pool_FilterValve_closed;
  shut.intakes.skimmer = false;
  off.pump_on = false;

  pool_Duty blocked = run_new(&farmhouse, HOUR, still, closed).pump, dry = run_new(&farmhouse, HOUR, still, shut).pump;
  EXPECT(blocked.state == pool_PumpState_blocked && blocked.kpa == 40 && blocked.watts == 97.5);
  EXPECT(dry.state == pool_PumpState_no_suction && dry.watts == 48.75);
  EXPECT(run_new(&farmhouse, HOUR, still, off).cost.kwh == 0);
}

static pool_Report open_the_roof_for_an_hour(pool_Controls controls) {
  pool_Weather noon = {.air_celsius = 30, .humidity_percent = 35, .wind_m_per_second = 1, .sun_watts_per_m2 = 900};
  controls.roof_open = true;
  return run_new(&farmhouse, HOUR, noon, controls);
}

static void test_a_slow_pump_may_not_reach_the_roof(void) {
  pool_Report blocked = open_the_roof_for_an_hour(filtering_at(49));
  EXPECT(blocked.pump_time.blocked_seconds == HOUR && blocked.roof_heat_kwh == 0);
  EXPECT(rounds_to(blocked.celsius, 18.445, 0.001) && blocked.celsius == open_the_roof_for_an_hour(idle).celsius);

  pool_Report trickle = open_the_roof_for_an_hour(filtering_at(50)), ample = open_the_roof_for_an_hour(filtering_at(70));
  EXPECT(rounds_to(trickle.pump.flow_m3h, 0.230, 0.001) && rounds_to(trickle.roof_heat_kwh, 10.23, 0.01));
  EXPECT(rounds_to(ample.pump.flow_m3h, 4.455, 0.001) && rounds_to(ample.roof_heat_kwh, 17.95, 0.01));
}

static bool is_range(pool_OutOfRange why, pool_Field field, double low, double high) {
  return why.field == field && why.low == low && why.high == high;
}

static void test_a_bad_speed_is_refused_even_with_the_pump_off(void) {
  // Cut to 8 or 32 bits, the last four would be 0 or 50.
  const int64_t speeds[] = {19, 101, -1, 1, INT64_MAX, 256, 306, (INT64_C(1) << 32) + 50, INT64_MIN};
  pool_Pool pool = new_pool(&farmhouse, &first_of_may), before = pool;
  for (size_t i = 0; i < sizeof speeds / sizeof *speeds; i++) {
    for (int is_on = 0; is_on <= 1; is_on++) {
      pool_Controls faulty = {.pump_on = is_on, .intakes.skimmer = true, .tap_open = true, .speed_percent = speeds[i]};
      pool_ReportOrOutOfRange result = pool_Pool_advance(&pool, HOUR, &still, &tariff, &faulty);
      EXPECT(result.kind == pool_ReportOrOutOfRange_failed && is_range(result.failed, pool_Field_speed_percent, 20, 100));
      EXPECT(!memcmp(&pool, &before, sizeof pool));
    }
  }
}

static pool_OutOfRange refusal_of(const pool_Design *design) {
  pool_PoolOrOutOfRange made = pool_Pool_new(design, &first_of_may);
  EXPECT(made.kind == pool_PoolOrOutOfRange_failed);
  return made.failed;
}

static void test_the_fixed_power_is_at_most_the_lesser_power(void) {
  const double bad_watts[] = {500.01, -0.01, NAN};
  pool_Design design = farmhouse;
  for (int i = 0; i < 3; i++) {
    design.pump.fixed_watts = bad_watts[i];
    EXPECT(is_range(refusal_of(&design), pool_Field_fixed_watts, 0, 500));
  }

  design.pump.fixed_watts = 500;
  new_pool(&design, &first_of_may);
  design.pump.max_flow_watts = 450;
  EXPECT(is_range(refusal_of(&design), pool_Field_fixed_watts, 0, 450));
}

static void expect_rinse(const pool_Design *design, int64_t speed_percent, int64_t liters, double grams_left) {
  pool_Start clogged = first_of_may;
  clogged.dust.in_filter_grams = 200;
  pool_Pool pool = new_pool(design, &clogged);
  pool_Controls rinsing = filtering_at(speed_percent);
  rinsing.filter_valve = pool_FilterValve_rinse;
  pool_Report report = run(&pool, 180, still, rinsing);
  EXPECT(report.ledger.waste == liters && rounds_to(report.dust.in_filter_grams, grams_left, 0.1));
}

static void test_a_slow_rinse_cleans_badly(void) {
  pool_Design easy = farmhouse;
  easy.filter.rinse_flow_m3h = 0;
  expect_rinse(&farmhouse, 50, 159, 165.7);
  expect_rinse(&easy, 50, 189, 48.6);
  expect_rinse(&farmhouse, 100, 523, 4.0);
}

static void test_a_bad_needed_flow_is_refused(void) {
  const double bad_flows[] = {-0.01, 1000.01, NAN};
  pool_Design design = farmhouse;
  for (int i = 0; i < 3; i++) {
    design.filter.rinse_flow_m3h = bad_flows[i];
    EXPECT(is_range(refusal_of(&design), pool_Field_filter_rinse_flow_m3h, 0, 1000));
  }

  design.filter.rinse_flow_m3h = 1000;
  new_pool(&design, &first_of_may);
}

static const pool_Weather dry_breeze = {.air_celsius = 30, .humidity_percent = 35, .wind_m_per_second = 1};

static double evaporation_at(double celsius) {
  pool_F64OrOutOfRange result = pool_evaporation_mm_per_hour(&dry_breeze, celsius);
  EXPECT(result.kind == pool_F64OrOutOfRange_ok);
  return result.ok;
}

static void test_warmer_water_evaporates_faster(void) {
  EXPECT(rounds_to(evaporation_at(30), 0.477, 0.001));
  EXPECT(rounds_to(evaporation_at(18), 0.100, 0.001));
  EXPECT(evaporation_at(10) == 0);
}

static void test_evaporation_refuses_a_bad_temperature(void) {
  const double bad_celsius[] = {100.01, NAN};
  for (int i = 0; i < 2; i++) {
    pool_F64OrOutOfRange result = pool_evaporation_mm_per_hour(&dry_breeze, bad_celsius[i]);
    EXPECT(result.kind == pool_F64OrOutOfRange_failed && is_range(result.failed, pool_Field_start_celsius, 0, 100));
  }
}

static void test_an_empty_design_is_refused(void) {
  EXPECT(pool_Pool_new(&(pool_Design){0}, &first_of_may).kind == pool_PoolOrOutOfRange_failed);
}

static void test_a_restarted_daemon_resumes_from_a_report(void) {
  pool_Weather dusty = {.air_celsius = 30, .humidity_percent = 30, .sun_watts_per_m2 = 500, .dust_mg_per_m2_hour = 100};
  pool_Controls heating = {.pump_on = true, .intakes.skimmer = true, .roof_open = true};
  pool_Pool pool = new_pool(&farmhouse, &first_of_may);
  pool_Report saved = run(&pool, DAY, dusty, heating);
  pool_Pool resumed = new_pool(&farmhouse, &(pool_Start){.liters = saved.liters, .celsius = saved.celsius, .dust = saved.dust});

  pool_Report expected = run(&pool, DAY, dusty, heating), actual = run(&resumed, DAY, dusty, heating);
  EXPECT(llabs(actual.liters - expected.liters) <= 1 && fabs(actual.celsius - expected.celsius) < 0.001);
  EXPECT(fabs(actual.turbidity_ntu - expected.turbidity_ntu) < 0.001);
}

// Rinsing takes the shortest steps, so this is the most work that one call can ask for.
static void test_the_largest_pool_for_the_longest_time(void) {
  pool_Design lake = farmhouse;
  lake.basin = (pool_Basin){.surface_m2 = 10000, .rim_mm = 10000, .refill_mm = 1};
  lake.pump = (pool_Pump){.shutoff_kpa = 1000, .shutoff_watts = 1e5, .max_flow_m3h = 1000, .max_flow_watts = 1e5};
  lake.tap_liters_per_minute = 10000;
  pool_Pool pool = new_pool(&lake, &(pool_Start){.liters = 100000000, .celsius = 100});

  pool_Weather worst = {.air_celsius = 60, .wind_m_per_second = 120, .sun_watts_per_m2 = 2500,
                        .rain_mm_per_hour = 3000, .dust_mg_per_m2_hour = 1e6};
  pool_Controls rinsing = {.pump_on = true, .intakes.floor_drain = true, .filter_valve = pool_FilterValve_rinse,
                           .tap_open = true};
  pool_Report report = run(&pool, pool_max_seconds, worst, rinsing);

  const int64_t hours = 366 * 24;
  EXPECT(report.ledger.rain == hours * 3000 * 10000 && report.ledger.tap == hours * 60 * 10000);
  EXPECT(report.cost.kwh == hours * 100 && report.cost.electricity == hours * 100 * 20);
  EXPECT(report.pump_time.pumping_seconds == pool_max_seconds);
}

int main(void) {
  test_the_tap_fills_the_pool();
  test_draining_stops_at_the_skimmer();
  test_a_long_rinse_runs_for_its_whole_time();
  test_a_faulty_sensor_is_named_and_the_pool_carries_on();
  test_a_night_is_counted_despite_a_sensors_small_error();
  test_a_larger_error_is_refused_with_the_accepted_range();
  test_a_number_past_the_last_field_is_unknown();
  test_every_number_has_a_label();
  test_a_bad_valve_position_is_refused_and_changes_nothing();
  test_a_slower_pump_takes_less_power();
  test_a_slow_pump_that_is_blocked_dry_or_off();
  test_a_slow_pump_may_not_reach_the_roof();
  test_a_bad_speed_is_refused_even_with_the_pump_off();
  test_the_fixed_power_is_at_most_the_lesser_power();
  test_a_slow_rinse_cleans_badly();
  test_a_bad_needed_flow_is_refused();
  test_warmer_water_evaporates_faster();
  test_evaporation_refuses_a_bad_temperature();
  test_an_empty_design_is_refused();
  test_a_restarted_daemon_resumes_from_a_report();
  test_the_largest_pool_for_the_longest_time();
  puts("The C tests passed.");
}
