// The roof is open just when the sun is useful and the flow is enough, and the owner is told of the sun that's missed.
#ifndef TESTS_ROOF_TESTS_H
#define TESTS_ROOF_TESTS_H

#include "pools.h"
#include "rig.h"

// ---- In every season ----

static int64_t seconds_of_missed_sun;

// This checks the daemon's rule, so it mustn't call that, or share its constants.
static bool is_sun_useful(const pool_Weather *weather, double pool_celsius) {
  pool_Panels panels = farmhouse.panels;
  if (panels.area_m2 == 0 || pool_celsius >= 30) return false;

  double above_air = pool_celsius - weather->air_celsius;
  return panels.efficiency * weather->sun_watts_per_m2 - panels.loss_watts_per_m2_kelvin * above_air > 100;
}

// It tries the controls on a copy of the pool, as that is at the start of the call.
static pool_Duty duty_with_roof(bool is_open, const Call *call) {
  pool_Pool pool = *call->pool_before;
  pool_Controls controls = *call->controls;
  controls.roof_open = is_open;
  return pool_Pool_advance(&pool, 0, call->weather, &(pool_Tariff){0}, &controls).ok.pump;
}

static void watch_roof(const Call *call) {
  bool is_open = call->controls->roof_open;
  EXPECT_OR(!is_open || call->after->roof_heat_kwh > call->before->roof_heat_kwh, "the roof was open for no heat");
  EXPECT_OR(call->after->pump_time.blocked_seconds == 0, "the pump ran blocked");

  bool is_filtering = call->controls->pump_on && call->controls->filter_valve == pool_FilterValve_filter;
  if (!is_filtering || !is_sun_useful(call->weather, call->before->celsius)) {
    EXPECT_OR(!is_open, "the roof was open with no useful sun, or while the pump wasn't filtering");
    return;
  }

  pool_Duty direct = duty_with_roof(false, call), by_roof = duty_with_roof(true, call);
  bool is_pumping = direct.state == pool_PumpState_pumping;
  EXPECT_OR(is_open == (is_pumping && 4 * by_roof.flow_m3h >= direct.flow_m3h),
            "in useful sun, the roof wasn't open just when the flow was enough");
  if (is_pumping && !is_open) seconds_of_missed_sun += call->seconds;
}

// It's the first line under the row, or the second if the pump ran dry.
static void check_missed_sun_line(void) {
  const char *line = printed.lines;
  if (latest.report.pump_time.no_suction_seconds > 0) line += strcspn(line, "\n");

  int hours = 0;
  bool has_line = sscanf(line, " The pump was too slow for the roof during %d", &hours) == 1;
  EXPECT_OR(has_line == (seconds_of_missed_sun >= HOUR) && hours == seconds_of_missed_sun / HOUR,
            "the hours when the pump was too slow for the roof are wrong");
}

static void check_missed_sun(int seconds) {
  EXPECT_OR(seconds == seconds_of_missed_sun, "the seconds of missed sun are wrong");
}

// ---- Seasons that try those rules hard ----

// As the filter clogs, the first three miss just under an hour of sun, just over, and over half of it. The fourth only
// ever gets a trickle, and the last is out of reach.
static void test_high_roofs(void) {
  const double heights_m[] = {13.508, 13.51, 14, 16.3, 17};
  for (size_t i = 0; i < sizeof heights_m / sizeof *heights_m; i++) {
    use_farmhouse_with(32, 1350);
    farmhouse.panels.height_m = heights_m[i];
    run_season("10-18");
  }
}

// Every other pool is tight. Each runs at one speed all day, and may run at another in the sun.
static void test_drawn_speeds(void) {
  seed_draws(0xafaed45d69fa);
  for (int i = 0; i < 24; i++) {
    if (i % 2) draw_tight_pool(12, draw(1, 25), 150);
    else draw_pool(150);
    farmhouse.pump.fixed_watts = draw(0, 500);
    farmhouse.filter.rinse_flow_m3h = draw(0, 8);
    farmhouse.panels.height_m = draw(0, 12);

    char timer[32];
    int slow = draw(20, 70), fast = draw(20, 100);
    snprintf(timer, sizeof timer, "0-24@%d,11-16@%d", slow, fast);
    run_season(timer);
  }
}

// Every call is watched for a roof that's open in vain. And if sun was missed, a roof within reach has to get it.
static void test_only_useful_sun_counts(void) {
  seed_draws(0xbaf7a093ba9a);
  const double areas_m2[] = {20, 0.25, 0};
  for (int i = 0; i < 18; i++) {
    use_farmhouse();
    farmhouse.panels.area_m2 = areas_m2[i % 3];
    farmhouse.panels.efficiency = draw(0, 10) / 10.0;
    farmhouse.panels.loss_watts_per_m2_kelvin = draw(1, 100);
    farmhouse.panels.height_m = draw(0, 12);

    char timer[32];
    snprintf(timer, sizeof timer, "0-24@%d", (int)draw(20, 100));
    run_season(timer);
    bool was_sun_useful = strstr(printed.table, "useful sun") || latest.report.roof_heat_kwh > 0;
    EXPECT_OR(was_sun_useful || farmhouse.panels.area_m2 == 0 || farmhouse.panels.efficiency < 0.5,
              "good panels went unused");

    farmhouse.panels.height_m = 0;
    run_season(timer);
    EXPECT_OR(was_sun_useful == (latest.report.roof_heat_kwh > 0), "sun was called useful that gives no heat");
  }
}

static void run_roof_tests(void) {
  test_high_roofs();
  test_drawn_speeds();
  test_only_useful_sun_counts();
}

#endif
