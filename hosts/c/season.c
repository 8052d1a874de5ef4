// Tries pump timers against a made-up summer in inland Spain, from May to September.
//
//     season                  compares a few timers
//     season 11-16 4-7,12-15  compares yours, each a list of the hours when the pump is on
//     season 0-7@50,10-18@70  runs the pump at 50% and then at 70% of its full speed
//
// It plays the daemon's part: each minute it reads the weather and the tariff, sets the valves and
// the pump from the last report, and tells the library. During a rinse, it looks at the level every second.
// A rinse stirs up the filter's sand, so each is followed by a run to waste that settles it.
#include <math.h>
#include <stdio.h>
#include <string.h>

#include "pool.h"

// C would silently drop a fraction where the owner's pool takes a whole number, before the library could refuse it.
#pragma GCC diagnostic push
#pragma GCC diagnostic error "-Wfloat-conversion"
#ifdef __clang__
#pragma GCC diagnostic error "-Wliteral-conversion"
#endif
#include "farmhouse.h"
#pragma GCC diagnostic pop

#include "season/calls.h"
#include "season/timer.h"
#include "summer.h"

enum { SWIM_HOUR = 17, WARM_CELSIUS = 26 };
enum { RINSE_SECONDS = 3 * MINUTE, WORTHWHILE_RINSE_SECONDS = 30, SETTLE_SECONDS = 30 };

// A rinse allows for water this warm to evaporate in the season's worst weather, for this long.
enum { PEAK_CELSIUS = 30, PEAK_HOURS = 12 };

// ---- The daemon ----

typedef struct {
  Timer timer;
  double peak_mm_per_hour;  // The evaporation that a rinse allows for.
  int rinse_seconds_left;
  int settle_seconds_left;  // These are owed from a rinse's first second, and run once it's over.
  bool is_rinse_counted;
  int rinses;
  bool is_filling;
  int seconds_too_slow_for_roof;
  int seconds_full, most_seconds_full;  // How long the rinse warning has been on without a break, and its longest.
} Daemon;

static bool is_roof_worth_it(const pool_Weather *weather, double pool_celsius) {
  double watts_per_m2 = farmhouse.panels.efficiency * weather->sun_watts_per_m2 -
                        farmhouse.panels.loss_watts_per_m2_kelvin * (pool_celsius - weather->air_celsius);
  return farmhouse.panels.area_m2 > 0 && pool_celsius < 30 && watts_per_m2 > 100;
}

// A trickle over the roof would all but stop the filtering.
static bool is_enough_for_roof(double roof_m3h, double direct_m3h) { return roof_m3h >= direct_m3h / 4; }

static bool has_room_for_a_minute_of_tap(const pool_Report *last) {
  return last->liters + farmhouse.tap_liters_per_minute <= farmhouse.basin.rim_mm * farmhouse.basin.surface_m2;
}

// A refill begins at the warning, and goes a third of the way to the rim, which leaves room for rain.
static bool should_fill(bool was_filling, const pool_Report *last) {
  pool_Basin basin = farmhouse.basin;
  int64_t top_up_mm = basin.refill_mm + (basin.rim_mm - basin.refill_mm) / 3;
  return has_room_for_a_minute_of_tap(last) && (last->warnings.refill || (was_filling && last->level_mm < top_up_mm));
}

// The fastest evaporation in any minute of the season, rounded up to a tenth, and at least 1.
static double find_peak_mm_per_hour(void) {
  double peak = 1;
  for (int day = 0; day < SEASON_DAYS; day++) {
    for (int minute = 0; minute < DAY / MINUTE; minute++) {
      pool_Weather weather = weather_at(day, minute / 60.0);
      peak = fmax(peak, evaporation_mm_per_hour(&weather, PEAK_CELSIUS));
    }
  }

  return ceil(peak * 10) / 10;
}

// What has to be left above the skimmer for the evaporation of this second and of the minute until the tap can open,
// and for a hot day if the tap can fall behind.
static double reserve_liters(const Daemon *daemon) {
  double evaporation_per_hour = daemon->peak_mm_per_hour * farmhouse.basin.surface_m2;
  double shortfall_per_hour = fmax(evaporation_per_hour - farmhouse.tap_liters_per_minute * 60, 0);
  double rounding = 3;  // Waste, evaporation and tap water are in whole liters, so each can be one out.
  return evaporation_per_hour * (1 + MINUTE) / HOUR + shortfall_per_hour * PEAK_HOURS + rounding;
}

// A speed of 0 turns the pump off. The roof is left shut here, since opening it takes a look at the flow.
static pool_Controls controls_of(const Daemon *daemon, pool_FilterValve valve, int speed) {
  return (pool_Controls){
    .pump_on = speed > 0,
    .intakes = {.skimmer = true},
    .filter_valve = valve,
    .tap_open = daemon->is_filling,
    .speed_percent = speed,
  };
}

// Whether the skimmer stays covered through that many more seconds of rinsing, and then a whole settling run.
static bool can_rinse_for(int seconds, pool_Pool *pool, const Daemon *daemon, const pool_Report *last) {
  double rinsing_m3h = flow_m3h(pool, controls_of(daemon, pool_FilterValve_rinse, FULL_SPEED), false);
  double settling_m3h = flow_m3h(pool, controls_of(daemon, pool_FilterValve_waste, FULL_SPEED), false);
  double to_waste = (rinsing_m3h * seconds + settling_m3h * SETTLE_SECONDS) * 1000 / HOUR;
  int64_t above_skimmer = last->liters - farmhouse.basin.skimmer_mm * farmhouse.basin.surface_m2;
  return above_skimmer - to_waste >= reserve_liters(daemon);
}

static bool is_rinsing_or_settling(const Daemon *daemon) {
  return daemon->rinse_seconds_left > 0 || daemon->settle_seconds_left > 0;
}

// Decides, at the start of a minute, whether to refill and whether to begin a rinse.
static void decide(pool_Pool *pool, Daemon *daemon, int hour, const pool_Report *last) {
  bool wants_rinse = daemon->timer.speed[hour] > 0 && last->warnings.rinse_filter && !is_rinsing_or_settling(daemon);

  // If a refill stopped as soon as a rinse could begin, a tight pool would spend nearly all of it on settling.
  bool fills_for_rinse = wants_rinse && daemon->is_filling && has_room_for_a_minute_of_tap(last) &&
                         !can_rinse_for(WORTHWHILE_RINSE_SECONDS, pool, daemon, last);
  daemon->is_filling = fills_for_rinse || should_fill(daemon->is_filling, last);
  if (wants_rinse && !daemon->is_filling) {
    daemon->rinse_seconds_left = RINSE_SECONDS;
    daemon->is_rinse_counted = false;
  }
}

// ---- Trying a timer ----

// Lets time pass, and brings the report up to date. A warning counts from the report that brings it.
static void pass_time(pool_Pool *pool, Daemon *daemon, int seconds, const pool_Weather *weather,
                      const pool_Tariff *tariff, const pool_Controls *controls, pool_Report *report) {
  daemon->seconds_full = report->warnings.rinse_filter ? daemon->seconds_full + seconds : 0;
  if (daemon->seconds_full > daemon->most_seconds_full) daemon->most_seconds_full = daemon->seconds_full;
  *report = advance(pool, seconds, weather, tariff, controls);
}

// Runs the pool for a minute as the daemon would, and brings the report up to date.
static void run_minute(pool_Pool *pool, Daemon *daemon, int day, int minute, pool_Report *report) {
  int hour = minute / 60, seconds_left = MINUTE;
  pool_Weather weather = weather_at(day, minute / 60.0);
  pool_Tariff tariff = tariff_at(day, hour);
  decide(pool, daemon, hour, report);

  for (; seconds_left > 0; seconds_left--) {
    if (daemon->rinse_seconds_left > 0 && !can_rinse_for(1, pool, daemon, report)) {
      // The refill doesn't wait for the warning, since a low mark may not have been reached.
      daemon->rinse_seconds_left = 0;
      daemon->is_filling = has_room_for_a_minute_of_tap(report);
    }

    if (!is_rinsing_or_settling(daemon)) break;

    bool is_rinsing = daemon->rinse_seconds_left > 0;
    pool_FilterValve valve = is_rinsing ? pool_FilterValve_rinse : pool_FilterValve_waste;
    pool_Controls to_waste = controls_of(daemon, valve, FULL_SPEED);
    int64_t waste_before = report->ledger.waste;
    pass_time(pool, daemon, 1, &weather, &tariff, &to_waste, report);
    if (is_rinsing) {
      daemon->rinse_seconds_left--;
      daemon->settle_seconds_left = SETTLE_SECONDS;
    } else {
      daemon->settle_seconds_left--;
    }

    if (!daemon->is_rinse_counted && report->ledger.waste > waste_before) {
      daemon->rinses++;
      daemon->is_rinse_counted = true;
    }
  }

  if (seconds_left == 0) return;

  pool_Controls controls = controls_of(daemon, pool_FilterValve_filter, daemon->timer.speed[hour]);
  if (controls.pump_on && is_roof_worth_it(&weather, report->celsius)) {
    // A dry pump isn't too slow. Its roof stays shut, or it might be blocked as soon as it primes.
    double direct_m3h = flow_m3h(pool, controls, false);
    if (direct_m3h > 0) {
      controls.roof_open = is_enough_for_roof(flow_m3h(pool, controls, true), direct_m3h);
      if (!controls.roof_open) daemon->seconds_too_slow_for_roof += seconds_left;
    }
  }

  pass_time(pool, daemon, seconds_left, &weather, &tariff, &controls, report);
}

// Without this, the owner would blame the timer for what the pool's equipment did.
static void print_pump_trouble(pool_PumpTime time) {
  if (time.no_suction_seconds == 0 && time.blocked_seconds == 0) return;
  printf("  The pump ran dry for %.0f minutes, and was blocked for %.0f.\n", ceil(time.no_suction_seconds / 60.0),
         ceil(time.blocked_seconds / 60.0));
}

static void print_missed_sun(int hours) {
  if (hours == 0) return;
  printf("  The pump was too slow for the roof during %d hour%s of useful sun.\n", hours, hours == 1 ? "" : "s");
}

// Without this, a season with too few rinses would just look cheap.
static void print_full_filter(int days) {
  if (days < 2) return;
  printf("  The filter stayed full for %d days in a row.\n", days);
}

// At the season's last price. Half a cent rounds up, as it does in the library.
static double euros_for_water(int64_t liters) {
  int64_t millionths_of_a_cent = liters * tariff_at(SEASON_DAYS - 1, 23).water_per_m3;
  return floor((millionths_of_a_cent + 500000) / 1e6) / 100;
}

static void try_timer(const char *name, int name_width, Timer timer, double peak_mm_per_hour) {
  pool_PoolOrOutOfRange made = pool_Pool_new(&farmhouse, &first_of_may);
  if (made.kind == pool_PoolOrOutOfRange_failed) refused(made.failed);

  Daemon daemon = {.timer = timer, .peak_mm_per_hour = peak_mm_per_hour};
  pool_Report report = pool_Pool_report(&made.ok);
  int clear_days = 0, warm_days = 0;
  double celsius_total = 0;
  for (int day = 0; day < SEASON_DAYS; day++) {
    for (int minute = 0; minute < DAY / MINUTE; minute++) {
      run_minute(&made.ok, &daemon, day, minute, &report);
      if (minute == SWIM_HOUR * 60) {
        clear_days += report.clarity == pool_Clarity_clear;
        warm_days += report.celsius >= WARM_CELSIUS;
        celsius_total += report.celsius;
      }
    }
  }

  // The tap's liters alone would flatter a timer that happens to leave the pool low.
  int64_t net_liters = report.ledger.tap + report.ledger.start - report.liters;
  printf("%-*s %6d %6d %7.1f %6.0f %7.2f %7d %7lld %7.2f %7lld %7.2f\n", name_width, name, clear_days, warm_days,
         celsius_total / SEASON_DAYS, report.cost.kwh, report.cost.electricity / 100.0, daemon.rinses,
         (long long)report.ledger.tap, report.cost.water / 100.0, (long long)net_liters, euros_for_water(net_liters));
  print_pump_trouble(report.pump_time);
  print_missed_sun(daemon.seconds_too_slow_for_roof / HOUR);
  print_full_filter(daemon.most_seconds_full / DAY);
  pool_drop_Pool(&made.ok);
}

int main(int argc, char **argv) {
  static char *samples[] = {"0-24", "10-18", "0-8", "14-18", "4-8,14-18", "14-15", "10-18@70", "0-7@50,10-18@70"};
  char **names = argc > 1 ? argv + 1 : samples;
  int count = argc > 1 ? argc - 1 : (int)(sizeof samples / sizeof *samples);

  // A mistyped timer is refused before anything is printed.
  for (int i = 0; i < count; i++) read_timer(names[i]);

  int name_width = 12;
  for (int i = 0; i < count; i++) {
    if ((int)strlen(names[i]) > name_width) name_width = (int)strlen(names[i]);
  }

  printf("Of %d days at %d:00, how many were clear, and how many were %d C or warmer:\n", SEASON_DAYS, SWIM_HOUR,
         WARM_CELSIUS);
  printf("%-*s %6s %6s %7s %6s %7s %7s %7s %7s %7s %7s\n", name_width, "pump hours", "clear", "warm", "mean C", "kWh",
         "EUR", "rinses", "tap L", "EUR", "net L", "EUR");

  double peak_mm_per_hour = find_peak_mm_per_hour();
  for (int i = 0; i < count; i++) try_timer(names[i], name_width, read_timer(names[i]), peak_mm_per_hour);
  return 0;
}
