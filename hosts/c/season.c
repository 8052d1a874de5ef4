// Tries pump timers against a made-up summer in inland Spain, from May to September.
//
//     season                  compares a few timers
//     season 11-16 4-7,12-15  compares yours, each a list of the hours when the pump is on
//
// It plays the daemon's part: each minute it reads the weather and the tariff, sets the valves and
// the pump from the last report, and tells the library.
#include <math.h>
#include <stdio.h>
#include <stdlib.h>

#include "farmhouse.h"

enum { SEASON_DAYS = 153, RINSE_MINUTES = 3, SWIM_HOUR = 17, WARM_CELSIUS = 26 };

// ---- The summer. Replace these two functions with your own records. ----

static pool_Weather weather_at(int day, double hour) {
  double midsummer = sin(M_PI * (day + 25) / 215);
  double afternoon = cos(2 * M_PI * (hour - 17) / 24);
  double daylight_hours = 13.3 + 1.6 * cos(2 * M_PI * (day - 51) / 200);
  double from_noon = (hour - 14.2) / daylight_hours;  // The sun is highest after 14:00 in Spain.
  bool is_stormy = day % 41 == 12, is_calima = day % 37 >= 35;
  double clear_sun = fabs(from_noon) < 0.5 ? (30 + 60 * daylight_hours) * cos(M_PI * from_noon) : 0;

  return (pool_Weather){
    .air_celsius = 10 + 17 * midsummer + 7 * afternoon + (is_calima ? 3 : is_stormy ? -5 : 0),
    .humidity_percent = is_stormy ? 85 : 65 - 20 * midsummer - 18 * afternoon,
    .wind_m_per_second = is_stormy ? 2.5 : 0.8 + 0.4 * afternoon,
    .sun_watts_per_m2 = clear_sun * (is_stormy ? 0.3 : is_calima ? 0.7 : 0.92),
    .rain_mm_per_hour = is_stormy && hour >= 16 && hour < 19 ? 8 : 0,
    .dust_mg_per_m2_hour = is_calima ? 100 : 8,
  };
}

// The three periods of Spain's household tariff. The first of May is taken to be a Saturday.
static pool_Tariff tariff_at(int day, int hour) {
  bool is_cheap = day % 7 < 2 || hour < 8;
  bool is_peak = (hour >= 10 && hour < 14) || (hour >= 18 && hour < 22);
  return (pool_Tariff){.electricity_per_kwh = is_cheap ? 9000 : is_peak ? 24000 : 15000, .water_per_m3 = 180000};
}

// ---- The daemon ----

typedef struct {
  bool is_on[24];
} Timer;

typedef struct {
  Timer timer;
  int rinse_minutes_left;
  int rinses;
  bool is_filling;
} Daemon;

static bool is_roof_worth_it(const pool_Weather *weather, double pool_celsius) {
  double watts_per_m2 = farmhouse.panels.efficiency * weather->sun_watts_per_m2 -
                        farmhouse.panels.loss_watts_per_m2_kelvin * (pool_celsius - weather->air_celsius);
  return pool_celsius < 30 && watts_per_m2 > 100;
}

// A refill begins at the warning, and goes a third of the way to the rim, which leaves room for rain.
static bool should_fill(bool was_filling, const pool_Report *last) {
  pool_Basin basin = farmhouse.basin;
  int64_t top_up_mm = basin.refill_mm + (basin.rim_mm - basin.refill_mm) / 3;
  bool has_room_for_a_minute = last->liters + farmhouse.tap_liters_per_minute <= basin.rim_mm * basin.surface_m2;
  return has_room_for_a_minute && (last->warnings.refill || (was_filling && last->level_mm < top_up_mm));
}

// Chooses the controls for the next minute.
static pool_Controls decide(Daemon *daemon, int hour, const pool_Weather *weather, const pool_Report *last) {
  bool is_due = daemon->timer.is_on[hour];
  daemon->is_filling = should_fill(daemon->is_filling, last);
  if (is_due && last->warnings.rinse_filter && !daemon->is_filling && daemon->rinse_minutes_left == 0) {
    daemon->rinse_minutes_left = RINSE_MINUTES;
    daemon->rinses++;
  }

  bool is_rinsing = daemon->rinse_minutes_left > 0;
  if (is_rinsing) daemon->rinse_minutes_left--;
  return (pool_Controls){
    .pump_on = is_due || is_rinsing,
    .intakes = {.skimmer = true},
    .filter_valve = is_rinsing ? pool_FilterValve_rinse : pool_FilterValve_filter,
    .roof_open = is_roof_worth_it(weather, last->celsius),
    .tap_open = daemon->is_filling,
  };
}

// ---- Trying a timer ----

static _Noreturn void refused(pool_OutOfRange why) {
  pool_Str field = pool_Field_label(why.field);
  fprintf(stderr, "season: %.*s has to be from %g to %g\n", (int)field.size, field.data, why.low, why.high);
  exit(1);
}

// Without this, the owner would blame the timer for what the pool's equipment did.
static void print_pump_trouble(pool_PumpTime time) {
  if (time.no_suction_seconds == 0 && time.blocked_seconds == 0) return;
  printf("  The pump ran dry for %.0f minutes, and was blocked for %.0f.\n", ceil(time.no_suction_seconds / 60.0),
         ceil(time.blocked_seconds / 60.0));
}

static void try_timer(const char *name, Timer timer) {
  pool_PoolOrOutOfRange made = pool_Pool_new(&farmhouse, &first_of_may);
  if (made.kind == pool_PoolOrOutOfRange_failed) refused(made.failed);

  Daemon daemon = {.timer = timer};
  pool_Report report = pool_Pool_report(&made.ok);
  int clear_days = 0, warm_days = 0;
  double celsius_total = 0;
  for (int day = 0; day < SEASON_DAYS; day++) {
    for (int minute = 0; minute < DAY / MINUTE; minute++) {
      pool_Weather weather = weather_at(day, minute / 60.0);
      pool_Tariff tariff = tariff_at(day, minute / 60);
      pool_Controls controls = decide(&daemon, minute / 60, &weather, &report);
      pool_ReportOrOutOfRange result = pool_Pool_advance(&made.ok, MINUTE, &weather, &tariff, &controls);
      if (result.kind == pool_ReportOrOutOfRange_failed) refused(result.failed);
      report = result.ok;

      if (minute == SWIM_HOUR * 60) {
        clear_days += report.clarity == pool_Clarity_clear;
        warm_days += report.celsius >= WARM_CELSIUS;
        celsius_total += report.celsius;
      }
    }
  }

  printf("%-12s %6d %6d %7.1f %6.0f %7.2f %7d %7lld %7.2f\n", name, clear_days, warm_days,
         celsius_total / SEASON_DAYS, report.cost.kwh, report.cost.electricity / 100.0, daemon.rinses,
         (long long)report.ledger.tap, report.cost.water / 100.0);
  print_pump_trouble(report.pump_time);
  pool_drop_Pool(&made.ok);
}

static Timer read_timer(const char *text) {
  Timer timer = {0};
  for (const char *rest = text;; rest++) {
    int from, to, size;
    if (sscanf(rest, "%2d-%2d%n", &from, &to, &size) != 2 || from < 0 || from > 23 || to < 0 || to > 24) break;

    // A span such as 22-6 runs past midnight.
    for (int hour = from; hour < (to < from ? to + 24 : to); hour++) timer.is_on[hour % 24] = true;
    rest += size;
    if (*rest == '\0') return timer;
    if (*rest != ',') break;
  }

  fprintf(stderr, "season: \"%s\" isn't a timer. Write hours from 0 to 24, as in 11-16 or 4-7,12-15.\n", text);
  exit(2);
}

int main(int argc, char **argv) {
  static char *samples[] = {"0-24", "10-18", "0-8", "14-18", "4-8,14-18", "14-15"};
  char **names = argc > 1 ? argv + 1 : samples;
  int count = argc > 1 ? argc - 1 : (int)(sizeof samples / sizeof *samples);

  // A mistyped timer is refused before anything is printed.
  for (int i = 0; i < count; i++) read_timer(names[i]);

  printf("Of %d days at %d:00, how many were clear, and how many were %d C or warmer:\n", SEASON_DAYS, SWIM_HOUR,
         WARM_CELSIUS);
  printf("%-12s %6s %6s %7s %6s %7s %7s %7s %7s\n", "pump hours", "clear", "warm", "mean C", "kWh", "EUR", "rinses",
         "tap L", "EUR");
  for (int i = 0; i < count; i++) try_timer(names[i], read_timer(names[i]));
  return 0;
}
