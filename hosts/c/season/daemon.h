// Plays the daemon's part, which is to set the pump, the valves and the tap from the timer and the last report.
#ifndef SEASON_DAEMON_H
#define SEASON_DAEMON_H

#include "../farmhouse.h"
#include "calls.h"
#include "rinse.h"
#include "timer.h"

typedef struct {
  Timer timer;
  double reserve_liters;  // What a rinse has to leave above the skimmer.
  Rinse rinse;
  bool is_filling;
} Daemon;

// What the daemon does next, and for how long.
typedef struct {
  int seconds;
  pool_FilterValve valve;
  int speed;  // It's 0 to turn the pump off.
  bool tap_open, roof_open;
  bool is_too_slow_for_roof;  // The sun is useful, but too little flow keeps the roof shut.
} Command;

static pool_Controls controls_of(const Command *command) {
  return (pool_Controls){
    .pump_on = command->speed > 0,
    .intakes = skimmer_alone,
    .filter_valve = command->valve,
    .roof_open = command->roof_open,
    .tap_open = command->tap_open,
    .speed_percent = command->speed,
  };
}

static Daemon new_daemon(Timer timer, double peak_mm_per_hour) {
  return (Daemon){.timer = timer, .reserve_liters = reserve_liters_for(peak_mm_per_hour)};
}

// ---- The roof ----

enum {
  // Water this warm is warm enough to swim in. More heat would evaporate it faster than a rinse's reserve allows for.
  WARM_ENOUGH_CELSIUS = 30,
  // The way over the roof takes flow from the filter, so the panels have to gain more than this to be worth it.
  USEFUL_WATTS_PER_M2 = 100,
};

static bool is_roof_worth_it(const pool_Weather *weather, double pool_celsius) {
  double watts_per_m2 = farmhouse.panels.efficiency * weather->sun_watts_per_m2 -
                        farmhouse.panels.loss_watts_per_m2_kelvin * (pool_celsius - weather->air_celsius);
  return farmhouse.panels.area_m2 > 0 && pool_celsius < WARM_ENOUGH_CELSIUS && watts_per_m2 > USEFUL_WATTS_PER_M2;
}

// A trickle over the roof would all but stop the filtering.
static bool is_enough_for_roof(double roof_m3h, double direct_m3h) { return roof_m3h >= direct_m3h / 4; }

static void open_roof_if_in_reach(Command *command, pool_Pool *pool) {
  // A dry pump isn't too slow. Its roof stays shut, or it might be blocked as soon as it primes.
  double direct_m3h = flow_m3h(pool, command->valve, command->speed, false);
  if (direct_m3h <= 0) return;

  command->roof_open = is_enough_for_roof(flow_m3h(pool, command->valve, command->speed, true), direct_m3h);
  command->is_too_slow_for_roof = !command->roof_open;
}

// ---- The tap ----

// If a refill stopped as soon as a rinse could begin, a tight pool would spend nearly all of it on settling.
enum { WORTHWHILE_RINSE_SECONDS = 30 };

static bool has_room_for_a_minute_of_tap(const pool_Report *last) {
  return last->liters + farmhouse.tap_liters_per_minute <= farmhouse.basin.rim_mm * farmhouse.basin.surface_m2;
}

// A refill begins at the warning, and goes a third of the way to the rim, which leaves room for rain.
static bool should_fill(bool was_filling, const pool_Report *last) {
  pool_Basin basin = farmhouse.basin;
  int64_t top_up_mm = basin.refill_mm + (basin.rim_mm - basin.refill_mm) / 3;
  return has_room_for_a_minute_of_tap(last) && (last->warnings.refill || (was_filling && last->level_mm < top_up_mm));
}

// ---- Each minute ----

// Decides, at the start of a minute, whether to refill and whether to begin a rinse.
static void plan_minute(Daemon *daemon, int hour, pool_Pool *pool, const pool_Report *last) {
  bool wants_rinse = daemon->timer.speed[hour] > 0 && last->warnings.rinse_filter && !is_under_way(&daemon->rinse);
  bool fills_for_rinse = wants_rinse && daemon->is_filling && has_room_for_a_minute_of_tap(last) &&
                         !can_rinse_for(WORTHWHILE_RINSE_SECONDS, daemon->reserve_liters, pool, last);
  daemon->is_filling = fills_for_rinse || should_fill(daemon->is_filling, last);
  if (wants_rinse && !daemon->is_filling) daemon->rinse = new_rinse();
}

// A rinse goes a second at a time, so that the level can be watched. Otherwise the timer has the rest of the minute.
static Command next_command(Daemon *daemon, int hour, int seconds_left, const pool_Weather *weather, pool_Pool *pool,
                            const pool_Report *last) {
  if (cut_short_if_low(&daemon->rinse, daemon->reserve_liters, pool, last)) {
    // The refill doesn't wait for the warning, since a low mark may not have been reached.
    daemon->is_filling = has_room_for_a_minute_of_tap(last);
  }

  bool tap_open = daemon->is_filling;
  if (is_under_way(&daemon->rinse)) {
    return (Command){.seconds = 1, .valve = next_second(&daemon->rinse), .speed = FULL_SPEED, .tap_open = tap_open};
  }

  int speed = daemon->timer.speed[hour];
  Command command = {.seconds = seconds_left, .valve = pool_FilterValve_filter, .speed = speed, .tap_open = tap_open};
  if (speed > 0 && is_roof_worth_it(weather, last->celsius)) open_roof_if_in_reach(&command, pool);
  return command;
}

#endif
