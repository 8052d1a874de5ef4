// Tries pump timers on the pool in farmhouse.h, through the weather and prices in summer.h.
//
//     season                  compares a few timers
//     season 11-16 4-7,12-15  compares yours, each a list of the hours when the pump is on
//     season 0-7@50,10-18@70  runs the pump at 50% and then at 70% of its full speed
#include <string.h>

#include "pool.h"

// C would silently drop a fraction where the owner's pool takes a whole number, before the library could refuse it.
// This only works where farmhouse.h is first included, so it has to stay above the files of season/.
#pragma GCC diagnostic push
#pragma GCC diagnostic error "-Wfloat-conversion"
#ifdef __clang__
#pragma GCC diagnostic error "-Wliteral-conversion"
#endif
#include "farmhouse.h"
#pragma GCC diagnostic pop

#include "season/calls.h"
#include "season/daemon.h"
#include "season/rinse.h"
#include "season/table.h"
#include "season/timer.h"
#include "summer.h"

// One timer's season, as far as it has got.
typedef struct {
  pool_Pool pool;
  pool_Report report;
  Daemon daemon;
  Tally tally;
} Season;

static Season new_season(Timer timer, double peak_mm_per_hour) {
  Season season = {.pool = new_pool(&farmhouse, &first_of_may), .daemon = new_daemon(timer, peak_mm_per_hour)};
  season.report = pool_Pool_report(&season.pool);
  return season;
}

// Lets a command's time pass, and tallies it.
static void carry_out(Season *season, const Command *command, const pool_Weather *weather, const pool_Tariff *tariff) {
  time_full_filter(&season->tally, command, &season->report);
  time_missed_sun(&season->tally, command);

  int64_t waste_before = season->report.ledger.waste;
  pool_Controls controls = controls_of(command);
  advance(&season->pool, command->seconds, weather, tariff, &controls, &season->report);
  count_rinse(&season->tally, command, season->report.ledger.waste > waste_before);
}

static void run_minute(Season *season, int day, int minute) {
  int hour = minute / 60;
  pool_Weather weather = weather_at(day, minute / 60.0);
  pool_Tariff tariff = tariff_at(day, hour);
  plan_minute(&season->daemon, hour, &season->pool, &season->report);

  for (int seconds_left = MINUTE; seconds_left > 0;) {
    Command command = next_command(&season->daemon, hour, seconds_left, &weather, &season->pool, &season->report);
    carry_out(season, &command, &weather, &tariff);
    seconds_left -= command.seconds;
  }
}

static void try_timer(const char *name, int name_width, Timer timer, double peak_mm_per_hour) {
  Season season = new_season(timer, peak_mm_per_hour);
  for (int day = 0; day < SEASON_DAYS; day++) {
    for (int minute = 0; minute < DAY / MINUTE; minute++) {
      run_minute(&season, day, minute);
      if (minute == SWIM_HOUR * 60) tally_swim(&season.tally, &season.report);
    }
  }

  print_row(name, name_width, &season.tally, &season.report);
  pool_drop_Pool(&season.pool);
}

int main(int argc, char **argv) {
  static char *samples[] = {"0-24", "10-18", "0-8", "14-18", "4-8,14-18", "14-15", "10-18@70", "0-7@50,10-18@70"};
  char **names = argc > 1 ? argv + 1 : samples;
  int count = argc > 1 ? argc - 1 : (int)(sizeof samples / sizeof *samples);

  // A mistyped timer is refused before anything is printed.
  for (int i = 0; i < count; i++) read_timer(names[i]);

  int name_width = 12;
  for (int i = 0; i < count; i++) {
    if ((int)strlen(names[i]) > name_width) name_width = (int)strlen(names[i]);
  }

  print_heading(name_width);
  double peak_mm_per_hour = find_peak_mm_per_hour();
  for (int i = 0; i < count; i++) try_timer(names[i], name_width, read_timer(names[i]), peak_mm_per_hour);
  return 0;
}
