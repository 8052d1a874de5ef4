// Runs season.c on many pools that an owner might put in farmhouse.h, and watches every call.
#include "rig.h"

// What has been seen of the season so far.
static struct Seen {
  int64_t seconds_unrinsed, seconds_of_missed_sun;
  // These are of the rinse that's under way, until its sand has settled. The liters include the settling run's.
  int64_t rinse_seconds, settle_seconds, rinse_liters;
  int rinses;
  bool awaits_refill;
} seen;

static void forget_calls(void) { seen = (struct Seen){0}; }

// Past the filter, the pump only has the pipes to push against, so no rinse is as fast as this.
static double settling_liters_per_second(void) {
  pool_Pump pump = farmhouse.pump;
  return sqrt(pump.shutoff_kpa / (pump.shutoff_kpa / pow(pump.max_flow_m3h, 2) + farmhouse.pipes_kpa / 100)) / 3.6;
}

// That's a second of rinsing, 30 of settling, a hot minute's evaporation and 4 liters to spare.
static bool is_enough_to_rinse(int64_t liters) {
  pool_Basin basin = farmhouse.basin;
  double evaporated = summer_peak_mm_per_hour * basin.surface_m2 / 60;
  return liters - basin.skimmer_mm * basin.surface_m2 >= 31 * settling_liters_per_second() + evaporated + 4;
}

static bool can_ever_rinse(void) { return is_enough_to_rinse(farmhouse.basin.rim_mm * farmhouse.basin.surface_m2); }

// A refill may stop a minute's water below the rim. Where that's too little, one rinse can't always follow another.
static bool can_rinse_after_any_refill(void) {
  return is_enough_to_rinse(farmhouse.basin.rim_mm * farmhouse.basin.surface_m2 - farmhouse.tap_liters_per_minute);
}

static bool has_room_for_tap(const pool_Report *report) {
  return farmhouse.basin.rim_mm * farmhouse.basin.surface_m2 - report->liters >= farmhouse.tap_liters_per_minute;
}

static void watch_rinse(const Call *call) {
  const pool_Controls *controls = call->controls;
  bool is_rinsing = controls->pump_on && controls->filter_valve == pool_FilterValve_rinse;
  bool is_settling = controls->pump_on && controls->filter_valve == pool_FilterValve_waste;
  int64_t wasted = call->after->ledger.waste - call->before->ledger.waste;
  seen.rinses += seen.rinse_liters == 0 && wasted > 0;
  seen.rinse_liters += wasted;

  if (is_rinsing) {
    EXPECT_OR(!seen.awaits_refill, "a rinse that ended early was run again with no more water");
    EXPECT_OR(seen.settle_seconds == 0, "a rinse broke into a settling run");
    EXPECT_OR(seen.rinse_seconds > 0 || call->from % MINUTE == 0, "a rinse began within a minute");
    seen.rinse_seconds += call->seconds;
    EXPECT_OR(seen.rinse_seconds <= 3 * MINUTE, "a rinse lasted over three minutes");
  } else if (is_settling) {
    EXPECT_OR(seen.rinse_seconds > 0, "a settling run had no rinse, or lasted too long");
    EXPECT_OR(controls->speed_percent == 100 && !controls->roof_open, "a settling run was slowed, or had the roof open");
    EXPECT_OR(controls->intakes.skimmer && !controls->intakes.wall && !controls->intakes.floor_drain,
              "a settling run didn't draw through the skimmer alone");
    if (seen.settle_seconds == 0 && seen.rinse_seconds < 3 * MINUTE) {
      EXPECT_OR(!is_enough_to_rinse(call->before->liters), "a rinse ended early with water to spare");
      EXPECT_OR(controls->tap_open == has_room_for_tap(call->before),
                "a rinse that ended early didn't begin a refill");
      seen.awaits_refill = true;
    }

    seen.settle_seconds += call->seconds;
    EXPECT_OR(seen.settle_seconds <= 30, "a settling run lasted over 30 seconds");
    if (seen.settle_seconds == 30) seen.rinse_seconds = seen.settle_seconds = seen.rinse_liters = 0;
  } else {
    EXPECT_OR(seen.rinse_seconds == 0, "a rinse wasn't followed at once by 30 seconds of settling");
    EXPECT_OR(wasted == 0, "water went to waste with no rinse or settling run");
  }

  if (call->after->liters > call->before->liters) seen.awaits_refill = false;
}

// It tries both ways on a copy of the pool, as that is at the start of the call.
static void watch_roof(const Call *call) {
  pool_Pool pool = *call->pool_before;
  pool_Controls shut = *call->controls, open = *call->controls;
  shut.roof_open = false;
  open.roof_open = true;
  pool_Report direct = pool_Pool_advance(&pool, 0, call->weather, &(pool_Tariff){0}, &shut).ok;
  pool_Report by_roof = pool_Pool_advance(&pool, 0, call->weather, &(pool_Tariff){0}, &open).ok;

  bool is_wanted = direct.pump.state == pool_PumpState_pumping && is_roof_worth_it(call->weather, direct.celsius);
  EXPECT_OR(call->controls->roof_open == (is_wanted && 4 * by_roof.pump.flow_m3h >= direct.pump.flow_m3h),
            "the roof wasn't open just when the sun and the flow were enough");
  if (is_wanted && !call->controls->roof_open) seen.seconds_of_missed_sun += call->seconds;
}

static void watch_call(const Call *call) {
  const pool_Controls *controls = call->controls;
  const pool_Report *before = call->before, *after = call->after;
  if (controls->pump_on && controls->filter_valve == pool_FilterValve_filter) watch_roof(call);
  if (call->from % MINUTE == 0 && before->warnings.refill) {
    EXPECT_OR(controls->tap_open == has_room_for_tap(before), "the refill warning didn't open the tap");
  }

  seen.seconds_unrinsed = after->warnings.rinse_filter ? seen.seconds_unrinsed + call->seconds : 0;
  if (after->ledger.waste > before->ledger.waste && !can_rinse_after_any_refill()) seen.seconds_unrinsed = 0;
  EXPECT_OR(after->ledger.overflow - before->ledger.overflow <= after->ledger.rain - before->ledger.rain,
            "tap water went over the rim");
  EXPECT_OR(seen.seconds_unrinsed < 2 * DAY || !can_ever_rinse(), "a full filter wasn't rinsed for two days");
  EXPECT_OR(after->pump_time.no_suction_seconds == 0, "the pump ran dry");
  EXPECT_OR(after->pump_time.blocked_seconds == 0, "the pump ran blocked");
  EXPECT_OR(after->level_mm >= farmhouse.basin.skimmer_mm, "the skimmer was uncovered");
  EXPECT_OR(controls->filter_valve != pool_FilterValve_rinse || controls->speed_percent == 100, "a rinse was slowed");
  watch_rinse(call);
}

static void watch_season(char *timer) {
  run_season(timer);
  EXPECT_OR(printed.rinses == seen.rinses, "the row doesn't count once each rinse that sent water to waste");

  int hours = 0;
  bool has_line = sscanf(printed.lines, " The pump was too slow for the roof during %d", &hours) == 1;
  EXPECT_OR(has_line == (seen.seconds_of_missed_sun >= HOUR) && hours == seen.seconds_of_missed_sun / HOUR,
            "the hours when the pump was too slow for the roof are wrong");
}

static void use_farmhouse_with(int64_t surface_m2, int64_t refill_mm) {
  use_farmhouse();
  farmhouse.basin.surface_m2 = surface_m2;
  farmhouse.basin.refill_mm = refill_mm;
  first_of_may.liters = 1400 * surface_m2;
}

static void test_farmhouse_with(int64_t surface_m2, int64_t refill_mm) {
  use_farmhouse_with(surface_m2, refill_mm);
  char *timers[] = {"10-18", "0-24", "0-8"};
  for (int i = 0; i < 3; i++) {
    watch_season(timers[i]);
    EXPECT_OR(seen.rinses > 0, "the filter was never rinsed");
  }
}

// The tap can keep up with the sun, and there's enough water between the mark and the skimmer for a rinse.
static void draw_pool(int64_t mm_above_mark) {
  int64_t surface_m2 = draw(15, 100), rim_mm = draw(700, 2500), refill_mm = rim_mm - mm_above_mark;
  farmhouse = (pool_Design){
    .basin = {.surface_m2 = surface_m2, .rim_mm = rim_mm, .skimmer_mm = refill_mm - draw(50, 100), .refill_mm = refill_mm},
    .pump = {.shutoff_kpa = draw(120, 200), .shutoff_watts = 500, .max_flow_m3h = draw(12, 20), .max_flow_watts = 900},
    .pipes_kpa = 60,
    .filter = {.clean_kpa = 30, .full_kpa = 100, .capacity_grams = draw(100, 400), .trapped_share = 0.8,
               .rinse_liters = draw(200, 600)},
    .panels = {.area_m2 = draw(0, 40), .efficiency = 0.8, .loss_watts_per_m2_kelvin = 18, .pipes_kpa = 30, .height_m = 4},
    .tap_liters_per_minute = surface_m2 * draw(30, 100) / 100.0,
    .tap_celsius = 18,
  };
  first_of_may = (pool_Start){.liters = draw(refill_mm, rim_mm) * surface_m2, .celsius = 18};
}

static void test_drawn_pools(void) {
  seed_draws(0x1330e);
  char *timers[] = {"0-24", "10-18", "22-6"};
  const int64_t mm_above_mark[] = {0, 1, 2, 20, 60, 150, 300};
  for (int i = 0; i < 42; i++) {
    draw_pool(mm_above_mark[i % 7]);
    watch_season(timers[i % 3]);
  }
}

// At its mark, this has from 1 to 300 liters above the skimmer, where a whole rinse takes about 500. The smallest
// can't spare a second even at the rim, and the slowest taps give less than a liter in a minute.
static void draw_tight_pool(int64_t surface_m2, int64_t mm_below_mark, int64_t mm_above_mark) {
  draw_pool(mm_above_mark);
  pool_Basin *basin = &farmhouse.basin;
  basin->surface_m2 = surface_m2;
  basin->skimmer_mm = basin->refill_mm - mm_below_mark;
  farmhouse.filter.capacity_grams = surface_m2 * draw(3, 12);
  farmhouse.tap_liters_per_minute = surface_m2 * draw(10, 100) / 100.0;
  first_of_may.liters = draw(basin->refill_mm, basin->rim_mm) * surface_m2;
  first_of_may.dust.in_filter_grams = farmhouse.filter.capacity_grams * draw(0, 3);
}

static void test_drawn_tight_pools(void) {
  seed_draws(0x89aafdacc492);
  char *timers[] = {"0-24", "10-18", "22-6"};
  const int64_t surfaces_m2[] = {12, 1, 2, 6, 32, 100}, mm_above_mark[] = {150, 0, 2, 20};
  for (int i = 0; i < 48; i++) {
    int64_t surface_m2 = surfaces_m2[i % 6];
    draw_tight_pool(surface_m2, i < 24 ? draw(1, 300 / surface_m2) : 1, mm_above_mark[i / 6 % 4]);
    watch_season(timers[draw(0, 2)]);
  }
}

// As the filter clogs, the first three miss just under an hour of sun, just over, and over half of it. The fourth only
// ever gets a trickle, and the last is out of reach.
static void test_high_roofs(void) {
  const double heights_m[] = {13.508, 13.51, 14, 16.3, 17};
  for (size_t i = 0; i < sizeof heights_m / sizeof *heights_m; i++) {
    use_farmhouse_with(32, 1350);
    farmhouse.panels.height_m = heights_m[i];
    watch_season("10-18");
  }
}

// Every other pool is tight. Each runs at one speed all day, and may run at another in the sun.
static void test_drawn_speeds(void) {
  seed_draws(0xafaed45d69fa);
  for (int i = 0; i < 24; i++) {
    if (i % 2) draw_tight_pool(12, draw(1, 25), 150);
    else draw_pool(150);
    farmhouse.pump.fixed_watts = draw(0, 500);
    farmhouse.filter.rinse_flow_m3h = draw(0, 8);
    farmhouse.panels.height_m = draw(0, 12);

    char timer[32];
    int slow = draw(20, 70), fast = draw(20, 100);
    snprintf(timer, sizeof timer, "0-24@%d,11-16@%d", slow, fast);
    watch_season(timer);
  }
}

// Watches ten minutes of a hot afternoon, from every level between 10 liters above the skimmer and the most.
static void watch_every_level(const char *timer, int64_t most_liters) {
  int rinses = 0;
  for (int64_t liters = 10; liters <= most_liters; liters++) {
    first_of_may.liters = farmhouse.basin.skimmer_mm * farmhouse.basin.surface_m2 + liters;
    first_of_may.celsius = 29;
    Tally tally = run_minutes(timer, 80, 15 * 60 - 1, 10);
    EXPECT_OR(tally.rinses == seen.rinses, "a rinse and its settling run weren't counted once");
    EXPECT_OR(tally.seconds_too_slow_for_roof == seen.seconds_of_missed_sun, "the seconds of missed sun are wrong");
    rinses += seen.rinses;
  }

  EXPECT_OR(rinses > 0, "the filter was never rinsed");
}

// These rinses end at every second, so their settling runs cross a minute's end, and the timer's, at every point.
static void test_rinses_of_every_length(void) {
  const int64_t surfaces_m2[] = {4, 32, 100};
  for (int i = 0; i < 3; i++) {
    use_farmhouse_with(surfaces_m2[i], 1321);
    first_of_may.dust.in_filter_grams = 200;
    watch_every_level("10-15", 700);
    watch_every_level("0-24", 700);
    watch_every_level("0-24@40", 700);
  }

  // A second's rinsing through this much dust is under a liter, so only the settling run may send water to waste.
  use_farmhouse_with(100, 1321);
  first_of_may.dust.in_filter_grams = 100000;
  watch_every_level("0-24", 200);

  // Here a whole rinse can end above the mark, and several liters evaporate before the tap opens a minute later.
  use_farmhouse_with(800, 1321);
  farmhouse.pump.max_flow_m3h = 100;
  farmhouse.pipes_kpa = 0;
  farmhouse.tap_liters_per_minute = 100;
  first_of_may.dust.in_filter_grams = 200;
  watch_every_level("0-24", 3500);
}

int main(void) {
  test_drawn_pools();
  test_drawn_tight_pools();
  test_farmhouse_with(12, 1350);
  test_farmhouse_with(6, 1350);
  test_farmhouse_with(32, 1330);
  test_farmhouse_with(32, 1321);
  test_high_roofs();
  test_drawn_speeds();
  test_rinses_of_every_length();
}
