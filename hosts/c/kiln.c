// A small kiln program. It dries three sample boards of two species in a simulated kiln, with two
// mistyped weights and one sensor outage on the way, and then conditions and cools them. The
// schedules and the ending are made up.
//
// Temperatures are in tenths of a degree, and humidity and moisture in tenths of a percent.
#include "drying.h"

#include <math.h>
#include <stdio.h>

#define COUNT(array) (sizeof(array) / sizeof *(array))
#define STAGE(t, h, m) {.climate = {.temperature = t, .humidity = h}, .until = m}

static drying_Stage peroba[] = {STAGE(400, 800, 300), STAGE(500, 600, 200), STAGE(600, 400, 100)};
static drying_Stage imbuia[] = {STAGE(450, 850, 250), STAGE(580, 350, 80)};

static const drying_Schedule schedules[] = {
    {.temperature_limit = 550, .stages = {.data = peroba, .size = COUNT(peroba)}},
    {.temperature_limit = 650, .stages = {.data = imbuia, .size = COUNT(imbuia)}},
};

// The simulated kiln. A real program has its clock, sensors, relays and scale here.

enum { board_count = 3 };

static struct {
  const char *name;
  double dry_grams, moisture, days_to_settle;
} boards[board_count] = {
    {"peroba beam", 4200, 34, 8},
    {"peroba plank", 1500, 19, 3},
    {"imbuia joist", 2600, 27, 5},
};

static drying_Moment now;
static double temperature = 25, humidity = 70;

static double day(void) { return (double)now / (24 * drying_hour); }

static void run_for_a_minute(drying_Equipment relays) {
  double warming = 0.25 * relays.heat - (temperature - 25) * (relays.vent ? 0.006 : 0.003);
  temperature += warming;
  humidity += 0.1 + 0.8 * relays.humidify - 1.0 * relays.vent - 2 * warming;
  humidity = fmin(humidity, 100);  // The rest condenses.

  double equilibrium = humidity * 0.16;
  for (int i = 0; i < board_count; i++) {
    boards[i].moisture += (equilibrium - boards[i].moisture) / (boards[i].days_to_settle * 24 * 60);
  }

  now += drying_minute;
}

static drying_AirReadingOrNone read_air(void) {
  bool is_unplugged = 10.25 <= day() && day() < 10.5;
  if (is_unplugged) return (drying_AirReadingOrNone){.is_some = false};

  drying_Climate air = {.temperature = lround(temperature * 10), .humidity = lround(humidity * 10)};
  return (drying_AirReadingOrNone){.is_some = true, .value = {.climate = air, .taken_at = now}};
}

static int64_t true_weight(int board) {
  return lround(boards[board].dry_grams * (1 + boards[board].moisture / 100));
}

// The second slip is small enough to be believed.
static int64_t read_scale(int board) {
  static int weighings;
  weighings++;
  return true_weight(board) - (weighings == 10 ? 900 : weighings == 20 ? 60 : 0);
}

static bool owner_sees_slip(int board, int64_t grams) { return grams != true_weight(board); }

// The part that calls the library.

static void weigh_wanted_boards(drying_Load *load) {
  for (int i = 0; i < board_count; i++) {
    if (!drying_Load_report(load, i, now).value.needs_weighing) continue;

    int64_t grams = read_scale(i);
    drying_VerdictOrRefusal verdict = drying_Load_weigh(load, i, grams, now);
    if (verdict.kind != drying_VerdictOrRefusal_ok || verdict.ok.kind != drying_Verdict_accepted) {
      printf("day %4.1f  %d g isn't plausible: weigh the %s again\n", day(), (int)grams,
             boards[i].name);
    } else if (owner_sees_slip(i, grams)) {
      drying_Decimal1OrRefusal earlier = drying_Load_take_back(load, i);
      if (earlier.kind != drying_Decimal1OrRefusal_ok) continue;
      printf("day %4.1f  %d g is taken back: the %s is at %.1f%% again\n", day(), (int)grams,
             boards[i].name, earlier.ok / 10.0);
    }
  }
}

static void print_stage(const drying_Load *load, drying_Instructions next) {
  static const char *const phases[] = {
      [drying_Phase_drying] = "drying",
      [drying_Phase_evening_out] = "evening out",
      [drying_Phase_conditioning] = "conditioning",
      [drying_Phase_cooling] = "cooling",
      [drying_Phase_finished] = "finished",
  };

  printf("day %4.1f  %-12s  samples", day(), phases[next.phase]);
  for (int i = 0; i < board_count; i++) {
    printf(" %4.1f%%", drying_Load_report(load, i, now).value.moisture / 10.0);
  }

  printf("  target %.0f C, %.0f%%", next.target.temperature / 10.0, next.target.humidity / 10.0);
  if (next.conditioning_left > 0) {
    printf(" for %.0f h", (double)next.conditioning_left / drying_hour);
  }

  putchar('\n');
}

int main(void) {
  drying_MoistureTest tests[board_count];
  for (int i = 0; i < board_count; i++) {
    tests[i] = (drying_MoistureTest){
        .weight = read_scale(i), .moisture = lround(boards[i].moisture * 10), .weighed_at = now};
  }

  drying_Finish finish = {.min_moisture = 100, .max_moisture = 120, .humidity = 680};
  drying_Ending ending = {
      .floor_moisture = 80,
      .floor_humidity = 500,
      .conditioning_humidity = 850,
      .conditioning_time = 6 * drying_hour,
      .allowed_gain = 15,
      .cooling_rate = 50,
      .unloading_temperature = 350,
  };
  drying_Settings settings = drying_Settings_defaults();
  drying_LoadOrBadLoad begun = drying_Load_new_with_ending(
      (drying_ScheduleSlice){schedules, COUNT(schedules)},
      (drying_MoistureTestSlice){tests, COUNT(tests)}, &finish, &ending, &settings, now);
  if (begun.kind != drying_LoadOrBadLoad_ok) {
    fprintf(stderr, "the load was refused, for reason %d\n", begun.failed.kind);
    return 1;
  }

  drying_Load *load = &begun.ok;
  drying_Instructions last = {.stage = -1};
  while (last.phase != drying_Phase_finished && day() < 100) {
    drying_Instructions next = drying_Load_step(load, read_air(), now);
    if (next.stage != last.stage || next.phase != last.phase) print_stage(load, next);
    if (next.air_fault.is_some != last.air_fault.is_some) {
      printf("day %4.1f  %s\n", day(),
             next.air_fault.is_some ? "an air sensor failed" : "the air sensors are back");
    }

    if (next.is_floor_on != last.is_floor_on) {
      printf("day %4.1f  the floor is %s, and the humidity target is %.0f%%\n", day(),
             next.is_floor_on ? "on" : "off", next.target.humidity / 10.0);
    }

    if (next.weighings_wanted > 0) weigh_wanted_boards(load);
    run_for_a_minute(next.equipment);
    last = next;
  }

  drying_drop_Load(load);
  return last.phase == drying_Phase_finished ? 0 : 1;
}
