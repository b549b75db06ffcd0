// Tests what only a C caller can show: that each call works across the boundary, that wild numbers
// come back as answers and not as aborts, and that a very large load is handled.
#include "drying.h"

#include <stdio.h>
#include <stdlib.h>
#include <string.h>

#define CHECK(condition)                                                      \
  do {                                                                        \
    if (!(condition)) {                                                       \
      fprintf(stderr, "%s:%d: failed: %s\n", __FILE__, __LINE__, #condition); \
      exit(1);                                                                \
    }                                                                         \
  } while (0)

static const drying_Finish finish = {.min_moisture = 100, .max_moisture = 120, .humidity = 680};

// It has the longest conditioning and the slowest cooling that there can be.
static const drying_Ending longest_ending = {
    .floor_moisture = 80,
    .floor_humidity = 500,
    .conditioning_humidity = 850,
    .conditioning_time = INT64_C(7) * 86400 * 1000000,
    .allowed_gain = 15,
    .cooling_rate = 1,
    .unloading_temperature = -200,
};

// One sample at 31%, which weighs 2 kg oven-dry. The arguments are on the stack, so the load has
// to keep its own copies.
static drying_LoadOrBadLoad begin(int64_t second_stage_humidity) {
  drying_Stage stages[] = {
      {.climate = {.temperature = 400, .humidity = 800}, .until = 300},
      {.climate = {.temperature = 600, .humidity = second_stage_humidity}, .until = 100},
  };
  drying_Schedule schedule = {.temperature_limit = 500, .stages = {.data = stages, .size = 2}};
  drying_MoistureTest test = {.weight = 2620, .moisture = 310, .weighed_at = 0};
  drying_Settings settings = drying_Settings_defaults();
  return drying_Load_new((drying_ScheduleSlice){&schedule, 1}, (drying_MoistureTestSlice){&test, 1},
                         &finish, &settings, 0);
}

static drying_Load new_load(void) {
  drying_LoadOrBadLoad begun = begin(500);
  CHECK(begun.kind == drying_LoadOrBadLoad_ok);
  return begun.ok;
}

static drying_Instructions step(drying_Load *load, int64_t temperature, int64_t humidity,
                                drying_Moment now) {
  drying_Climate climate = {.temperature = temperature, .humidity = humidity};
  drying_AirReadingOrNone air = {.is_some = true, .value = {.climate = climate, .taken_at = now}};
  return drying_Load_step(load, air, now);
}

static void a_bad_schedule_is_pointed_out(int64_t wild) {
  drying_LoadOrBadLoad begun = begin(wild);
  CHECK(begun.kind == drying_LoadOrBadLoad_failed && begun.failed.kind == drying_BadLoad_bad_plan);
  CHECK(begun.failed.bad_plan.kind == drying_BadPlan_bad_schedule);

  drying_BadSchedule bad = begun.failed.bad_plan.bad_schedule;
  CHECK(bad.index == 0);
  CHECK(bad.flaw.kind == drying_Flaw_impossible_stage && bad.flaw.impossible_stage == 1);
}

static void a_failed_sensor_turns_off_the_heat(int64_t wild) {
  drying_Load load = new_load();
  CHECK(step(&load, 250, 800, 0).equipment.heat);
  CHECK(!step(&load, wild, 800, 0).equipment.heat);
  CHECK(!step(&load, 250, wild, 0).equipment.heat);
  CHECK(step(&load, 250, 800, 0).equipment.heat);

  drying_Instructions next = drying_Load_step(&load, (drying_AirReadingOrNone){0}, 0);
  CHECK(!next.equipment.heat);
  CHECK(next.air_fault.is_some && next.air_fault.value == drying_AirFault_no_reading);
  drying_drop_Load(&load);
}

static void a_garbled_time_on_a_reading_turns_off_the_heat(void) {
  drying_Load load = new_load();
  CHECK(step(&load, 250, 800, 0).equipment.heat);

  drying_AirReading air = {.climate = {.temperature = 250, .humidity = 800}, .taken_at = INT64_MIN};
  drying_Instructions next = drying_Load_step(&load, (drying_AirReadingOrNone){true, air}, 0);
  CHECK(!next.equipment.heat);
  CHECK(next.air_fault.is_some && next.air_fault.value == drying_AirFault_stale);
  drying_drop_Load(&load);
}

static void a_wild_weight_is_doubted_until_a_retest(int64_t wild) {
  drying_Load load = new_load();
  drying_VerdictOrRefusal verdict = drying_Load_weigh(&load, 0, wild, 0);
  CHECK(verdict.kind == drying_VerdictOrRefusal_ok);
  CHECK(verdict.ok.kind == drying_Verdict_weigh_again);
  CHECK(step(&load, 250, 800, 0).weighings_wanted == 1);

  drying_MoistureTest test = {.weight = 2500, .moisture = wild, .weighed_at = 0};
  CHECK(drying_Load_retest(&load, 0, &test, 0).kind == drying_NothingOrRefusal_failed);
  test.moisture = 320;
  CHECK(drying_Load_retest(&load, 0, &test, 0).kind == drying_NothingOrRefusal_ok);
  CHECK(step(&load, 250, 800, 0).weighings_wanted == 0);
  drying_drop_Load(&load);
}

static void a_retest_may_be_dated_an_hour_after_the_call(void) {
  drying_Load load = new_load();
  drying_Moment now = 24 * drying_hour;
  drying_MoistureTest test = {.weight = 2620, .moisture = 310, .weighed_at = now + drying_hour};
  CHECK(drying_Load_retest(&load, 0, &test, now).kind == drying_NothingOrRefusal_ok);

  drying_NothingOrRefusal answer = drying_Load_retest(&load, 0, &test, now - 1);
  CHECK(answer.kind == drying_NothingOrRefusal_failed && answer.failed == drying_Refusal_bad_test);
  drying_drop_Load(&load);
}

// This goes by the structs' sizes, so that it covers a field that's added later.
static void no_number_from_a_sensor_or_a_person_aborts(int64_t wild) {
  drying_Load load = new_load();
  for (size_t at = 0; at < sizeof(drying_MoistureTest); at += sizeof wild) {
    drying_MoistureTest test = {.weight = 2620, .moisture = 310, .weighed_at = 0};
    memcpy((char *)&test + at, &wild, sizeof wild);
    bool is_taken = drying_Load_retest(&load, 0, &test, 0).kind == drying_NothingOrRefusal_ok;
    CHECK(is_taken == (test.weight == INT64_MAX));  // No board is too heavy.
  }

  for (size_t at = 0; at < sizeof(drying_AirReading); at += sizeof wild) {
    drying_AirReading air = {.climate = {.temperature = 250, .humidity = 800}, .taken_at = 0};
    CHECK(drying_Load_step(&load, (drying_AirReadingOrNone){true, air}, 0).equipment.heat);
    memcpy((char *)&air + at, &wild, sizeof wild);
    CHECK(!drying_Load_step(&load, (drying_AirReadingOrNone){true, air}, 0).equipment.heat);
  }

  drying_drop_Load(&load);
}

static void a_wild_number_anywhere_is_a_bad_ending(int64_t wild) {
  drying_Stage stage = {.climate = {.temperature = 400, .humidity = 800}, .until = 100};
  drying_Schedule schedule = {.temperature_limit = 500, .stages = {.data = &stage, .size = 1}};
  drying_MoistureTest test = {.weight = 2620, .moisture = 310, .weighed_at = 0};
  drying_Settings settings = drying_Settings_defaults();
  for (size_t at = 0; at < sizeof(drying_Ending); at += sizeof wild) {
    drying_Ending ending = longest_ending;
    memcpy((char *)&ending + at, &wild, sizeof wild);
    drying_LoadOrBadLoad begun = drying_Load_new_with_ending(
        (drying_ScheduleSlice){&schedule, 1}, (drying_MoistureTestSlice){&test, 1}, &finish,
        &ending, &settings, 0);
    CHECK(begun.kind == drying_LoadOrBadLoad_failed);
    CHECK(begun.failed.kind == drying_BadLoad_bad_ending);
  }
}

static void phases_and_refusals_keep_their_numbers(void) {
  CHECK(drying_Phase_drying == 0 && drying_Phase_evening_out == 1 && drying_Phase_finished == 2);
  CHECK(drying_Phase_conditioning == 3 && drying_Phase_cooling == 4);
  CHECK(drying_BadLoad_bad_plan == 0 && drying_BadLoad_bad_settings == 1);
  CHECK(drying_BadLoad_no_samples == 2 && drying_BadLoad_bad_test == 3);
  CHECK(drying_BadLoad_bad_ending == 4);
  CHECK(drying_Refusal_unknown_sample == 0 && drying_Refusal_already_finished == 1);
  CHECK(drying_Refusal_bad_test == 2 && drying_Refusal_nothing_to_take_back == 3);
}

static bool refuses_to_take_back(drying_Load *load, int64_t index, drying_Refusal reason) {
  drying_Decimal1OrRefusal answer = drying_Load_take_back(load, index);
  return answer.kind == drying_Decimal1OrRefusal_failed && answer.failed == reason;
}

static void a_mistyped_weight_is_taken_back_once(void) {
  drying_Load load = new_load();
  drying_Moment now = 24 * drying_hour;
  CHECK(drying_Load_weigh(&load, 0, 2520, now).ok.accepted == 260);
  CHECK(drying_Load_weigh(&load, 0, 2580, now).ok.kind == drying_Verdict_weigh_again);

  drying_Decimal1OrRefusal earlier = drying_Load_take_back(&load, 0);
  CHECK(earlier.kind == drying_Decimal1OrRefusal_ok && earlier.ok == 310);
  CHECK(refuses_to_take_back(&load, 0, drying_Refusal_nothing_to_take_back));
  CHECK(drying_Load_weigh(&load, 0, 2580, now).ok.accepted == 290);
  drying_drop_Load(&load);
}

static void an_unknown_sample_is_refused(int64_t wild) {
  drying_Load load = new_load();
  CHECK(drying_Load_weigh(&load, wild, 2620, 0).kind == drying_VerdictOrRefusal_failed);
  CHECK(!drying_Load_report(&load, wild, 0).is_some);
  CHECK(refuses_to_take_back(&load, wild, drying_Refusal_unknown_sample));
  drying_drop_Load(&load);
}

static void a_restored_load_carries_on(void) {
  drying_Load load = new_load();
  drying_Moment now = 24 * drying_hour;
  for (drying_Moment time = 0; time < now; time += drying_minute) step(&load, 400, 800, time);
  CHECK(drying_Load_weigh(&load, 0, 2580, now).ok.accepted == 290);
  CHECK(step(&load, 400, 800, now).stage == 1);

  drying_U8List saved = drying_Load_save(&load);
  drying_drop_Load(&load);
  drying_LoadOrBadSave restored = drying_Load_restore((drying_Bytes){saved.data, saved.size});
  drying_drop_U8List(&saved);
  CHECK(restored.kind == drying_LoadOrBadSave_ok);

  drying_Instructions next = step(&restored.ok, 400, 800, now + drying_hour);
  CHECK(next.stage == 1 && next.target.temperature == 500);
  drying_drop_Load(&restored.ok);
}

// No two stages end at the same moisture, and the gentlest air changes wherever one ends, so the
// plan is nearly as long as one can be. Its temperature changes at 100 of each 500 stages, until
// it's capped at 50 degrees, and its humidity at the rest.
static void a_very_large_load_finishes(bool has_ending) {
  enum { species = 100, stages_each = 48, samples = 1000 };
  static drying_Stage stages[species][stages_each];
  static drying_Schedule schedules[species];
  static drying_MoistureTest tests[samples];
  for (int s = 0; s < species; s++) {
    for (int i = 0; i < stages_each; i++) {
      int rank = species * i + s;
      drying_Climate air = {.temperature = 400 + rank % 500, .humidity = 800 - (rank + 400) % 500};
      stages[s][i] = (drying_Stage){.climate = air, .until = 4820 - rank};
    }

    schedules[s] = (drying_Schedule){.temperature_limit = 599 - s,
                                     .stages = {.data = stages[s], .size = stages_each}};
  }

  for (int i = 0; i < samples; i++) tests[i] = (drying_MoistureTest){.weight = 2220, .moisture = 110};

  drying_Settings settings = drying_Settings_defaults();
  settings.min_stage_time = drying_minute;
  drying_ScheduleSlice all_schedules = {schedules, species};
  drying_MoistureTestSlice all_tests = {tests, samples};
  drying_LoadOrBadLoad begun =
      has_ending ? drying_Load_new_with_ending(all_schedules, all_tests, &finish, &longest_ending,
                                               &settings, 0)
                 : drying_Load_new(all_schedules, all_tests, &finish, &settings, 0);
  CHECK(begun.kind == drying_LoadOrBadLoad_ok);

  drying_Instructions next = step(&begun.ok, 600, 500, 0);
  CHECK(next.stage_count == 4702);
  for (int64_t stage = 0; stage < next.stage_count; stage++) {
    CHECK(next.stage == stage && next.target.temperature <= 500);
    drying_Moment now = (stage + 1) * settings.min_stage_time;
    CHECK(drying_Load_weigh(&begun.ok, stage % samples, 2210, now).ok.accepted == 105);
    CHECK(drying_Load_take_back(&begun.ok, stage % samples).ok == 110);
    for (int i = 0; i < samples; i++) drying_Load_weigh(&begun.ok, i, 2220, now);
    next = step(&begun.ok, 600, 500, now);
  }

  // Cooling from 50 degrees takes 700 hours. The air is a step behind, and the weights another.
  enum { conditioning_minutes = 7 * 24 * 60, ending_minutes = conditioning_minutes + 700 * 60 + 2 };
  for (int minute = 0; has_ending && minute < ending_minutes; minute++) {
    bool is_conditioning = minute < conditioning_minutes;
    CHECK(next.phase == (is_conditioning ? drying_Phase_conditioning : drying_Phase_cooling));
    drying_Moment now = (next.stage_count + minute) * drying_minute;
    for (int i = 0; i < next.weighings_wanted; i++) drying_Load_weigh(&begun.ok, i, 2220, now);
    next = step(&begun.ok, next.target.temperature, next.target.humidity, now + drying_minute);
  }

  CHECK(next.phase == drying_Phase_finished);
  CHECK(refuses_to_take_back(&begun.ok, 0, drying_Refusal_already_finished));
  drying_drop_Load(&begun.ok);
}

int main(void) {
  CHECK(drying_second == 1000000 && drying_minute == 60000000 && drying_hour == 3600000000);

  const int64_t wild[] = {INT64_MIN, -32768, 65535, INT64_MAX};
  for (size_t i = 0; i < sizeof wild / sizeof *wild; i++) {
    a_bad_schedule_is_pointed_out(wild[i]);
    a_failed_sensor_turns_off_the_heat(wild[i]);
    a_wild_weight_is_doubted_until_a_retest(wild[i]);
    an_unknown_sample_is_refused(wild[i]);
  }

  no_number_from_a_sensor_or_a_person_aborts(INT64_MIN);
  no_number_from_a_sensor_or_a_person_aborts(INT64_MAX);
  a_wild_number_anywhere_is_a_bad_ending(INT64_MIN);
  a_wild_number_anywhere_is_a_bad_ending(INT64_MAX);
  phases_and_refusals_keep_their_numbers();
  a_garbled_time_on_a_reading_turns_off_the_heat();
  a_retest_may_be_dated_an_hour_after_the_call();
  a_mistyped_weight_is_taken_back_once();
  a_restored_load_carries_on();
  a_very_large_load_finishes(false);
  a_very_large_load_finishes(true);
}
