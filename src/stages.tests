// These take a whole load through its stages, by the calls that a kiln program has.

import ./equipment { all_off }
import ./fixtures { at, grams_at, tested_at, two_species }
import ./kiln { Kiln, air, cold_air, evening_kiln, new_load, no_minimum_time, warming }
import ./schedule { Schedule }
import ./settings { Settings }
import ./units { Celsius, Percent }

test "a load that can't be dried is refused" {
  expect new_load([]) fails :no_samples
  expect new_load([30, -1]) fails :bad_test(1)
  expect new_load([30], Settings { weight_fresh_for: each(0s, 25h) }) fails :bad_settings
  expect new_load([30], Settings { max_daily_change: 0 }) fails :bad_settings
  expect new_load([30], species: []) fails :bad_plan(:no_schedules)
}

test "a new load's test may be dated an hour ahead, and no more" {
  expect new_load([34], tested: at(1h)) succeeds
  expect new_load([34], tested: at(1h + 1s)) fails :bad_test(0)
}

test "the wettest sample decides when a stage ends" {
  var kiln = Kiln(new_load([20, 33], species: two_species()))
  kiln.round_at(24h, [18, 30.1])
  expect kiln.last.stage == 0
  kiln.round_at(25h, [18, 30])
  expect kiln.last.stage == 1 and kiln.last.target == air(45, 85)
}

// It's cooler from 30% down, and damper from 20% down. The last stage is never reached.
fn easing() -> Schedule {
  Schedule {
    temperature_limit: 60,
    stages: [
      fixtures.stage(60, 40, until: 30),
      fixtures.stage(40, 40, until: 20),
      fixtures.stage(50, 55, until: 12),
      fixtures.stage(30, 90, until: 8),
    ],
  }
}

test "wood that's past a harsh early stage is spared its air, even beside wetter wood" {
  targets: List<(Percent, Celsius, Percent)> = [
    (30.1, 60, 40),
    (30, 40, 40),
    (20.1, 40, 40),
    (20, 40, 55),
    (9, 40, 55),
  ]
  for (driest, temperature, humidity) in targets {
    mixed = Kiln(new_load([35, driest], species: [easing()]))
    alone = Kiln(new_load([driest], species: [easing()]))
    expect mixed.last.target == air(temperature, humidity)
    expect alone.last.target == air(temperature, humidity)
  }
}

test "the heat stops as soon as one sample dries into a cooler stage" {
  var kiln = Kiln(new_load([35, 30.1], species: [easing()]), reading: air(45, 80))
  expect kiln.last.equipment.heat
  expect kiln.weigh(1, grams_at(30)) == :accepted(30)
  kiln.step(air(45, 80))
  expect not kiln.last.equipment.heat
}

test "the moisture tests alone advance nothing" {
  var kiln = Kiln(new_load([15, 15], no_minimum_time, two_species()))
  expect kiln.last.stage == 0
  kiln.step_at(1000h, kiln.last.target)
  expect kiln.last.stage == 0
}

test "every sample's weight has to be fresh, even the driest's" {
  var kiln = Kiln(new_load([20, 33], species: two_species()))
  (delay, stage) = each((2h, 1), (2h + 1s, 0))
  kiln.run_to(24h)
  kiln.believe(0, grams_at(18))
  kiln.clock += delay
  kiln.believe(1, grams_at(30))
  kiln.step_at(24h + delay, kiln.last.target)
  expect kiln.last.stage == stage
}

test "a round of weights advances only one stage" {
  var kiln = Kiln(new_load([15, 15], no_minimum_time, two_species()))
  kiln.round_at(1h, [15, 15])
  expect kiln.last.stage == 1
  kiln.step_at(1h, kiln.last.target)
  expect kiln.last.stage == 1
}

test "a stage lasts its minimum time" {
  var kiln = Kiln(new_load([15, 15], species: two_species()))
  kiln.round_at(11h, [15, 15])
  expect kiln.last.stage == 0
  kiln.run_to(12h - 1s)
  expect kiln.last.stage == 0
  kiln.run_to(12h)
  expect kiln.last.stage == 1
  kiln.round_at(23h, [15, 15])
  expect kiln.last.stage == 1
}

test "a clock that reads 1970 for one step doesn't cut the stage short" {
  var kiln = Kiln(new_load([15], species: two_species()))
  kiln.step_at(Moment.epoch() - at(0h), kiln.last.target)
  kiln.step_at(1m, kiln.last.target)
  kiln.round_at(1m, [15])
  expect kiln.last.stage == 0
}

test "weights don't become fresh again when a clock that was set back catches up" {
  var kiln = Kiln(new_load([15], species: two_species()))
  kiln.round_at(12h - 1m, [15])
  expect kiln.last.stage == 0
  for clock in [-100h, 12h] {
    kiln.step_at(clock, kiln.last.target)
    expect kiln.last.stage == 0
  }

  kiln.round_at(12h, [15])
  expect kiln.last.stage == 1
}

test "a sample that takes up water sends the load back" {
  var kiln = Kiln(new_load([31, 20], species: two_species()))
  kiln.round_at(24h, [29, 20])
  expect kiln.last.stage == 1
  kiln.clock = 48h
  kiln.believe(0, grams_at(30.1))
  kiln.step_at(48h, kiln.last.target)
  expect kiln.last.stage == 0
}

test "a test that finds much wetter wood sends the load back as far as it needs" {
  var kiln = evening_kiln()
  kiln.load.retest(1, tested_at(27), at(50h))
  kiln.step_at(50h, kiln.last.target)
  expect kiln.last.stage == 1
}

test "a stage that the load goes back to lasts its minimum time again" {
  var kiln = Kiln(new_load([31], species: two_species()))
  kiln.round_at(24h, [30])
  expect kiln.last.stage == 1
  kiln.run_to(48h)
  if each(true, false) {
    kiln.believe(0, grams_at(30.1))
  } else {
    kiln.load.retest(0, tested_at(30.1), kiln.now())
  }

  kiln.round_at(60h - 1s, [30])
  expect kiln.last.stage == 0
  kiln.run_to(60h)
  expect kiln.last.stage == 1
}

test "the relays aim at the current stage's target, from the step that enters it" {
  var kiln = Kiln(new_load([12, 8], species: two_species()))
  targets: List<(Celsius, Percent)> = [(45, 85), (50, 60), (55, 40), (55, 68)]
  for index, (temperature, humidity) in targets {
    clock = 12h * (index + 1)
    kiln.run_to(clock)
    kiln.believe(0, grams_at(12))
    kiln.believe(1, grams_at(8))
    kiln.step_at(clock, air(temperature - 1, humidity - 3))
    expect kiln.last.equipment == warming
    kiln.step_at(clock, air(temperature, humidity))
    expect kiln.last.equipment == all_off
  }
}

test "evening out lasts until the driest sample has come up" {
  var kiln = evening_kiln()
  expect kiln.last.target == air(55, 68)
  kiln.round_at(72h, [11.5, 9.9])
  expect kiln.last.phase == :evening_out
  kiln.round_at(96h, [11.5, 10])
  expect kiln.last.phase == :finished

  kiln.clock = 120h
  expect kiln.weigh(0, grams_at(13)) fails :already_finished
  expect kiln.load.retest(0, tested_at(13), kiln.now()) fails :already_finished
  kiln.step_at(120h, cold_air)
  expect kiln.last.phase == :finished
}

test "a load isn't evened out by sitting in a kiln that's off" {
  var kiln = evening_kiln()
  if each(true, false) {
    kiln.restart()
  } else {
    while kiln.clock < 72h - 1m { kiln.step(none) }
  }

  kiln.step_at(72h, cold_air)
  kiln.round_at(72h, [11, 10])
  expect kiln.last.phase == :evening_out
  kiln.round_at(84h, [11, 10])
  expect kiln.last.phase == :finished
}

test "one gram over the final range undoes evening out, for a whole minimum time" {
  var kiln = Kiln(new_load([12]))
  kiln.tend_to(2162m, 2240)
  expect kiln.last.phase == :drying
  kiln.tend_to(2163m, 2240)
  expect kiln.last.phase == :evening_out

  kiln.tend_to(2200m, 2240)
  expect kiln.weigh(0, 2241) == :accepted(12.1)
  kiln.run_to(2201m)
  expect kiln.last.phase == :drying and kiln.last.stage == 2 and kiln.last.target == air(55, 40)

  expect kiln.weigh(0, 2240) == :accepted(12)
  kiln.run_to(2919m)
  expect kiln.last.weighings_wanted == 0
  kiln.run_to(2920m)
  expect kiln.last.weighings_wanted == 1
  kiln.round([12])
  expect kiln.last.phase == :evening_out
}

test "nothing runs once the load is finished" {
  var kiln = evening_kiln()
  kiln.step_at(49h, air(30, 65))
  expect kiln.last.equipment == warming
  kiln.round_at(72h, [11, 10])
  expect kiln.last.phase == :finished

  kiln.step_at(73h, air(35, 65))
  expect kiln.last.equipment == all_off and kiln.last.air_fault is none
}

type Minutes = Int where 1 <= it <= 40
type Spell = running(Minutes) | no_sensor(Minutes) | power_cut(Minutes) | clock_jump(i16)

test "a stage gets its minimum time in a running kiln, whatever interrupts it" (
  spells: List<Spell>,
) {
  // This wood is ready for every stage and is weighed all the time, so only the minimum holds it.
  var kiln = Kiln(new_load([11], Settings { min_stage_time: 1h }, two_species()))
  var stage = 0, ran_for = 0m, gaps = 0
  for spell in spells {
    (steps, interval) = match spell {
      :running(minutes) | :no_sensor(minutes) => (minutes, 1m)
      :power_cut(minutes) => (1, 1m * minutes)
      :clock_jump(hours) => (1, 1h * hours)
    }

    if spell is :power_cut(_) { kiln.restart() }
    if spell is :power_cut(_) | :clock_jump(_) { gaps += 1 }
    for _ in 0..steps {
      kiln.clock += interval
      if spell is :running(_) { ran_for += interval }
      kiln.believe(0, grams_at(11))
      kiln.step_at(kiln.clock, if spell is :no_sensor(_) { none } else { air(60, 80) })
      if kiln.last.stage == stage and kiln.last.phase is not :finished {
        expect ran_for < 1h
        continue
      }

      // The start of a gap can't be told from a step that came a little late.
      expect ran_for + 2m * gaps >= 1h
      if kiln.last.phase is :finished { return }
      (stage, ran_for, gaps) = (kiln.last.stage, 0m, 0)
    }
  }
}
