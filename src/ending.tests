// These take a whole load through its ending, by the calls that a kiln program has.

import ../drying { Load, Phase }
import ./equipment { all_off }
import ./fixtures { gentle_ending, grams_at, hardy, peroba, tested_at }
import ./kiln { Kiln, air, new_load, no_minimum_time }
import ./sample { Grams }
import ./schedule { Schedule }

// It begins at minute -4, so that four rounds of weights take it through its stages by minute 0.
fn quick_kiln(
  ending: Ending?,
  moistures: [Percent] = [12, 10],
  schedule: Schedule = peroba(),
) -> Kiln {
  Kiln(new_load(moistures, no_minimum_time, [schedule], ending, begins: -4m), -4m)
}

test "each value of an ending is taken up to its limits, and outlasts a save" {
  ending = each(
    Ending { ..gentle_ending, floor_moisture: each(0, 9.9) },
    Ending { ..gentle_ending, floor_humidity: each(0, 100) },
    Ending { ..gentle_ending, conditioning_humidity: each(0, 100) },
    Ending { ..gentle_ending, conditioning_time: each(0h, 168h).micros() },
    Ending { ..gentle_ending, allowed_gain: each(0, 3) },
    Ending { ..gentle_ending, cooling_rate: each(0.1, 60) },
    Ending { ..gentle_ending, unloading_temperature: each(-20, 150) },
  )

  load = new_load([12, 10], ending: ending)
  expect Load.restore(load.save()) == load
}

test "an ending with any value past its limits is refused" {
  ending = each(
    Ending { ..gentle_ending, floor_moisture: each(-0.1, 10) },
    Ending { ..gentle_ending, floor_humidity: each(-0.1, 100.1) },
    Ending { ..gentle_ending, conditioning_humidity: each(-0.1, 100.1) },
    Ending { ..gentle_ending, conditioning_time: each(-1us, 168h + 1us, 168h + 1s).micros() },
    Ending { ..gentle_ending, allowed_gain: each(-0.1, 3.1) },
    Ending { ..gentle_ending, cooling_rate: each(0, 60.1) },
    Ending { ..gentle_ending, unloading_temperature: each(-20.1, 150.1) },
  )

  expect new_load([12, 10], ending: ending) fails :bad_ending
}

test "a load with an ending is refused for any other reason first" {
  ending = Ending { ..gentle_ending, cooling_rate: each(0, 5) }
  expect new_load([], ending: ending) fails :no_samples
}

test "the floor is on from when a board is down to it, until every board is up to the range" {
  var kiln = quick_kiln(gentle_ending, [18, 8.1])
  for _ in 0..2 { kiln.round([18, 8.1]) }
  expect kiln.last.stage == 2 and kiln.last.target == air(55, 40) and not kiln.last.is_floor_on

  kiln.round([18, 8])
  expect kiln.last.is_floor_on and kiln.last.target == air(55, 50)

  kiln.run_to(1440m)
  kiln.round([18, 9.9])
  expect kiln.last.is_floor_on and kiln.last.target == air(55, 50)

  kiln.restart()
  kiln.run_to(1442m)
  expect kiln.last.is_floor_on and kiln.last.target == air(55, 50)

  kiln.round([18, 10])
  expect not kiln.last.is_floor_on and kiln.last.target == air(55, 40)
}

test "a moisture test can put the floor on, which never makes the air drier" {
  kiln = quick_kiln(gentle_ending, [34, 8])
  expect kiln.last.is_floor_on and kiln.last.target == air(40, 80)
}

test "the floor holds while the load evens out" {
  var kiln = quick_kiln(Ending { ..gentle_ending, floor_humidity: 75 }, [12, 8])
  for _ in 0..4 { kiln.round([12, 8]) }
  expect kiln.last.phase == :evening_out and kiln.last.target == air(55, 75)
}

test "a doubted weight doesn't put the floor on" {
  var kiln = quick_kiln(gentle_ending)
  expect kiln.weigh(1, 2160) == :weigh_again(:sudden_loss)
  kiln.run_to(0m)
  expect not kiln.last.is_floor_on
}

// Its last step, at minute 0, ended evening out.
fn evened_out(ending: Ending?, schedule: Schedule = peroba()) -> Kiln {
  var kiln = quick_kiln(ending, schedule: schedule)
  for _ in 0..4 { kiln.round([12, 10]) }
  kiln
}

// It began to cool at minute 360.
fn cooling_kiln() -> Kiln {
  var kiln = evened_out(gentle_ending)
  kiln.run_to(360m)
  kiln
}

test "with no ending, a load finishes as soon as it's evened out" {
  kiln = evened_out(none)
  expect kiln.last.phase == :finished and kiln.last.target == air(55, 68)
}

test "conditioning follows evening out, and gives way to cooling with no weighing" {
  var kiln = evened_out(gentle_ending)
  for minute in 0..360 {
    expect kiln.last.phase == :conditioning and kiln.last.conditioning_left == 6h - 1m * minute
    expect kiln.last.stage == 3 and kiln.last.stage_count == 4
    expect kiln.last.target == air(55, 85) and kiln.last.weighings_wanted == 0
    kiln.step(kiln.last.target)
  }

  expect kiln.last.phase == :cooling and kiln.last.conditioning_left == 0s
}

test "conditioning is never drier than evening out, and owes nothing to a floor that was on" {
  ending = Ending {
    ..gentle_ending,
    floor_moisture: 9.9,
    floor_humidity: 90,
    conditioning_humidity: 60,
  }

  var kiln = quick_kiln(ending)
  for _ in 0..3 { kiln.round([12, 9.9]) }
  expect kiln.last.target == air(55, 90)

  kiln.round([12, 10])
  expect kiln.last.phase == :conditioning and kiln.last.target == air(55, 68)
}

test "only air that's near its target counts as conditioning, and a power cut for two minutes" {
  var kiln = evened_out(gentle_ending)
  for _ in 0..10 { kiln.step(air(55, 79.9)) }
  for _ in 0..10 { kiln.step(air(49.9, 85)) }
  for _ in 0..10 { kiln.step(none) }
  expect kiln.last.conditioning_left == 6h

  for _ in 0..10 { kiln.step(air(50, 80)) }
  expect kiln.last.conditioning_left == 350m

  kiln.restart()
  kiln.clock += 300m
  kiln.step(air(55, 85))
  expect kiln.last.conditioning_left == 348m
}

test "conditioning stands still while the thermometer is stuck" {
  var kiln = evened_out(gentle_ending)
  for _ in 0..100 { kiln.step(air(52, 85)) }
  expect kiln.last.air_fault == :stuck and kiln.last.conditioning_left == 330m
}

test "a runaway heater is no fault up to 150 degrees, and its air counts as conditioning" {
  var kiln = Kiln(new_load([12], ending: gentle_ending))
  kiln.tend_to(2884m, 2240)
  expect kiln.last.phase == :conditioning and kiln.last.conditioning_left == 6h

  for _ in 2885..=2894 {
    kiln.step(air(90, 85))
    expect kiln.last.air_fault is none and not kiln.last.equipment.heat and kiln.last.equipment.vent
  }

  expect kiln.last.conditioning_left == 350m
  for _ in 2895..=2904 {
    kiln.step(air(150.1, 85))
    expect kiln.last.air_fault == :out_of_range and kiln.last.equipment == all_off
    expect kiln.last.conditioning_left == 350m
  }

  kiln.run_to(2905m)
  expect kiln.last.conditioning_left == 349m
}

test "a doubt doesn't prolong conditioning" {
  var kiln = evened_out(gentle_ending)
  expect kiln.weigh(0, 2500) == :weigh_again(:sudden_gain)
  kiln.run_to(360m)
  expect kiln.last.phase == :cooling and kiln.last.weighings_wanted == 1
}

test "a long conditioning still has its daily round of weights" {
  var kiln = evened_out(Ending { ..gentle_ending, conditioning_time: 48h.micros() })
  kiln.run_to(1438m)
  expect kiln.last.weighings_wanted == 0
  kiln.run_to(1439m)
  expect kiln.last.weighings_wanted == 2
  kiln.round([12, 10])
  expect kiln.last.phase == :conditioning and kiln.last.weighings_wanted == 0
}

test "cooling is reported for a step, even if the kiln is cool and the weights are fresh" {
  var kiln = evened_out(Ending { ..gentle_ending, unloading_temperature: 60 })
  kiln.run_to(359m)
  kiln.round([12, 10])
  expect kiln.last.phase == :cooling and kiln.last.weighings_wanted == 0
  kiln.run_to(361m)
  expect kiln.last.phase == :finished and kiln.last.target == air(55, 68)
}

test "the cooling target falls at the owner's rate, rounded up, to the unloading temperature" {
  var kiln = cooling_kiln()
  targets: List<(Int, Celsius)> = [
    (360, 55),
    (361, 55),
    (362, 54.9),
    (420, 50),
    (599, 35.1),
    (600, 35),
    (700, 35),
  ]
  for (minute, temperature) in targets {
    kiln.run_to(1m * minute)
    expect kiln.last.phase == :cooling and kiln.last.stage == 3
    expect kiln.last.target == air(temperature, 68)
    kiln.restart()
  }
}

test "a load that has cooled asks for each board, and finishes on their weights" {
  var kiln = cooling_kiln()
  while kiln.clock <= 600m {
    expect kiln.last.weighings_wanted == 0
    kiln.step(kiln.last.target)
  }

  expect kiln.last.weighings_wanted == 2
  kiln.believe(0, 2260)
  kiln.run_to(602m)
  expect kiln.last.phase == :cooling and kiln.last.weighings_wanted == 1

  kiln.believe(1, 2220)
  for minute in [603, 2000] {
    kiln.run_to(1m * minute)
    expect kiln.last.phase == :finished and kiln.last.weighings_wanted == 0
    expect kiln.last.equipment == all_off and kiln.last.target == air(35, 68)
    kiln.restart()
  }
}

test "a kiln that's five degrees under the cooling target isn't reheated" {
  var kiln = cooling_kiln()
  kiln.run_to(418m)

  // It makes no difference whether the heat was on.
  kiln.step(air(each(50.2, 48), 68))
  (temperature, heat): (Celsius, Bool) = each((45.1, true), (45, false))
  kiln.step(air(temperature, 68))
  expect kiln.last.target == air(50, 68) and kiln.last.equipment.heat == heat
}

test "cooling stands still while there's no reading" {
  var kiln = cooling_kiln()
  kiln.run_to(420m)
  for _ in 421..=480 {
    kiln.step(none)
    expect kiln.last.equipment == all_off and kiln.last.target == air(50, 68)
  }

  kiln.run_to(492m)
  expect kiln.last.target == air(49, 68)
}

test "warm air holds the load, and so does a doubt once it has cooled" {
  var kiln = cooling_kiln()
  kiln.run_to(600m)
  for minute in 601..=661 {
    kiln.step(air(35.1, 68))
    expect kiln.last.phase == :cooling and kiln.last.weighings_wanted == 0
    if minute == 660 {
      kiln.believe(0, 2260)
      kiln.believe(1, 2220)
    }
  }

  expect kiln.weigh(1, 2500) == :weigh_again(:sudden_gain)
  kiln.step(air(35, 68))
  expect kiln.last.phase == :cooling and kiln.last.weighings_wanted == 1

  kiln.believe(1, 2220)
  kiln.run_to(663m)
  expect kiln.last.phase == :finished
}

test "weights that are still fresh finish the load at the step after it has cooled" {
  var kiln = cooling_kiln()
  (minute, phase): (Int, Phase) = each((481, :cooling), (482, :finished))
  kiln.run_to(1m * minute)
  kiln.round([12, 10])
  kiln.run_to(601m)
  expect kiln.last.phase == :cooling and kiln.last.weighings_wanted == 0
  kiln.run_to(602m)
  expect kiln.last.phase == phase
}

test "a load stays cooled through a restart, warmer air or a failed sensor, but isn't finished" {
  var kiln = cooling_kiln()
  kiln.run_to(601m)
  kiln.restart()
  reading: Climate? = each(air(38, 68), none)
  kiln.step(reading)
  expect kiln.last.weighings_wanted == 2

  kiln.believe(0, 2240)
  kiln.believe(1, 2200)
  kiln.step(reading)
  expect kiln.last.phase == :cooling and kiln.last.weighings_wanted == 0

  // The weights go stale meanwhile.
  while kiln.clock < 723m { kiln.step(reading) }
  expect kiln.last.phase == :cooling and kiln.last.weighings_wanted == 2
  kiln.believe(0, 2240)
  kiln.believe(1, 2200)
  kiln.step(air(35, 68))
  expect kiln.last.phase == :finished
}

test "a thermometer that's stuck under the unloading temperature finishes nothing" {
  var kiln = cooling_kiln()
  kiln.run_to(601m)
  for _ in 0..40 { kiln.step(air(33, 68)) }
  kiln.believe(0, 2240)
  kiln.believe(1, 2200)
  kiln.step(air(33, 68))
  expect kiln.last.air_fault == :stuck and kiln.last.phase == :cooling
  kiln.step(air(33.5, 68))
  expect kiln.last.phase == :finished
}

// It has one board at 12%. It began to cool at minute 3244, and its air has stayed at 56 degrees up
// to that time.
fn hot_kiln(clock: Duration) -> Kiln {
  var kiln = Kiln(new_load([12], ending: gentle_ending))
  kiln.tend_to(3244m, 2240)
  expect kiln.last.phase == :cooling
  while kiln.clock < clock { kiln.step(air(56, 68)) }
  kiln
}

test "one bad reading doesn't finish a hot load" {
  var kiln = hot_kiln(3543m)
  kiln.step(air(0, 68))
  expect kiln.last.weighings_wanted == 1
  kiln.believe(0, 2240)
  while kiln.clock < 3600m { kiln.step(air(56, 68)) }
  expect kiln.last.phase == :cooling and kiln.last.target.temperature == 35

  readings: List<(Climate?, Phase)> = [
    (none, :cooling),
    (air(35.1, 68), :cooling),
    (air(35, 68), :finished),
  ]
  for (reading, phase) in readings {
    kiln.step(reading)
    expect kiln.last.phase == phase
  }
}

test "one bad reading doesn't finish a load whose weights are fresh, but two cool readings do" {
  (first, second, phase): (Celsius, Celsius, Phase) = each((0, 56, :cooling), (35, 35, :finished))
  var kiln = hot_kiln(3540m)
  kiln.believe(0, 2240)
  while kiln.clock < 3543m { kiln.step(air(56, 68)) }
  kiln.step(air(first, 68))
  expect kiln.last.phase == :cooling and kiln.last.weighings_wanted == 0
  kiln.step(air(second, 68))
  expect kiln.last.phase == phase and kiln.last.weighings_wanted == 0
}

test "a retest holds a cooled load until the board is weighed again, and so does warm air" {
  var kiln = Kiln(new_load([12], ending: gentle_ending))
  kiln.tend_to(3484m, 2240)
  expect kiln.last.weighings_wanted == 0
  kiln.run_to(3485m)
  expect kiln.last.weighings_wanted == 1

  kiln.believe(0, 2240)
  kiln.load.retest(0, tested_at(12, kiln.now()), kiln.now())
  kiln.run_to(3486m)
  expect kiln.last.phase == :cooling and kiln.last.weighings_wanted == 1

  kiln.believe(0, 2240)
  kiln.restart()
  kiln.step(air(35.1, 68))
  expect kiln.last.phase == :cooling and kiln.last.weighings_wanted == 0
  kiln.step(air(35, 68))
  expect kiln.last.phase == :finished
}

test "a target that's under the unloading temperature stays put, and new weights are needed" {
  var kiln = evened_out(Ending { ..gentle_ending, conditioning_time: 0, unloading_temperature: 60 })
  for minute in 0..=1 {
    kiln.run_to(1m * minute)
    expect kiln.last.phase == :cooling and kiln.last.target == air(55, 68)
    expect kiln.last.weighings_wanted == 2
  }
}

test "a board that's too dry sends a cooling load back to evening out" {
  var kiln = cooling_kiln()
  kiln.run_to(each(420m, 601m))
  kiln.round([12, 9.9])
  expect kiln.last.phase == :evening_out and kiln.last.target == air(55, 68)
}

test "a weight or a retest outside the range and the gain sends a conditioning load back" {
  (index, moisture, phase, stage, target): (Int, Percent, Phase, Size, Climate) = each(
    (0, 13.5, :conditioning, 3, air(55, 85)),
    (0, 13.6, :drying, 2, air(55, 40)),
    (1, 9.9, :evening_out, 3, air(55, 68)),
  )

  var kiln = evened_out(gentle_ending)
  kiln.run_to(330m)
  if each(true, false) {
    kiln.believe(index, grams_at(moisture))
  } else {
    kiln.load.retest(index, tested_at(moisture), kiln.now())
  }

  kiln.restart()
  kiln.run_to(331m)
  expect (kiln.last.phase, kiln.last.stage, kiln.last.target) == (phase, stage, target)
  expect kiln.last.conditioning_left == if phase is :conditioning { 29m } else { 0s }
}

test "a true gain that the ending allows can still be doubted, which holds the load" {
  var kiln = evened_out(Ending { ..gentle_ending, allowed_gain: 3 })
  kiln.run_to(601m)
  kiln.believe(1, 2200)
  expect kiln.weigh(0, grams_at(14.8)) == :weigh_again(:sudden_gain)
  kiln.run_to(602m)
  expect kiln.last.phase == :cooling and kiln.last.weighings_wanted == 1
}

test "a load that went back is conditioned again in full, even if no step saw it go" {
  var kiln = evened_out(gentle_ending)
  kiln.run_to(each(330m, 420m, 601m))
  kiln.believe(1, 2198)
  if each(true, false) { kiln.step(kiln.last.target) }
  kiln.round([12, 10])
  expect kiln.last.phase == :conditioning and kiln.last.conditioning_left == 6h

  kiln.run_to(kiln.clock + 360m)
  expect kiln.last.phase == :cooling and kiln.last.target == air(55, 68)
  expect kiln.last.weighings_wanted == 0
}

test "the gain doesn't excuse a board that's too wet for the last drying stage" {
  var schedule = peroba()
  schedule.stages[1].until = 13
  (weight, phase, stage, target): (Grams, Phase, Size, Climate) =
    each((2260, :cooling, 3, air(50, 68)), (2262, :drying, 1, air(50, 60)))

  var kiln = evened_out(gentle_ending, schedule)
  kiln.run_to(420m)
  kiln.believe(0, weight)
  kiln.run_to(421m)
  expect (kiln.last.phase, kiln.last.stage, kiln.last.target) == (phase, stage, target)
}

// From the second stage on, the limit makes its air 50 degrees and 60%.
fn capped_species(first_humidity: Percent) -> Schedule {
  first = fixtures.stage(50, first_humidity, until: 30)
  Schedule {
    temperature_limit: 50,
    stages: [first, fixtures.stage(55, 60, until: 20), fixtures.stage(60, 60, until: 10)],
  }
}

test "a load with one drying stage is allowed the whole gain, and goes back to that stage past it" {
  var kiln = Kiln(new_load([12], species: [capped_species(60)], ending: gentle_ending))
  expect kiln.last.stage_count == 2
  kiln.tend_to(1442m, 2240)
  expect kiln.last.phase == :conditioning and kiln.last.conditioning_left == 6h

  kiln.tend_to(1772m, 2240)
  if each(true, false) {
    kiln.round([13.5])
    expect kiln.last.phase == :conditioning and kiln.last.conditioning_left == 29m
  } else {
    kiln.round([13.6])
    expect kiln.last.phase == :drying and kiln.last.stage == 0 and kiln.last.target == air(50, 60)
  }
}

test "a first stage that differs only in its humidity is a stage of its own" {
  kiln = Kiln(new_load([12], species: [capped_species(80)], ending: gentle_ending))
  expect kiln.last.stage_count == 3
}

test "a hardier species neither delays conditioning nor narrows the gain" {
  species = each([peroba(), hardy()], [hardy(), peroba()])
  var kiln = Kiln(new_load([12], species: species, ending: gentle_ending))
  kiln.tend_to(2884m, 2240)
  expect kiln.last.stage_count == 4
  expect kiln.last.phase == :conditioning and kiln.last.conditioning_left == 6h

  kiln.tend_to(3214m, 2240)
  expect kiln.weigh(0, 2260) == :accepted(13)
  kiln.run_to(3215m)
  expect kiln.last.phase == :conditioning and kiln.last.conditioning_left == 29m
}

test "a board that's too dry sends the load to the stage that suits the wettest" {
  var kiln = cooling_kiln()
  kiln.round([13, 9.9])
  expect kiln.last.phase == :drying and kiln.last.stage == 2
}

test "the minimum stage time holds a load that went back, but not its ending" {
  var kiln = Kiln(new_load([12, 10], ending: gentle_ending, begins: -4m), -4m)
  for stage in 1..=4 {
    kiln.run_to(12h * stage - 1m)
    kiln.round([12, 10])
  }

  kiln.run_to(48h + 601m)
  if each(true, false) {
    kiln.round([12, 10])
    expect kiln.last.phase == :finished
  } else {
    kiln.believe(1, 2198)
    kiln.run_to(kiln.clock + 718m)
    kiln.round([12, 10])
    expect kiln.last.phase == :evening_out
    kiln.step(kiln.last.target)
    expect kiln.last.phase == :conditioning
  }
}

test "taking back the weight that ended evening out sends the load back, if the board was too dry" {
  (moisture, phase): (Percent, Phase) = each((10, :conditioning), (9.9, :evening_out))
  var kiln = quick_kiln(gentle_ending)
  for _ in 0..3 { kiln.round([12, moisture]) }
  kiln.round([12, 10.1])
  expect kiln.last.phase == :conditioning

  _ = kiln.load.take_back(1)
  kiln.run_to(1m)
  expect kiln.last.phase == phase and kiln.last.weighings_wanted == 1
}

test "a slip that ended evening out still counts once it's taken back, within the gain" {
  var kiln = Kiln(new_load([12], ending: gentle_ending))
  kiln.tend_to(2883m, 2240)

  // The board is really at 13% by now.
  kiln.round([12])
  expect kiln.last.phase == :conditioning

  expect kiln.load.take_back(0) == 12
  kiln.round([13])
  expect kiln.last.phase == :conditioning
}

test "a weight that's taken back doesn't prolong conditioning, but holds a load that has cooled" {
  var kiln = evened_out(gentle_ending)
  expect kiln.load.take_back(1) == 10
  kiln.run_to(360m)
  expect kiln.last.phase == :cooling and kiln.last.weighings_wanted == 1

  kiln.run_to(601m)
  for index in [0, 1, 1] { kiln.believe(index, 2220) }
  expect kiln.load.take_back(1) == 11
  kiln.run_to(602m)
  expect kiln.last.phase == :cooling and kiln.last.weighings_wanted == 1

  kiln.believe(1, 2220)
  kiln.run_to(603m)
  expect kiln.last.phase == :finished
}

test "a floor that a weight switched stays so when that weight is taken back" {
  (tested, mistyped, is_floor_on): (Percent, Grams, Bool) = each((9, 2160, true), (8, 2200, false))
  var kiln = quick_kiln(gentle_ending, [34, tested])
  kiln.run_to(720m)
  kiln.believe(1, 2180)
  kiln.run_to(1440m)
  expect kiln.last.is_floor_on != is_floor_on

  kiln.believe(1, mistyped)
  kiln.run_to(1441m)
  expect kiln.load.take_back(1) == 9
  kiln.run_to(1442m)
  expect kiln.last.is_floor_on == is_floor_on
}
