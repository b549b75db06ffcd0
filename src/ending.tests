// These take a whole load through its ending, by the calls that a kiln program has.

import ../drying { Instructions, Load, Phase }
import ./equipment { all_off }
import ./fixtures { at, furniture, gentle_ending, grams_at, hardy, peroba, tested_at }
import ./sample { Grams }
import ./schedule { Schedule }
import ./sensors { AirReading }
import ./settings { Settings }

// Its drying stages end at 30%, 20% and 12%, and stage 3 evens it out at 55 degrees and 68%.
fn load_with(
  ending: Ending,
  moistures: [Percent] = [12, 10],
  schedule: Schedule = peroba(),
) -> Load {
  settings = Settings { min_stage_time: 0s }
  Load.new_with_ending([schedule], moistures.map(tested_at), furniture, ending, settings, at(-4m))
}

test "each value of an ending is taken up to its limits, and outlasts a save" {
  load = load_with(
    each(
      Ending { ..gentle_ending, floor_moisture: each(0, 9.9) },
      Ending { ..gentle_ending, floor_humidity: each(0, 100) },
      Ending { ..gentle_ending, conditioning_humidity: each(0, 100) },
      Ending { ..gentle_ending, conditioning_time: each(0h, 168h).micros() },
      Ending { ..gentle_ending, allowed_gain: each(0, 3) },
      Ending { ..gentle_ending, cooling_rate: each(0.1, 60) },
      Ending { ..gentle_ending, unloading_temperature: each(-20, 150) },
    )
  )

  expect Load.restore(load.save()) == load
}

test "any further is a bad ending" {
  ending = each(
    Ending { ..gentle_ending, floor_moisture: each(-0.1, 10) },
    Ending { ..gentle_ending, floor_humidity: each(-0.1, 100.1) },
    Ending { ..gentle_ending, conditioning_humidity: each(-0.1, 100.1) },
    Ending { ..gentle_ending, conditioning_time: each(-1us, 168h + 1us, 168h + 1s).micros() },
    Ending { ..gentle_ending, allowed_gain: each(-0.1, 3.1) },
    Ending { ..gentle_ending, cooling_rate: each(0, 60.1) },
    Ending { ..gentle_ending, unloading_temperature: each(-20.1, 150.1) },
  )

  expect load_with(ending) fails :bad_ending
}

test "a load with an ending is refused for any other reason first" {
  expect load_with(Ending { ..gentle_ending, cooling_rate: each(0, 5) }, []) fails :no_samples
}

fn air(temperature: Celsius, humidity: Percent) -> Climate { Climate { temperature, humidity } }

// A load, with the minute of its last step and what that returned.
type Kiln { load: Load, minute: Int, last: Instructions }

// Takes the first step. From minute -4, four rounds of weights end at minute 0.
fn Kiln.new(take load: Load, minute: Int = -4) -> Kiln {
  now = at(1m * minute)
  last = load.step(AirReading { climate: air(40, 80), taken_at: now.micros() }, now)
  Kiln { load, minute, last }
}

fn Kiln.now(self) -> Moment { at(1m * @minute) }

// Takes the next minute's step.
fn Kiln.step(edit self, reading: Climate?) {
  @minute += 1
  now = @now()
  @last = @load.step(reading.map(climate => AirReading { climate, taken_at: now.micros() }), now)
}

// Each reading is the target of the step before.
fn Kiln.run_to(edit self, minute: Int) {
  while @minute < minute { @step(@last.target) }
}

fn Kiln.weigh(edit self, index: Int, weight: Grams) {
  expect @load.weigh(index, weight, @now()) is :accepted(_)
}

// Weighs every board, and then takes a step.
fn Kiln.round(edit self, weights: [Grams]) {
  for index, weight in weights { @weigh(index, weight) }
  @step(@last.target)
}

fn Kiln.restart(edit self) { @load = Load.restore(@load.save()) }

test "the floor is on from when a board is down to it, until every board is up to the range" {
  var kiln = Kiln(load_with(gentle_ending, [18, 8.1]))
  for _ in 0..2 { kiln.round([2360, 2162]) }
  expect kiln.last.stage == 2 and kiln.last.target == air(55, 40) and not kiln.last.is_floor_on

  kiln.round([2360, 2160])
  expect kiln.last.is_floor_on and kiln.last.target == air(55, 50)

  kiln.run_to(1440)
  kiln.round([2360, 2198])
  expect kiln.last.is_floor_on and kiln.last.target == air(55, 50)

  kiln.restart()
  kiln.run_to(1442)
  expect kiln.last.is_floor_on and kiln.last.target == air(55, 50)

  kiln.round([2360, 2200])
  expect not kiln.last.is_floor_on and kiln.last.target == air(55, 40)
}

test "a moisture test can put the floor on, which never makes the air drier" {
  kiln = Kiln(load_with(gentle_ending, [34, 8]))
  expect kiln.last.is_floor_on and kiln.last.target == air(40, 80)
}

test "the floor holds while the load evens out" {
  var kiln = Kiln(load_with(Ending { ..gentle_ending, floor_humidity: 75 }, [12, 8]))
  for _ in 0..4 { kiln.round([2240, 2160]) }
  expect kiln.last.phase == :evening_out and kiln.last.target == air(55, 75)
}

test "a doubted weight doesn't put the floor on" {
  var kiln = Kiln(load_with(gentle_ending))
  expect kiln.load.weigh(1, 2160, kiln.now()) == :weigh_again(:sudden_loss)
  kiln.run_to(0)
  expect not kiln.last.is_floor_on
}

// Its last step, at minute 0, ended evening out.
fn evened_out(take load: Load) -> Kiln {
  var kiln = Kiln(load)
  for _ in 0..4 { kiln.round([2240, 2200]) }
  kiln
}

// It began to cool at minute 360.
fn cooling_kiln() -> Kiln {
  var kiln = evened_out(load_with(gentle_ending))
  kiln.run_to(360)
  kiln
}

test "with no ending, a load finishes as soon as it's evened out" {
  tests = [tested_at(12), tested_at(10)]
  kiln =
    evened_out(Load.new([peroba()], tests, furniture, Settings { min_stage_time: 0s }, at(-4m)))
  expect kiln.last.phase == :finished and kiln.last.target == air(55, 68)
}

test "conditioning follows evening out, and gives way to cooling with no weighing" {
  var kiln = evened_out(load_with(gentle_ending))
  for minute in 0..360 {
    expect kiln.last.phase == :conditioning and kiln.last.conditioning_left == 6h - 1m * minute
    expect kiln.last.stage == 3 and kiln.last.stage_count == 4
    expect kiln.last.target == air(55, 85) and kiln.last.weighings_wanted == 0
    kiln.step(kiln.last.target)
  }

  expect kiln.last.phase == :cooling and kiln.last.conditioning_left == 0s
}

test "conditioning is never drier than evening out, and owes nothing to a floor that was on" {
  ending = Ending {
    ..gentle_ending,
    floor_moisture: 9.9,
    floor_humidity: 90,
    conditioning_humidity: 60,
  }

  var kiln = Kiln(load_with(ending))
  for _ in 0..3 { kiln.round([2240, 2198]) }
  expect kiln.last.target == air(55, 90)

  kiln.round([2240, 2200])
  expect kiln.last.phase == :conditioning and kiln.last.target == air(55, 68)
}

test "only air that's near its target counts as conditioning, and a power cut for two minutes" {
  var kiln = evened_out(load_with(gentle_ending))
  for _ in 0..10 { kiln.step(air(55, 79.9)) }
  for _ in 0..10 { kiln.step(air(49.9, 85)) }
  for _ in 0..10 { kiln.step(none) }
  expect kiln.last.conditioning_left == 6h

  for _ in 0..10 { kiln.step(air(50, 80)) }
  expect kiln.last.conditioning_left == 350m

  kiln.restart()
  kiln.minute += 300
  kiln.step(air(55, 85))
  expect kiln.last.conditioning_left == 348m
}

test "conditioning stands still while the thermometer is stuck" {
  var kiln = evened_out(load_with(gentle_ending))
  for _ in 0..100 { kiln.step(air(52, 85)) }
  expect kiln.last.air_fault == :stuck and kiln.last.conditioning_left == 330m
}

test "a doubt doesn't prolong conditioning" {
  var kiln = evened_out(load_with(gentle_ending))
  expect kiln.load.weigh(0, 2500, kiln.now()) == :weigh_again(:sudden_gain)
  kiln.run_to(360)
  expect kiln.last.phase == :cooling and kiln.last.weighings_wanted == 1
}

test "a long conditioning still has its daily round of weights" {
  var kiln = evened_out(load_with(Ending { ..gentle_ending, conditioning_time: 48h.micros() }))
  kiln.run_to(1438)
  expect kiln.last.weighings_wanted == 0
  kiln.run_to(1439)
  expect kiln.last.weighings_wanted == 2
  kiln.round([2240, 2200])
  expect kiln.last.phase == :conditioning and kiln.last.weighings_wanted == 0
}

test "cooling is reported for a step, even if the kiln is cool and the weights are fresh" {
  var kiln = evened_out(load_with(Ending { ..gentle_ending, unloading_temperature: 60 }))
  kiln.run_to(359)
  kiln.round([2240, 2200])
  expect kiln.last.phase == :cooling and kiln.last.weighings_wanted == 0
  kiln.run_to(361)
  expect kiln.last.phase == :finished and kiln.last.target == air(55, 68)
}

test "the cooling target falls at the owner's rate, rounded up, to the unloading temperature" {
  var kiln = cooling_kiln()
  targets: List<(Int, Celsius)> = [
    (360, 55),
    (361, 55),
    (362, 54.9),
    (420, 50),
    (599, 35.1),
    (600, 35),
    (700, 35),
  ]
  for (minute, temperature) in targets {
    kiln.run_to(minute)
    expect kiln.last.phase == :cooling and kiln.last.stage == 3
    expect kiln.last.target == air(temperature, 68)
    kiln.restart()
  }
}

test "a load that has cooled asks for each board, and finishes on their weights" {
  var kiln = cooling_kiln()
  while kiln.minute <= 600 {
    expect kiln.last.weighings_wanted == 0
    kiln.step(kiln.last.target)
  }

  expect kiln.last.weighings_wanted == 2
  kiln.weigh(0, 2260)
  kiln.run_to(602)
  expect kiln.last.phase == :cooling and kiln.last.weighings_wanted == 1

  kiln.weigh(1, 2220)
  for minute in [603, 2000] {
    kiln.run_to(minute)
    expect kiln.last.phase == :finished and kiln.last.weighings_wanted == 0
    expect kiln.last.equipment == all_off and kiln.last.target == air(35, 68)
    kiln.restart()
  }
}

test "a kiln that's five degrees under the cooling target isn't reheated" {
  var kiln = cooling_kiln()
  kiln.run_to(418)

  // It makes no difference whether the heat was on.
  kiln.step(air(each(50.2, 48), 68))
  (temperature, heat): (Celsius, Bool) = each((45.1, true), (45, false))
  kiln.step(air(temperature, 68))
  expect kiln.last.target == air(50, 68) and kiln.last.equipment.heat == heat
}

test "cooling stands still while there's no reading" {
  var kiln = cooling_kiln()
  kiln.run_to(420)
  for _ in 421..=480 {
    kiln.step(none)
    expect kiln.last.equipment == all_off and kiln.last.target == air(50, 68)
  }

  kiln.run_to(492)
  expect kiln.last.target == air(49, 68)
}

test "warm air holds the load, and so does a doubt once it has cooled" {
  var kiln = cooling_kiln()
  kiln.run_to(600)
  for minute in 601..=661 {
    kiln.step(air(35.1, 68))
    expect kiln.last.phase == :cooling and kiln.last.weighings_wanted == 0
    if minute == 660 {
      kiln.weigh(0, 2260)
      kiln.weigh(1, 2220)
    }
  }

  expect kiln.load.weigh(1, 2500, kiln.now()) == :weigh_again(:sudden_gain)
  kiln.step(air(35, 68))
  expect kiln.last.phase == :cooling and kiln.last.weighings_wanted == 1

  kiln.weigh(1, 2220)
  kiln.run_to(663)
  expect kiln.last.phase == :finished
}

test "weights that are still fresh finish the load at the step after it has cooled" {
  var kiln = cooling_kiln()
  (minute, phase): (Int, Phase) = each((481, :cooling), (482, :finished))
  kiln.run_to(minute)
  kiln.round([2240, 2200])
  kiln.run_to(601)
  expect kiln.last.phase == :cooling and kiln.last.weighings_wanted == 0
  kiln.run_to(602)
  expect kiln.last.phase == phase
}

test "a load stays cooled through a restart, warmer air or a failed sensor, but isn't finished" {
  var kiln = cooling_kiln()
  kiln.run_to(601)
  kiln.restart()
  reading: Climate? = each(air(38, 68), none)
  kiln.step(reading)
  expect kiln.last.weighings_wanted == 2

  kiln.weigh(0, 2240)
  kiln.weigh(1, 2200)
  kiln.step(reading)
  expect kiln.last.phase == :cooling and kiln.last.weighings_wanted == 0

  // The weights go stale meanwhile.
  while kiln.minute < 723 { kiln.step(reading) }
  expect kiln.last.phase == :cooling and kiln.last.weighings_wanted == 2
  kiln.weigh(0, 2240)
  kiln.weigh(1, 2200)
  kiln.step(air(35, 68))
  expect kiln.last.phase == :finished
}

test "a thermometer that's stuck under the unloading temperature finishes nothing" {
  var kiln = cooling_kiln()
  kiln.run_to(601)
  for _ in 0..40 { kiln.step(air(33, 68)) }
  kiln.weigh(0, 2240)
  kiln.weigh(1, 2200)
  kiln.step(air(33, 68))
  expect kiln.last.air_fault == :stuck and kiln.last.phase == :cooling
  kiln.step(air(33.5, 68))
  expect kiln.last.phase == :finished
}

// One board at 12% with the default settings, whose first step is at minute 0.
fn lone_board_kiln(schedules: [Schedule] = [peroba()]) -> Kiln {
  load =
    Load.new_with_ending(schedules, [tested_at(12)], furniture, gentle_ending, Settings {}, at(0m))
  Kiln(load, minute: 0)
}

// Weighs that board whenever it's asked for. With no `reading`, the air is on target.
fn Kiln.tend_to(edit self, minute: Int, reading: Climate? = none) {
  while @minute < minute {
    if @last.weighings_wanted > 0 { @weigh(0, 2240) }
    @step(reading else @last.target)
  }
}

// It began to cool at minute 3244, and its air has stayed at 56 degrees up to that minute.
fn hot_kiln(minute: Int) -> Kiln {
  var kiln = lone_board_kiln()
  kiln.tend_to(3244)
  expect kiln.last.phase == :cooling
  kiln.tend_to(minute, air(56, 68))
  kiln
}

test "one bad reading doesn't finish a hot load" {
  var kiln = hot_kiln(3543)
  kiln.step(air(0, 68))
  expect kiln.last.weighings_wanted == 1
  kiln.tend_to(3600, air(56, 68))
  expect kiln.last.phase == :cooling and kiln.last.target.temperature == 35

  readings: List<(Climate?, Phase)> = [
    (none, :cooling),
    (air(35.1, 68), :cooling),
    (air(35, 68), :finished),
  ]
  for (reading, phase) in readings {
    kiln.step(reading)
    expect kiln.last.phase == phase
  }
}

test "nor does it if the weights are fresh already, though two cool readings do" {
  (first, second, phase): (Celsius, Celsius, Phase) = each((0, 56, :cooling), (35, 35, :finished))
  var kiln = hot_kiln(3540)
  kiln.weigh(0, 2240)
  kiln.tend_to(3543, air(56, 68))
  kiln.step(air(first, 68))
  expect kiln.last.phase == :cooling and kiln.last.weighings_wanted == 0
  kiln.step(air(second, 68))
  expect kiln.last.phase == phase and kiln.last.weighings_wanted == 0
}

test "a target that's under the unloading temperature stays put, and new weights are needed" {
  var kiln = evened_out(load_with(Ending {
    ..gentle_ending,
    conditioning_time: 0,
    unloading_temperature: 60,
  }))

  for minute in 0..=1 {
    kiln.run_to(minute)
    expect kiln.last.phase == :cooling and kiln.last.target == air(55, 68)
    expect kiln.last.weighings_wanted == 2
  }
}

test "a board that's too dry sends a cooling load back to evening out" {
  var kiln = cooling_kiln()
  kiln.run_to(each(420, 601))
  kiln.round([2240, 2198])
  expect kiln.last.phase == :evening_out and kiln.last.target == air(55, 68)
}

test "a weight or a retest outside the range and the gain sends a conditioning load back" {
  (index, moisture, phase, stage, target): (Int, Percent, Phase, Size, Climate) = each(
    (0, 13.5, :conditioning, 3, air(55, 85)),
    (0, 13.6, :drying, 2, air(55, 40)),
    (1, 9.9, :evening_out, 3, air(55, 68)),
  )

  var kiln = evened_out(load_with(gentle_ending))
  kiln.run_to(330)
  if each(true, false) {
    kiln.weigh(index, grams_at(moisture))
  } else {
    kiln.load.retest(index, tested_at(moisture), kiln.now())
  }

  kiln.restart()
  kiln.run_to(331)
  expect (kiln.last.phase, kiln.last.stage, kiln.last.target) == (phase, stage, target)
  expect kiln.last.conditioning_left == if phase is :conditioning { 29m } else { 0s }
}

test "a load that went back is conditioned again in full, even if no step saw it go" {
  var kiln = evened_out(load_with(gentle_ending))
  kiln.run_to(each(330, 420, 601))
  kiln.weigh(1, 2198)
  if each(true, false) { kiln.step(kiln.last.target) }
  kiln.round([2240, 2200])
  expect kiln.last.phase == :conditioning and kiln.last.conditioning_left == 6h

  kiln.run_to(kiln.minute + 360)
  expect kiln.last.phase == :cooling and kiln.last.target == air(55, 68)
  expect kiln.last.weighings_wanted == 0
}

test "the gain doesn't excuse a board that's too wet for the last drying stage" {
  var schedule = peroba()
  schedule.stages[1].until = 13
  (weight, phase, stage, target): (Grams, Phase, Size, Climate) =
    each((2260, :cooling, 3, air(50, 68)), (2262, :drying, 1, air(50, 60)))

  var kiln = evened_out(load_with(gentle_ending, schedule: schedule))
  kiln.run_to(420)
  kiln.weigh(0, weight)
  kiln.run_to(421)
  expect (kiln.last.phase, kiln.last.stage, kiln.last.target) == (phase, stage, target)
}

test "a hardier species neither delays conditioning nor narrows the gain" {
  var kiln = lone_board_kiln(each([peroba(), hardy()], [hardy(), peroba()]))
  kiln.tend_to(2884)
  expect kiln.last.stage_count == 4
  expect kiln.last.phase == :conditioning and kiln.last.conditioning_left == 6h

  kiln.tend_to(3214)
  expect kiln.load.weigh(0, 2260, kiln.now()) == :accepted(13)
  kiln.run_to(3215)
  expect kiln.last.phase == :conditioning and kiln.last.conditioning_left == 29m
}

// The fifth release wrote this as that load began, so don't write it again.
const fifth_six_stages: [u8] = embed "../golden/six_stages_fifth_release.bin"

test "such a load in an earlier release's save keeps its six stages" {
  var kiln = Kiln(Load.restore(fifth_six_stages), minute: 0)
  kiln.restart()
  kiln.tend_to(721 * 6)
  expect kiln.last.stage_count == 6
  expect kiln.last.phase == :conditioning and kiln.last.conditioning_left == 6h
}

test "a board that's too dry sends the load to the stage that suits the wettest" {
  var kiln = cooling_kiln()
  kiln.round([2260, 2198])
  expect kiln.last.phase == :drying and kiln.last.stage == 2
}

test "the minimum stage time holds a load that went back, but not its ending" {
  tests = [tested_at(12), tested_at(10)]
  var kiln =
    Kiln(Load.new_with_ending([peroba()], tests, furniture, gentle_ending, Settings {}, at(-4m)))
  for stage in 1..=4 {
    kiln.run_to(720 * stage - 1)
    kiln.round([2240, 2200])
  }

  kiln.run_to(2880 + 601)
  if each(true, false) {
    kiln.round([2240, 2200])
    expect kiln.last.phase == :finished
  } else {
    kiln.weigh(1, 2198)
    kiln.run_to(kiln.minute + 718)
    kiln.round([2240, 2200])
    expect kiln.last.phase == :evening_out
    kiln.step(kiln.last.target)
    expect kiln.last.phase == :conditioning
  }
}

test "taking back the weight that ended evening out sends the load back, if the board was too dry" {
  (weight, phase): (Grams, Phase) = each((2200, :conditioning), (2198, :evening_out))
  var kiln = Kiln(load_with(gentle_ending))
  for _ in 0..3 { kiln.round([2240, weight]) }
  kiln.round([2240, 2202])
  expect kiln.last.phase == :conditioning

  _ = kiln.load.take_back(1)
  kiln.run_to(1)
  expect kiln.last.phase == phase and kiln.last.weighings_wanted == 1
}

test "a weight that's taken back doesn't prolong conditioning, but holds a load that has cooled" {
  var kiln = evened_out(load_with(gentle_ending))
  expect kiln.load.take_back(1) == 10
  kiln.run_to(360)
  expect kiln.last.phase == :cooling and kiln.last.weighings_wanted == 1

  kiln.run_to(601)
  for index in [0, 1, 1] { kiln.weigh(index, 2220) }
  expect kiln.load.take_back(1) == 11
  kiln.run_to(602)
  expect kiln.last.phase == :cooling and kiln.last.weighings_wanted == 1

  kiln.weigh(1, 2220)
  kiln.run_to(603)
  expect kiln.last.phase == :finished
}

test "a floor that a weight switched stays so when that weight is taken back" {
  (tested, mistyped, is_floor_on): (Percent, Grams, Bool) = each((9, 2160, true), (8, 2200, false))
  var kiln = Kiln(load_with(gentle_ending, [34, tested]))
  kiln.run_to(720)
  kiln.weigh(1, 2180)
  kiln.run_to(1440)
  expect kiln.last.is_floor_on != is_floor_on

  kiln.weigh(1, mistyped)
  kiln.run_to(1441)
  expect kiln.load.take_back(1) == 9
  kiln.run_to(1442)
  expect kiln.last.is_floor_on == is_floor_on
}
