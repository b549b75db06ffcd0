import ./src/fixtures { at, furniture, grams_at, imbuia, peroba, tested_at }
import ./src/units { Celsius }

// Its drying stages end at 30%, 25%, 20% and 12%, and stage 4 evens it out to between 10% and 12%.
fn load_of(moistures: [Percent], settings: Settings = Settings {}) -> Load {
  Load.new([peroba(), imbuia()], moistures.map(tested_at), furniture, settings, at(0h))
}

// One peroba board, which was tested at 2680 g and 34% at that time.
fn lone_board(weighed_at: Moment = at(0h)) -> Load {
  calibration = MoistureTest { weight: 2680, moisture: 34, weighed_at: weighed_at.micros() }
  Load.new([peroba()], [calibration], furniture, Settings {}, at(0h))
}

fn Load.step_at(edit self, elapsed: Duration) -> Instructions {
  @step(air_at(elapsed, 25), at(elapsed))
}

fn air_at(elapsed: Duration, temperature: Celsius, humidity: Percent = 80) -> AirReading {
  AirReading { climate: Climate { temperature, humidity }, taken_at: at(elapsed).micros() }
}

// Takes a step each minute up to that time, with the air on target.
fn Load.run_until(edit self, elapsed: Duration) {
  while @sensors.checked_at < at(elapsed) {
    now = min(@sensors.checked_at + 1m, at(elapsed))
    _ = @step(AirReading { climate: @target(), taken_at: now.micros() }, now)
  }
}

// Runs the kiln until that time, weighs every sample, and then takes a step.
fn Load.round(edit self, moistures: [Percent], elapsed: Duration) -> Instructions {
  @run_until(elapsed)
  for index, moisture in moistures {
    expect @weigh(index, grams_at(moisture), at(elapsed)) == :accepted(moisture)
  }

  @step_at(elapsed)
}

// It has just begun to even out, at 48 hours.
fn evening_load() -> Load {
  var load = load_of([12, 8])
  for stage in 1..=4 { expect load.round([12, 8], 12h * stage).stage == stage }
  load
}

const warming = Equipment { heat: true, vent: false, humidify: true }

fn Load.step_reading(edit self, temperature: Celsius, minute: Int) -> Instructions {
  @step(air_at(1m * minute, temperature), at(1m * minute))
}

test "a restored load keeps its stage, its estimates and its doubts" {
  var load = evening_load()
  load.run_until(49h)
  expect load.weigh(0, grams_at(5), at(49h)) == :weigh_again(:sudden_loss)

  var restored = Load.restore(load.save())
  for index in 0..2 {
    expect restored.report(index, at(50h)) == load.report(index, at(50h))
  }

  expect restored.step_at(50h) == load.step_at(50h)
  expect restored.weigh(0, grams_at(5), at(500h)) == :weigh_again(:sudden_loss)
}

// No setting has its default, and nor does anything else that a save holds.
fn busy_load() -> Load {
  var load = load_of([31, 20], Settings {
    weigh_every: 20h,
    weight_fresh_for: 3h,
    min_stage_time: 6h,
    weighing_noise: 0.3,
    max_daily_change: 4,
    air_fresh_for: 90s,
    stuck_after: 20m,
  })

  expect load.round([29, 19], 24h).stage == 1
  expect load.weigh(0, grams_at(29.1), at(24h + 5m)) == :accepted(29.1)
  expect load.weigh(1, grams_at(9), at(24h + 5m)) == :weigh_again(:sudden_loss)
  expect load.step_at(24h + 10m).equipment == warming
  load
}

test "a restored load is wholly the one that was saved, with its relays off" {
  load = busy_load()
  expect Load.restore(load.save()) == Load { ..load, running: all_off }
}

// The first release wrote this. Don't write it again, since a load may be in the kiln during an
// upgrade, and the round trip would still hold if the format changed at both ends.
const first_release_save: [u8] = embed "golden/busy_load.bin"

test "a save from the first release is still read" {
  restored = Load.restore(first_release_save)
  load = busy_load()

  // It has neither the time that the stage has run, nor a sample's earlier weights.
  expect Load { ..restored, samples: load.samples }
    == Load { ..load, running: all_off, time_in_stage: 0s }
  expect restored.samples.size == load.samples.size
  for index, sample in restored.samples {
    expect restored.report(index, at(25h)) == load.report(index, at(25h))
    original = load.samples[index]
    expect (sample.calibration, sample.counts, sample.jumped_at)
      == (original.calibration, original.counts, original.jumped_at)
  }
}

test "a sample from that save is judged by its last weight" {
  var load = Load.restore(first_release_save)
  expect load.weigh(0, grams_at(28.6), at(25h)) == :weigh_again(:sudden_loss)
  expect load.weigh(0, grams_at(28.7), at(25h)) == :accepted(28.7)
}

// The first and the second release wrote one each, so don't write these again either. Three boards
// were tested at 34%, with dates of 0, a month before the start and a year after it. The
// thermometer has just been called stuck at 25.0, at minute 30.
const first_odd_dates: [u8] = embed "golden/odd_dates_first_release.bin"
const second_odd_dates: [u8] = embed "golden/odd_dates_second_release.bin"

test "a save from either earlier release opens, whatever its tests' dates" {
  var load = Load.restore(each(first_odd_dates, second_odd_dates))
  for index, weighed_at in [Moment.epoch(), at(-24h * 30), at(24h * 365)] {
    expect load.report(index, at(31m))
      == SampleReport { moisture: 34, weighed_at, needs_weighing: false, doubt: none }
  }

  expect load.step_at(31m).air_fault == :stuck
}

test "a thermometer that was stuck in such a save has to fall by two degrees" {
  var load = Load.restore(each(first_odd_dates, second_odd_dates))
  expect load.step_reading(23.1, 31).air_fault == :stuck
  expect load.step_reading(23, 32).equipment.heat
}

test "an old test in such a save allows only three days' change" {
  var load = Load.restore(each(first_odd_dates, second_odd_dates))
  index = each(0, 1)
  expect load.weigh(index, 2368, at(1h)) == :weigh_again(:sudden_loss)
  expect load.weigh(index, 2370, at(1h)) == :accepted(18.5)
}

test "a future test in such a save allows only the noise, until a retest" {
  var load = Load.restore(each(first_odd_dates, second_odd_dates))
  expect load.weigh(2, 2640, at(24h)) == :weigh_again(:sudden_loss)
  load.retest(2, tested_at(34), at(24h))
  expect load.weigh(2, 2640, at(24h)) == :accepted(32)
}

// The third release, the last without endings, wrote these, so don't write them again. Two peroba
// boards are at 12% and 10%, with no minimum stage time, a minute before the start and at it.
const third_evening_out: [u8] = embed "golden/evening_out_third_release.bin"
const third_finished: [u8] = embed "golden/finished_third_release.bin"

test "a load that the third release was evening out finishes straight after that" {
  var load = Load.restore(third_evening_out)
  expect load.step_at(0m).phase == :evening_out
  expect load.round([12, 10], 1m).phase == :finished
}

test "a load that it finished stays finished, with its target" {
  var load = Load.restore(third_finished)
  instructions = load.step_at(1m)
  expect instructions.phase == :finished and instructions.equipment == all_off
  expect instructions.target == Climate { temperature: 55, humidity: 68 }
}

// The fourth release, the last that couldn't take a weight back, wrote this, so don't write it
// again. It has an ending. Two peroba boards were tested at 34% and 33%, and believed at 29% and
// 32% a day later. A minute after that, the first was doubted at 32%.
const fourth_mistyped: [u8] = embed "golden/mistyped_fourth_release.bin"

test "a save from the fourth release keeps its estimates and its doubt" {
  load = Load.restore(fourth_mistyped)
  expect load.report(0, at(25h))
    == SampleReport { moisture: 29, weighed_at: at(24h), needs_weighing: true, doubt: :sudden_gain }
  expect load.report(1, at(25h))
    == SampleReport { moisture: 32, weighed_at: at(24h), needs_weighing: false, doubt: none }
}

test "an earlier release's save has nothing to take back" {
  var load = Load.restore(
    each(first_release_save, first_odd_dates, second_odd_dates, third_evening_out, fourth_mistyped)
  )

  before = copy load
  for index in 0..before.samples.size { expect load.take_back(index) fails :nothing_to_take_back }
  expect load == before
}

test "its next believed weight can be taken back" {
  (saved, estimate): ([u8], Percent) = each((first_release_save, 29.1), (fourth_mistyped, 29))
  var load = Load.restore(saved)
  expect load.weigh(0, grams_at(28.8), at(25h)) == :accepted(28.8)
  expect load.take_back(0) == estimate
}

// The fifth release, the last in which every sudden change stopped the allowance, wrote this, so
// don't write it again. Three peroba boards were tested at 34%, and each was doubted at 32%. The
// first and the last were doubted in 1970, and the last was then believed at 33.8% at hour 24. The
// second was believed at 33% at hour 24, and then doubted with the clock at hour 12.
const fifth_clock_behind: [u8] = embed "golden/clock_behind_fifth_release.bin"

test "a doubt that an earlier release made with the clock behind doesn't stop the allowance" {
  var load = Load.restore(fifth_clock_behind)
  expect load.take_back(2) == 34
  for index in 0..3 {
    expect load.report(index, at(48h))?.doubt == :sudden_loss
    expect load.weigh(index, 2640, at(48h)) == :accepted(32)
  }
}

test "the next sudden change does stop it" {
  var load = Load.restore(fifth_clock_behind)
  index = each(0, 1)
  expect load.weigh(index, 2400, at(48h)) == :weigh_again(:sudden_loss)
  expect load.weigh(index, 2400, at(480h)) == :weigh_again(:sudden_loss)
  expect load.weigh(index, 2640, at(480h)) == :accepted(32)
}

test "a finished load refuses a taking back before anything else" {
  var load = evening_load()
  expect load.round([11, 10], 72h).phase == :finished
  if each(true, false) { load = Load.restore(third_finished) }
  expect load.take_back(each(-1, 0, 1, 2)) fails :already_finished
}

test "a power cut neither counts as heating nor keeps weights fresh" {
  var load = load_of([15])
  expect load.round([15], 12h - 1m).equipment == warming

  var restored = Load.restore(load.save())
  instructions = restored.step_at(24h)
  expect instructions.equipment == warming
  expect instructions.stage == 0 and instructions.weighings_wanted == 1
}

test "a save that's cut short or damaged anywhere is refused" {
  saved = evening_load().save()
  for position in 0..saved.size {
    var damaged = copy saved
    damaged[position] ^= 1
    expect Load.restore(damaged) fails :damaged
    expect Load.restore(saved[..position]) fails :damaged
  }

  // This is the right checksum for no bytes.
  expect Load.restore([0, 0, 0, 0]) fails :unreadable
}

// The logbook's tests need these between steps, where no call gives them.
pub fn stage_of(load: Load) -> Size { load.stage }
pub fn time_in_stage(load: Load) -> Duration { load.time_in_stage }
