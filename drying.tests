// These test saves, both today's and every earlier release's. They're here because they look at a
// load's private fields. The other tests of a whole load are in src/, by subject.

import ./src/fixtures { at, grams_at, tested_at, two_species }
import ./src/kiln { Kiln, air, cold_air, evening_kiln, new_load, warming }

// The logbook's tests need these between steps, where no call gives them.
pub fn stage_of(load: Load) -> Size { load.stage }
pub fn time_in_stage(load: Load) -> Duration { load.time_in_stage }

test "a restored load keeps its stage, its estimates and its doubts" {
  var kiln = evening_kiln()
  kiln.run_to(49h)
  expect kiln.weigh(0, grams_at(5)) == :weigh_again(:sudden_loss)

  var restored = copy kiln
  restored.restart()
  for index in 0..2 {
    expect restored.load.report(index, at(50h)) == kiln.load.report(index, at(50h))
  }

  kiln.step_at(50h, cold_air)
  restored.step_at(50h, cold_air)
  expect restored.last == kiln.last
  expect restored.load.weigh(0, grams_at(5), at(500h)) == :weigh_again(:sudden_loss)
}

test "a power cut neither counts as heating nor keeps weights fresh" {
  var kiln = Kiln(new_load([15], species: two_species()))
  kiln.round_at(12h - 1m, [15])
  kiln.step_at(12h - 1m, cold_air)
  expect kiln.last.equipment == warming

  kiln.restart()
  kiln.step_at(24h, cold_air)
  expect kiln.last.equipment == warming
  expect kiln.last.stage == 0 and kiln.last.weighings_wanted == 1
}

test "a save that's cut short or damaged anywhere is refused" {
  saved = evening_kiln().load.save()
  for position in 0..saved.size {
    var damaged = copy saved
    damaged[position] ^= 1
    expect Load.restore(damaged) fails :damaged
    expect Load.restore(saved[..position]) fails :damaged
  }

  // This is the right checksum for no bytes.
  expect Load.restore([0, 0, 0, 0]) fails :unreadable
}

// No setting has its default, and nor does anything else that a save holds.
fn busy_load() -> Load {
  settings = Settings {
    weigh_every: 20h,
    weight_fresh_for: 3h,
    min_stage_time: 6h,
    weighing_noise: 0.3,
    max_daily_change: 4,
    air_fresh_for: 90s,
    stuck_after: 20m,
  }

  var kiln = Kiln(new_load([31, 20], settings, two_species()))
  kiln.round_at(24h, [29, 19])
  expect kiln.last.stage == 1
  kiln.step_at(24h, cold_air)

  kiln.clock = 24h + 5m
  expect kiln.weigh(0, grams_at(29.1)) == :accepted(29.1)
  expect kiln.weigh(1, grams_at(9)) == :weigh_again(:sudden_loss)
  kiln.step_at(24h + 10m, cold_air)
  expect kiln.last.equipment == warming
  kiln.load
}

test "a restored load is wholly the one that was saved, with its relays off" {
  load = busy_load()
  expect Load.restore(load.save()) == Load { ..load, running: all_off }
}

// Earlier releases wrote the saves from here on. Don't write any of them again, since a load may be
// in the kiln during an upgrade, and the round trip would still hold if the format changed at both
// ends.

// The first release wrote this, from `busy_load`.
const first_release_save: [u8] = embed "golden/busy_load.bin"

test "a save from the first release is still read" {
  restored = Load.restore(first_release_save)
  load = busy_load()

  // It has neither the time that the stage has run, nor a sample's earlier weights.
  expect Load { ..restored, samples: load.samples }
    == Load { ..load, running: all_off, time_in_stage: 0s }
  expect restored.samples.size == load.samples.size
  for index, sample in restored.samples {
    expect restored.report(index, at(25h)) == load.report(index, at(25h))
    original = load.samples[index]
    expect (sample.calibration, sample.counts, sample.stopped_at)
      == (original.calibration, original.counts, original.stopped_at)
  }
}

test "a sample in the first release's save is judged by its last weight" {
  var load = Load.restore(first_release_save)
  expect load.weigh(0, grams_at(28.6), at(25h)) == :weigh_again(:sudden_loss)
  expect load.weigh(0, grams_at(28.7), at(25h)) == :accepted(28.7)
}

// The first and the second release wrote one each. Three boards were tested at 34%, with dates of
// 0, a month before the start and a year after it. The thermometer has just been called stuck at
// 25.0, at minute 30.
const first_odd_dates: [u8] = embed "golden/odd_dates_first_release.bin"
const second_odd_dates: [u8] = embed "golden/odd_dates_second_release.bin"

test "a save from the first or second release opens, whatever its tests' dates" {
  load = Load.restore(each(first_odd_dates, second_odd_dates))
  for index, weighed_at in [Moment.epoch(), at(-24h * 30), at(24h * 365)] {
    expect load.report(index, at(31m))
      == SampleReport { moisture: 34, weighed_at, needs_weighing: false, doubt: none }
  }

  expect Kiln(load, 31m, cold_air).last.air_fault == :stuck
}

test "a thermometer that the first or second release saved as stuck has to fall by two degrees" {
  var kiln = Kiln(Load.restore(each(first_odd_dates, second_odd_dates)), 31m, air(23.1, 80))
  expect kiln.last.air_fault == :stuck
  kiln.step(air(23, 80))
  expect kiln.last.equipment.heat
}

test "an old test that the first or second release saved allows only three days' change" {
  var load = Load.restore(each(first_odd_dates, second_odd_dates))
  index = each(0, 1)
  expect load.weigh(index, 2368, at(1h)) == :weigh_again(:sudden_loss)
  expect load.weigh(index, 2370, at(1h)) == :accepted(18.5)
}

test "a future test that the first or second release saved allows only the noise, until a retest" {
  var load = Load.restore(each(first_odd_dates, second_odd_dates))
  expect load.weigh(2, 2640, at(24h)) == :weigh_again(:sudden_loss)
  load.retest(2, tested_at(34), at(24h))
  expect load.weigh(2, 2640, at(24h)) == :accepted(32)
}

// The third release, the last without endings, wrote these. Two peroba boards are at 12% and 10%,
// with no minimum stage time, a minute before the start and at it.
const third_evening_out: [u8] = embed "golden/evening_out_third_release.bin"
const third_finished: [u8] = embed "golden/finished_third_release.bin"

test "a load that the third release was evening out finishes straight after that" {
  var kiln = Kiln(Load.restore(third_evening_out))
  expect kiln.last.phase == :evening_out
  kiln.round_at(1m, [12, 10])
  expect kiln.last.phase == :finished
}

test "a load that the third release finished stays finished, with its target" {
  kiln = Kiln(Load.restore(third_finished), 1m, cold_air)
  expect kiln.last.phase == :finished and kiln.last.equipment == all_off
  expect kiln.last.target == air(55, 68)
}

test "a load that the third release finished refuses a taking back before anything else" {
  var load = Load.restore(third_finished)
  expect load.take_back(each(-1, 0, 1, 2)) fails :already_finished
}

// The fourth release, the last that couldn't take a weight back, wrote this. It has an ending. Two
// peroba boards were tested at 34% and 33%, and believed at 29% and 32% a day later. A minute after
// that, the first was doubted at 32%.
const fourth_mistyped: [u8] = embed "golden/mistyped_fourth_release.bin"

test "a save from the fourth release keeps its estimates and its doubt" {
  load = Load.restore(fourth_mistyped)
  expect load.report(0, at(25h))
    == SampleReport { moisture: 29, weighed_at: at(24h), needs_weighing: true, doubt: :sudden_gain }
  expect load.report(1, at(25h))
    == SampleReport { moisture: 32, weighed_at: at(24h), needs_weighing: false, doubt: none }
}

test "a save from the first four releases has nothing to take back" {
  var load = Load.restore(
    each(first_release_save, first_odd_dates, second_odd_dates, third_evening_out, fourth_mistyped)
  )

  before = copy load
  for index in 0..before.samples.size { expect load.take_back(index) fails :nothing_to_take_back }
  expect load == before
}

test "the next believed weight after a first or fourth release's save can be taken back" {
  (saved, estimate): ([u8], Percent) = each((first_release_save, 29.1), (fourth_mistyped, 29))
  var load = Load.restore(saved)
  expect load.weigh(0, grams_at(28.8), at(25h)) == :accepted(28.8)
  expect load.take_back(0) == estimate
}

// The fifth release, the last in which every sudden change stopped the allowance, wrote this. Three
// peroba boards were tested at 34%, and each was doubted at 32%. The first and the last were
// doubted in 1970, and the last was then believed at 33.8% at hour 24. The second was believed at
// 33% at hour 24, and then doubted with the clock at hour 12.
const fifth_clock_behind: [u8] = embed "golden/clock_behind_fifth_release.bin"

test "a doubt that the fifth release made with the clock behind doesn't stop the allowance" {
  var load = Load.restore(fifth_clock_behind)
  expect load.take_back(2) == 34
  for index in 0..3 {
    expect load.report(index, at(48h))?.doubt == :sudden_loss
    expect load.weigh(index, 2640, at(48h)) == :accepted(32)
  }
}

test "a sudden change stops the allowance after the fifth release's doubt with the clock behind" {
  var load = Load.restore(fifth_clock_behind)
  index = each(0, 1)
  expect load.weigh(index, 2400, at(48h)) == :weigh_again(:sudden_loss)
  expect load.weigh(index, 2400, at(480h)) == :weigh_again(:sudden_loss)
  expect load.weigh(index, 2640, at(480h)) == :accepted(32)
}

// The fifth release wrote this as the load began. It has an ending, one board at 12%, and both
// peroba and the hardy species, which would now make four stages.
const fifth_six_stages: [u8] = embed "golden/six_stages_fifth_release.bin"

test "a load that the fifth release gave six stages keeps them" {
  var kiln = Kiln(Load.restore(fifth_six_stages))
  kiln.restart()
  kiln.tend_to(721m * 6, 2240)
  expect kiln.last.stage_count == 6
  expect kiln.last.phase == :conditioning and kiln.last.conditioning_left == 6h
}
