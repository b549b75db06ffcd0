// These test which weights a whole load believes and asks for, by the calls that a kiln program
// has.

import ../drying { SampleReport, Verdict }
import ./fixtures { at, grams_at, tested_at, two_species }
import ./kiln { Kiln, cold_air, evening_kiln, new_load, no_minimum_time, warming }
import ./sample { Grams, MoistureTest }
import ./settings { Settings }

test "an unknown sample is refused" {
  var load = new_load([30])
  expect load.weigh(each(-1, 1), grams_at(30), at(0h)) fails :unknown_sample
}

test "an implausible weight holds the load until the board is weighed again" {
  var kiln = Kiln(new_load([31], species: two_species()))
  kiln.run_to(24h)
  kiln.believe(0, grams_at(29))
  expect kiln.weigh(0, grams_at(19)) == :weigh_again(:sudden_loss)
  kiln.step_at(24h, kiln.last.target)
  expect kiln.last.stage == 0
  kiln.round_at(24h, [29])
  expect kiln.last.stage == 1
}

test "a mistyped weight is doubted, however old the moisture test is" {
  var kiln = Kiln(new_load([34], tested: each(at(-24h * 30), Moment.epoch())))
  kiln.run_to(12h)
  expect kiln.weigh(0, 2100) == :weigh_again(:sudden_loss)
  kiln.run_to(12h + 1m)
  expect kiln.last.stage == 0
  expect kiln.weigh(0, 2670) == :accepted(33.5)
}

test "ten days allow three days' change and the noise, in either direction" {
  verdicts: List<(Grams, Verdict)> = [
    (2370, :accepted(18.5)),
    (2368, :weigh_again(:sudden_loss)),
    (2990, :accepted(49.5)),
    (2992, :weigh_again(:sudden_gain)),
  ]
  for (weight, verdict) in verdicts {
    var load = new_load([34])
    expect load.weigh(0, weight, at(240h)) == verdict
  }
}

test "a board may dry by more than three days' change over several weighings" {
  var load = new_load([34])
  expect load.weigh(0, 2400, at(240h)) == :accepted(20)
  expect load.weigh(0, 2200, at(480h)) == :accepted(10)
}

test "a board that truly dried by over three days' change in one gap stays doubted until a retest" {
  var load = new_load([34])
  for day in 10..20 {
    expect load.weigh(0, grams_at(15), at(24h * day)) == :weigh_again(:sudden_loss)
  }

  load.retest(0, tested_at(15, at(480h)), at(480h))
  expect load.weigh(0, grams_at(15), at(480h)) == :accepted(15)
}

// It was believed at 32% at hour 24, and a slip was then doubted with the clock 30 days ahead.
fn doubted_ahead() -> Kiln {
  var kiln = Kiln(new_load([34]))
  kiln.run_to(24h)
  expect kiln.weigh(0, 2640) == :accepted(32)
  expect kiln.load.weigh(0, 2064, at(24h * 31)) == :weigh_again(:sudden_loss)
  kiln
}

test "a doubt while the clock was ahead excuses no loss, at once or after a wait" {
  var kiln = doubted_ahead()
  kiln.run_to(24h + 5m)
  expect kiln.weigh(0, 2340) == :weigh_again(:sudden_loss)
  kiln.run_to(24h + 6m)
  expect kiln.last.stage == 0 and kiln.last.weighings_wanted == 1

  kiln.run_to(120h)
  expect kiln.weigh(0, 2340) == :weigh_again(:sudden_loss)
  expect kiln.weigh(0, 2640) == :accepted(32)
}

test "a day after a doubt with the clock ahead, the board is allowed just a day's change" {
  (weight, verdict): (Grams, Verdict) =
    each((2530, :accepted(26.5)), (2528, :weigh_again(:sudden_loss)))
  var kiln = doubted_ahead()
  kiln.run_to(48h)
  expect kiln.weigh(0, weight) == verdict
}

test "a doubt while the clock read 1970 doesn't hold up true weights, or excuse false ones" {
  weighings: [(Grams, Verdict); 2] = each(
    [(2640, :accepted(32)), (2668, :accepted(33.4))],
    [(2500, :weigh_again(:sudden_loss)), (2500, :weigh_again(:sudden_loss))],
  )

  [(first, first_verdict), (second, second_verdict)] = weighings
  var kiln = Kiln(new_load([34]))
  kiln.run_to(24h)
  kiln.restart()
  expect kiln.load.weigh(0, first, Moment.epoch()) == :weigh_again(:sudden_loss)
  kiln.step_at(25h, kiln.last.target)
  expect kiln.last.weighings_wanted == 1
  expect kiln.weigh(0, first) == first_verdict
  kiln.run_to(72h)
  expect kiln.weigh(0, second) == second_verdict
}

test "a doubt while the clock read 1970 doesn't undo the stop at an earlier sudden change" {
  var kiln = Kiln(new_load([34]))
  kiln.run_to(24h)
  expect kiln.weigh(0, 2500) == :weigh_again(:sudden_loss)
  expect kiln.load.weigh(0, 2500, Moment.epoch()) == :weigh_again(:sudden_loss)
  kiln.run_to(72h)
  expect kiln.weigh(0, 2500) == :weigh_again(:sudden_loss)
  expect kiln.weigh(0, 2640) == :accepted(32)
}

// Takes one step on target at that time, and returns the samples that it asks for.
fn Kiln.wanted_at(edit self, clock: Duration) -> List<Int> {
  @step_at(clock, @last.target)
  var indexes = List<Int>(), index = 0
  while @load.report(index, @now()) is some(report) {
    if report.needs_weighing { indexes.push(index) }
    index += 1
  }

  expect @last.weighings_wanted == indexes.size
  indexes
}

test "every sample is asked for once a day" {
  var kiln = Kiln(new_load([40, 35], species: two_species()))
  expect kiln.wanted_at(23h) == [] and kiln.wanted_at(24h) == [0, 1]
  kiln.believe(0, grams_at(39))
  expect kiln.wanted_at(24h) == [1]
  kiln.clock = 25h
  kiln.believe(1, grams_at(34))
  expect kiln.wanted_at(48h - 1s) == [] and kiln.wanted_at(48h) == [0, 1]
}

test "samples are still asked for while the thermometer is stuck" {
  var kiln = Kiln(new_load([40, 35]), reading: cold_air)
  (clock, wanted) = each((24h - 1s, 0), (24h, 2))
  kiln.step_at(clock, cold_air)
  expect kiln.last.air_fault == :stuck and kiln.last.weighings_wanted == wanted
}

test "unasked weights complete a round just if they're fresh together, and a save keeps that" {
  (second_weighed, due) = each((180m, 1500m), (181m, 1440m))
  var kiln = Kiln(new_load([34, 33]))
  kiln.run_to(60m)
  kiln.believe(0, 2680)
  kiln.run_to(second_weighed)
  kiln.believe(1, 2660)
  kiln.restart()

  kiln.run_to(due - 1m)
  expect kiln.last.weighings_wanted == 0
  kiln.run_to(due)
  expect kiln.last.weighings_wanted == 2
}

test "a board that's weighed early each day doesn't put off the other" {
  var kiln = Kiln(new_load([34, 33], Settings { weight_fresh_for: 24h })), asked_at = List<Int>()
  kiln.round_at(0h, [34, 33])
  for minute in 1..=73 * 60 {
    kiln.step(kiln.last.target)
    if minute % 1440 == 23 * 60 { kiln.believe(0, 2680) }
    if kiln.load.report(1, kiln.now())?.needs_weighing == true {
      asked_at.push(minute)
      kiln.believe(1, 2660)
    }
  }

  expect asked_at == [1441, 2882, 4323]
}

test "a board that's weighed again just after a round doesn't put off the next" {
  var kiln = Kiln(new_load([34, 33]))
  kiln.round_at(0h, [34, 33])
  kiln.run_to(1h)
  kiln.believe(0, 2680)
  kiln.run_to(1439m)
  expect kiln.wanted_at(1439m) == [] and kiln.wanted_at(1440m) == [0, 1]
}

type FreshHours = Int where 1 <= it <= 24
type Hours = Int where 0 <= it <= 30
type Board = Int where 0 <= it <= 1

test "whichever boards are weighed unasked, none goes over a day without being asked for" (
  fresh_hours: FreshHours,
  weighings: List<(Hours, Board)>,
) {
  var kiln = Kiln(new_load([34, 33], Settings { weight_fresh_for: 1h * fresh_hours }))
  kiln.round_at(0h, [34, 33])
  var weighed_at = [0h, 0h]
  for (wait, board) in weighings {
    for _ in 0..wait {
      wanted = kiln.wanted_at(kiln.clock + 1h)
      for index, last in weighed_at {
        if kiln.clock - last > 24h { expect wanted.has(index) }
      }
    }

    kiln.believe(board, [2680, 2660][board])
    weighed_at[board] = kiln.clock
  }
}

test "if nobody weighs, the kiln holds its stage and keeps asking" {
  var kiln = Kiln(new_load([15], species: two_species()))
  kiln.run_to(240h)
  kiln.step_at(240h, cold_air)
  expect kiln.last.stage == 0 and kiln.last.weighings_wanted == 1
  expect kiln.last.equipment == warming
}

test "a weight that goes stale before the round is over is asked for again" {
  var kiln = Kiln(new_load([40, 35], species: two_species()))
  _ = kiln.load.weigh(0, grams_at(39), at(24h))
  _ = kiln.load.weigh(1, grams_at(34), at(27h))
  expect kiln.wanted_at(27h) == [0]
}

test "wood that's already dry is asked for as soon as its stage may end" {
  var kiln = Kiln(new_load([15], species: two_species()))
  kiln.run_to(12h - 1m)
  expect kiln.wanted_at(12h - 1s) == [] and kiln.wanted_at(12h) == [0]
}

test "a doubted sample is asked for until it has a good weight, even between rounds" {
  var kiln = Kiln(new_load([40, 35], species: two_species()))
  kiln.clock = 1h
  expect kiln.weigh(1, 270) == :weigh_again(:impossible)
  expect kiln.wanted_at(1h) == [1] and kiln.wanted_at(9h) == [1]
  expect kiln.load.report(1, kiln.now())
    == SampleReport { moisture: 35, weighed_at: at(0h), needs_weighing: true, doubt: :impossible }

  expect kiln.weigh(1, 2700) == :accepted(35)
  expect kiln.wanted_at(9h) == []
}

test "a clock that was set back doesn't put off the next round" {
  var kiln = Kiln(new_load([40], species: two_species()))
  expect kiln.wanted_at(-1000h) == [0]
}

test "a report agrees with the next step, just after the clock was set back" {
  var kiln = Kiln(new_load([15], no_minimum_time, two_species()))
  kiln.clock = 1h
  kiln.round([15], wait: 1h)
  expect kiln.last.stage == 1
  expect kiln.load.report(0, at(90m))?.needs_weighing == true
  expect kiln.wanted_at(90m) == [0]
}

test "a finished load asks for no weights" {
  var kiln = evening_kiln()
  kiln.round_at(72h, [11, 10])
  expect kiln.last.phase == :finished
  expect kiln.wanted_at(1000h) == []
}

test "a board that lost a tenth of its wood is believed again after a new test" {
  var kiln = Kiln(new_load([30], species: two_species()))
  kiln.run_to(24h)
  expect kiln.weigh(0, 2340) == :weigh_again(:sudden_loss)

  kiln.run_to(48h)
  lighter = MoistureTest { weight: 2340, moisture: 30, weighed_at: at(24h).micros() }
  kiln.load.retest(0, lighter, kiln.now())
  expect kiln.wanted_at(48h) == [0] and kiln.last.stage == 0
  expect kiln.weigh(0, 2304) == :accepted(28)
  kiln.step_at(48h, kiln.last.target)
  expect kiln.last.stage == 1
}

test "a mistyped retest is never doubted, and the board's true weight then advances the stage" {
  var kiln = Kiln(new_load([34]))
  mistyped = MoistureTest { weight: 2680, moisture: 14, weighed_at: at(0m).micros() }
  expect kiln.load.retest(0, mistyped, kiln.now()) succeeds
  kiln.run_to(719m)
  expect kiln.last.weighings_wanted == 0
  kiln.run_to(720m)
  expect kiln.last.weighings_wanted == 1

  expect kiln.weigh(0, 2680) == :accepted(14)
  kiln.run_to(721m)
  expect kiln.last.stage == 1
}

test "a retest is refused if it's impossible, or of an unknown sample" {
  var load = new_load([30])
  expect load.retest(0, tested_at(-1), at(1h)) fails :bad_test
  expect load.retest(1, tested_at(30), at(1h)) fails :unknown_sample
}

test "a retest dated next year is refused, and the next day's weight is believed" {
  var load = new_load([34])
  expect load.retest(0, tested_at(34, at(24h * 365)), at(0h)) fails :bad_test
  expect load.weigh(0, 2640, at(24h)) == :accepted(32)
}
