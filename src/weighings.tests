// These test which weights a whole load believes and asks for, by the calls that a kiln program
// has.

import ./fixtures { at }
import ./kiln { Kiln, new_load }
import ./sample { MoistureTest }

test "a mistyped retest is never doubted, and the board's true weight then advances the stage" {
  var kiln = Kiln(new_load([34]))
  mistyped = MoistureTest { weight: 2680, moisture: 14, weighed_at: at(0m).micros() }
  expect kiln.load.retest(0, mistyped, kiln.now()) succeeds
  kiln.run_to(719m)
  expect kiln.last.weighings_wanted == 0
  kiln.run_to(720m)
  expect kiln.last.weighings_wanted == 1

  expect kiln.weigh(0, 2680) == :accepted(14)
  kiln.run_to(721m)
  expect kiln.last.stage == 1
}

test "unasked weights complete a round just if they're fresh together, and a save keeps that" {
  (second_weighed, due) = each((180m, 1500m), (181m, 1440m))
  var kiln = Kiln(new_load([34, 33]))
  kiln.run_to(60m)
  kiln.believe(0, 2680)
  kiln.run_to(second_weighed)
  kiln.believe(1, 2660)
  kiln.restart()

  kiln.run_to(due - 1m)
  expect kiln.last.weighings_wanted == 0
  kiln.run_to(due)
  expect kiln.last.weighings_wanted == 2
}
