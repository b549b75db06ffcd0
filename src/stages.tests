// These take a whole load through its stages, by the calls that a kiln program has.

import ./kiln { Kiln, air, new_load }

test "one gram over the final range undoes evening out, for a whole minimum time" {
  var kiln = Kiln(new_load([12]))
  kiln.tend_to(2162m, 2240)
  expect kiln.last.phase == :drying
  kiln.tend_to(2163m, 2240)
  expect kiln.last.phase == :evening_out

  kiln.tend_to(2200m, 2240)
  expect kiln.weigh(0, 2241) == :accepted(12.1)
  kiln.run_to(2201m)
  expect kiln.last.phase == :drying and kiln.last.stage == 2 and kiln.last.target == air(55, 40)

  expect kiln.weigh(0, 2240) == :accepted(12)
  kiln.run_to(2919m)
  expect kiln.last.weighings_wanted == 0
  kiln.run_to(2920m)
  expect kiln.last.weighings_wanted == 1
  kiln.round([12])
  expect kiln.last.phase == :evening_out
}
