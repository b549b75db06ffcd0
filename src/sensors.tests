// These give a whole load good and bad air readings, by the calls that a kiln program has.

import ./equipment { all_off }
import ./kiln { Kiln, air, new_load }

test "a clock that jumps ahead under heat gets a sound thermometer called stuck, until it rises" {
  var kiln = Kiln(new_load([34]))
  kiln.step(air(25, 80))
  expect kiln.last.equipment.heat

  kiln.step_at(62m, air(25, 80))
  expect kiln.last.air_fault == :stuck and kiln.last.equipment == all_off
  kiln.step(air(25.4, 80))
  expect kiln.last.air_fault == :stuck and kiln.last.equipment == all_off
  kiln.step(air(25.5, 80))
  expect kiln.last.air_fault is none and kiln.last.equipment.heat
}
