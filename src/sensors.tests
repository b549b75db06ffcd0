// These give a whole load good and bad air readings, by the calls that a kiln program has.

import ./equipment { all_off }
import ./fixtures { at, two_species }
import ./kiln { Kiln, air, cold_air, new_load, warming }

// A reading with a time of its own, which needn't be its step's.
fn dated(climate: Climate, clock: Duration) -> AirReading {
  AirReading { climate, taken_at: at(clock).micros() }
}

test "a failed sensor turns everything off, until the next good reading" {
  failures: List<(AirReading?, AirFault)> = [
    (none, :no_reading),
    (dated(air(-20.1, 80), 5m), :out_of_range),
    (dated(air(150.1, 80), 5m), :out_of_range),
    (dated(air(25, -0.1), 5m), :out_of_range),
    (dated(air(25, 100.1), 5m), :out_of_range),
    (dated(cold_air, 3m - 1s), :stale),
    (dated(cold_air, 7m + 1s), :stale),
  ]

  for (reading, fault) in failures {
    var kiln = Kiln(new_load([35], species: two_species()), reading: cold_air)
    expect kiln.last.equipment == warming

    instructions = kiln.load.step(reading, at(5m))
    expect instructions.equipment == all_off and instructions.air_fault == fault
    expect kiln.load.step(dated(cold_air, 4m), at(6m)).equipment == warming
  }
}

test "a thermometer that only jitters under heat is stuck, until it moves" {
  var kiln = Kiln(new_load([35], species: two_species()))
  for minute in 0..120 {
    kiln.step_at(1m * minute, air(Celsius.units(250 + minute % 5), 80))
    expect kiln.last.equipment.heat == (minute < 30)
    expect (kiln.last.air_fault == :stuck) == (minute >= 30)
  }

  kiln.step(none)
  expect kiln.last.air_fault == :no_reading
  kiln.step(air(25, 80))
  expect kiln.last.air_fault == :stuck
  kiln.step(air(24.5, 80))
  expect kiln.last.air_fault == :stuck
  kiln.step(air(23, 80))
  expect kiln.last.equipment == warming
}

test "a thermometer that flickers by half a degree is stuck, until it rises or falls by two" {
  var kiln = Kiln(new_load([34]))
  for minute in 0..1440 {
    kiln.step_at(1m * minute, air(if minute % 2 == 0 { 25 } else { 25.5 }, 80))
    if minute <= 30 {
      expect kiln.last.equipment.heat and kiln.last.air_fault is none
    } else {
      expect kiln.last.equipment == all_off and kiln.last.air_fault == :stuck
    }
  }

  (temperature, fault): (Celsius, AirFault?) =
    each((25.9, :stuck), (23.6, :stuck), (26, none), (23.5, none))
  kiln.step(air(temperature, 80))
  expect kiln.last.air_fault == fault and kiln.last.equipment.heat == (fault is none)
}

test "under heat, a fall is a move only from two degrees" {
  var kiln = Kiln(new_load([34]))
  (fallen, first_stuck): (Celsius, Int) = each((28.1, 30), (28, 50))
  for minute in 0..=first_stuck {
    kiln.step_at(1m * minute, air(if minute < 20 { 30 } else { fallen }, 80))
    expect kiln.last.air_fault == if minute < first_stuck { none } else { :stuck }
  }
}

test "a kiln that dips by under two degrees, and climbs back slowly, is stuck until it has risen" {
  var kiln = Kiln(new_load([34]), reading: air(30, 80))
  for minute in 1..=60 {
    kiln.step(air(Celsius.units(285 + minute / 3), 80))
    expect kiln.last.air_fault == if 30 <= minute < 60 { :stuck } else { none }
  }
}

test "with the heat off, a fall of half a degree is still a move" {
  var kiln = Kiln(new_load([34]), reading: air(30, 80))
  for _ in 1..19 { kiln.step(air(30, 80)) }
  kiln.step(air(30, 60))
  expect not kiln.last.equipment.heat

  (fallen, first_stuck): (Celsius, Int) = each((29.6, 31), (29.5, 50))
  for minute in 20..=first_stuck {
    kiln.step(air(fallen, 80))
    expect kiln.last.air_fault == if minute < first_stuck { none } else { :stuck }
  }
}

test "a kiln that warms by a tenth every five minutes has no fault" {
  var kiln = Kiln(new_load([34]))
  for minute in 0..=600 {
    kiln.step_at(1m * minute, air(Celsius.units(250 + minute / 5), 80))
    expect kiln.last.air_fault is none
  }
}

test "a kiln that cools by a degree and warms again, a tenth every five minutes, has no fault" {
  var kiln = Kiln(new_load([34]))
  for minute in 0..=1440 {
    kiln.step_at(1m * minute, air(Celsius.units(390 + (minute / 5 % 20 - 10).abs()), 80))
    expect kiln.last.air_fault is none
  }
}

test "a sound kiln that warms slowly can be called stuck, with no dip under heat" {
  // It gains a tenth for each five minutes of heat, and loses a tenth for each five without.
  var kiln = Kiln(new_load([34]), reading: air(25.4, 80)), net_minutes = 0
  while kiln.last.air_fault is none and kiln.clock < 24h {
    net_minutes += if kiln.last.equipment.heat { 1 } else { -1 }
    kiln.step(air(Celsius.units(254 + net_minutes / 5), 80))
  }

  expect kiln.last.air_fault == :stuck
}

test "a clock that jumps ahead under heat gets a sound thermometer called stuck, until it rises" {
  var kiln = Kiln(new_load([34]))
  kiln.step(cold_air)
  expect kiln.last.equipment.heat

  kiln.step_at(62m, cold_air)
  expect kiln.last.air_fault == :stuck and kiln.last.equipment == all_off
  kiln.step(air(25.4, 80))
  expect kiln.last.air_fault == :stuck and kiln.last.equipment == all_off
  kiln.step(air(25.5, 80))
  expect kiln.last.air_fault is none and kiln.last.equipment.heat
}

type Flicker = Celsius where 0 <= it < 2

test "a thermometer that never spans two degrees gets half an hour of heat for each half degree" (
  first: Flicker,
  rest: List<Flicker>,
) {
  pattern = [first] + rest
  var kiln = Kiln(new_load([34])), heated = 0m, highest = first
  for minute in 0..300 {
    flicker = pattern[minute % pattern.size]
    highest = max(highest, flicker)
    kiln.step_at(1m * minute, air(25 + flicker, 80))
    if kiln.last.equipment.heat { heated += 1m }
  }

  expect 30m <= heated <= 30m * (1 + (highest - first).units / 5)
}

test "a stuck thermometer gets half an hour of heat, even if it keeps dropping out" {
  var load = new_load([35], species: two_species()), heated = 0m
  lapse: AirReading? = each(none, dated(air(999, 80), 0m), dated(air(90, 80), -1h))
  for minute in 0..200 {
    reading = if minute % 4 == 3 { lapse } else { dated(cold_air, 1m * minute) }
    if load.step(reading, at(1m * minute)).equipment.heat { heated += 1m }
  }

  expect heated == 30m
}

test "a stage's time stands still while the thermometer is stuck" {
  var kiln = Kiln(new_load([15], Settings { min_stage_time: 1h }, two_species()), reading: cold_air)
  for _ in 1..=120 { kiln.step(cold_air) }
  kiln.round_at(150m, [15])
  expect kiln.last.stage == 0
  kiln.round_at(151m, [15])
  expect kiln.last.stage == 1
}

test "a steady temperature with the heat off is no fault" {
  var kiln = Kiln(new_load([35], species: two_species()))
  for hour in 0..5 {
    kiln.step_at(1h * hour, air(40, 80))
    expect kiln.last.air_fault is none
  }
}
