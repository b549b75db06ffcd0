// Begins and steps a whole load for the tests, by the calls that a kiln program has.

import ../drying { Instructions, Load, Verdict }
import ./ending { Ending }
import ./equipment { Equipment }
import ./fixtures { at, furniture, grams_at, peroba, tested_at, two_species }
import ./sample { Grams }
import ./schedule { Schedule }
import ./sensors { AirReading }
import ./settings { Settings }
import ./units { Celsius, Climate, Percent }

pub const no_minimum_time = Settings { min_stage_time: 0s }

// A load with a board at each of these moistures, which weighs 2 kg oven-dry. With peroba alone,
// the drying stages end at 30%, 20% and 12%, and stage 3 evens it out at 55 degrees and 68%.
pub fn new_load(
  moistures: [Percent],
  settings: Settings = Settings {},
  species: [Schedule] = [peroba()],
  ending: Ending? = none,
  begins: Duration = 0s,
  tested: Moment = at(0s),
) -> Load {
  tests = moistures.map(moisture => tested_at(moisture, tested))
  if ending is some(terms) {
    Load.new_with_ending(species, tests, furniture, terms, settings, at(begins))
  } else {
    Load.new(species, tests, furniture, settings, at(begins))
  }
}

pub fn air(temperature: Celsius, humidity: Percent) -> Climate { Climate { temperature, humidity } }

// Every stage in these tests calls for heat in this air.
pub const cold_air = air(25, 80)

pub const warming = Equipment { heat: true, vent: false, humidify: true }

// `last` is what the last step returned. `clock` counts as `at` does, and is the time of that step
// unless a test has set it since. A reading of none always means that the sensors gave no answer.
pub data Kiln { load: Load, clock: Duration, last: Instructions }

// Takes the load's first step.
pub fn Kiln.new(take load: Load, clock: Duration = 0s, reading: Climate = air(40, 80)) -> Kiln {
  last = load.step(AirReading { climate: reading, taken_at: at(clock).micros() }, at(clock))
  Kiln { load, clock, last }
}

pub fn Kiln.now(self) -> Moment { at(@clock) }

// Takes one step at that time, with none in between.
pub fn Kiln.step_at(edit self, clock: Duration, reading: Climate?) {
  @clock = clock
  now = @now()
  @last = @load.step(reading.map(climate => AirReading { climate, taken_at: now.micros() }), now)
}

// Takes the next minute's step.
pub fn Kiln.step(edit self, reading: Climate?) { @step_at(@clock + 1m, reading) }

// Takes a step each minute, and the last at that time. Each reads the target of the step before.
pub fn Kiln.run_to(edit self, clock: Duration) {
  while @clock < clock { @step_at(min(@clock + 1m, clock), @last.target) }
}

// Like `run_to`, but the first board is weighed at that weight whenever it's asked for.
pub fn Kiln.tend_to(edit self, clock: Duration, weight: Grams) {
  while @clock < clock {
    if @last.weighings_wanted > 0 { @believe(0, weight) }
    @step(@last.target)
  }
}

pub fn Kiln.weigh(edit self, index: Int, weight: Grams) -> Verdict {
  @load.weigh(index, weight, @now())
}

// Enters a weight that has to be believed.
pub fn Kiln.believe(edit self, index: Int, weight: Grams) {
  expect @weigh(index, weight) is :accepted(_)
}

// Weighs every board at these moistures, and takes a step on target after that wait.
pub fn Kiln.round(edit self, moistures: [Percent], wait: Duration = 1m) {
  for index, moisture in moistures {
    expect @weigh(index, grams_at(moisture)) == :accepted(moisture)
  }

  @step_at(@clock + wait, @last.target)
}

// Runs to that time, and then has a round whose step comes at once.
pub fn Kiln.round_at(edit self, clock: Duration, moistures: [Percent]) {
  @run_to(clock)
  @round(moistures, wait: 0s)
}

pub fn Kiln.restart(edit self) { @load = Load.restore(@load.save()) }

// Two species, with boards at 12% and 8%. It has just begun to even out, at 48 hours.
pub fn evening_kiln() -> Kiln {
  var kiln = Kiln(new_load([12, 8], species: two_species()))
  for stage in 1..=4 {
    kiln.round_at(12h * stage, [12, 8])
    expect kiln.last.stage == stage
  }

  kiln
}
