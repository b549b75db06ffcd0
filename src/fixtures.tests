// Made-up schedules that the tests share.

import ./ending { Ending }
import ./plan { Finish }
import ./sample { Grams, MoistureTest }
import ./schedule { Schedule, Stage }
import ./units { Celsius, Climate, Percent }

pub fn stage(temperature: Celsius, humidity: Percent, until: Percent) -> Stage {
  Stage { climate: Climate { temperature, humidity }, until }
}

pub fn peroba() -> Schedule {
  Schedule {
    temperature_limit: 55,
    stages: [stage(40, 80, until: 30), stage(50, 60, until: 20), stage(60, 40, until: 10)],
  }
}

pub fn imbuia() -> Schedule {
  Schedule { temperature_limit: 65, stages: [stage(45, 85, until: 25), stage(58, 35, until: 8)] }
}

// Together, their drying stages end at 30%, 25%, 20% and 12%, and stage 4 evens the load out.
pub fn two_species() -> List<Schedule> { [peroba(), imbuia()] }

// Peroba is at least as gentle at every moisture.
pub fn hardy() -> Schedule {
  Schedule {
    temperature_limit: 80,
    stages: [stage(60, 40, until: 25), stage(70, 35, until: 12.5), stage(80, 30, until: 8)],
  }
}

pub const furniture = Finish { min_moisture: 10, max_moisture: 12, humidity: 68 }

pub const gentle_ending = Ending {
  floor_moisture: 8,
  floor_humidity: 50,
  conditioning_humidity: 85,
  conditioning_time: 6h.micros(),
  allowed_gain: 1.5,
  cooling_rate: 5,
  unloading_temperature: 35,
}

// A time that long after the load was put in the kiln.
pub fn at(elapsed: Duration) -> Moment { Moment.from_seconds(1_800_000_000) + elapsed }

// The weight of a board that weighs 2 kg when it's oven-dry.
pub fn grams_at(moisture: Percent) -> Grams { 2000 + 2 * moisture.units }

pub fn tested_at(moisture: Percent, time: Moment = at(0h)) -> MoistureTest {
  MoistureTest { weight: grams_at(moisture), moisture, weighed_at: time.micros() }
}
