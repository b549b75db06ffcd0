// Made-up schedules that the tests share.

import ./plan { Finish }
import ./schedule { Schedule, Stage }
import ./units { Celsius, Climate, Percent }

pub fn stage(temperature: Celsius, humidity: Percent, until: Percent) -> Stage {
  Stage { climate: Climate { temperature, humidity }, until }
}

pub fn peroba() -> Schedule {
  Schedule {
    temperature_limit: 55,
    stages: [stage(40, 80, until: 30), stage(50, 60, until: 20), stage(60, 40, until: 10)],
  }
}

pub fn imbuia() -> Schedule {
  Schedule { temperature_limit: 65, stages: [stage(45, 85, until: 25), stage(58, 35, until: 8)] }
}

pub const furniture = Finish { min_moisture: 10, max_moisture: 12, humidity: 68 }
