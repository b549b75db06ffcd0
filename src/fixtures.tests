// Made-up schedules that the tests share.

import ./schedule { Schedule, Stage }
import ./units { Celsius, Climate, Percent }

pub fn stage(temperature: Celsius, humidity: Percent, until: Percent) -> Stage {
  Stage { climate: Climate { temperature, humidity }, until }
}

pub fn peroba() -> Schedule {
  Schedule {
    temperature_limit: 55,
    stages: [stage(40, 80, until: 30), stage(50, 60, until: 20), stage(60, 40, until: 10)],
  }
}
