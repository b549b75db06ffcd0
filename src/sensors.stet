// Decides whether the air sensors can be trusted.

import bytes { Bytes }
import ./settings { Settings }
import ./units { Celsius, Climate }

pub data AirReading { climate: Climate, taken_at: Moment }

pub type AirFault =
  // The program had no reading to give.
  | no_reading
  | out_of_range
  | stale
  // The heat has run for a long time, and the thermometer hasn't moved.
  | stuck

// A smaller change may be only the jitter of a thermometer that's stuck, or has fallen out.
const least_movement: Celsius = 0.5

pub type SensorWatch {
  checked_at: Moment,
  // What the thermometer read when it last moved, and how long the heat has run since.
  moved_to: Celsius? = none,
  heated_for: Duration = 0s,
}

pub SensorWatch is Bytes

pub fn SensorWatch.new(now: Moment) -> SensorWatch { SensorWatch { checked_at: now } }

// `was_heating` says whether the heat has been on since the last check.
pub fn SensorWatch.find_fault(
  edit self,
  air: AirReading?,
  was_heating: Bool,
  now: Moment,
  settings: Settings,
) -> AirFault? {
  claim (result is none or result == :stuck) == is_sound(air, now, settings)

  if was_heating { @heated_for += max(now - @checked_at, 0s) }
  @checked_at = now

  reading = air else return :no_reading
  if not reading.climate.is_possible() { return :out_of_range }

  // The program may read its clock just before its sensors, so a reading can be a little ahead.
  if (now - reading.taken_at).abs() > settings.air_fresh_for { return :stale }

  temperature = reading.climate.temperature
  is_still =
    @moved_to is some(last) and temperature - least_movement < last < temperature + least_movement
  if not is_still { (@moved_to, @heated_for) = (temperature, 0s) }
  if @heated_for >= settings.stuck_after { :stuck } else { none }
}

// There's a reading, and nothing is wrong with it on its face.
pub spec fn is_sound(air: AirReading?, now: Moment, settings: Settings) -> Bool {
  air is some(reading)
    and -20 <= reading.climate.temperature <= 150
    and 0 <= reading.climate.humidity <= 100
    and -settings.air_fresh_for <= now - reading.taken_at <= settings.air_fresh_for
}
