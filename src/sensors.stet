// Decides whether the air sensors can be trusted.

import bytes { Bytes }
import ./settings { Settings }
import ./units { Celsius, Climate, Timestamp }

// Its time is in microseconds since 1970.
pub data AirReading { climate: Climate, taken_at: Timestamp }

pub type AirFault =
  // The program had no reading to give.
  | no_reading
  | out_of_range
  | stale
  // The heat has run for a long time, and the thermometer hasn't moved.
  | stuck

// A smaller change may be only the jitter of a thermometer that's stuck, or has fallen out.
const least_movement: Celsius = 0.5

// Under heat, or once it's stuck, a smaller fall may be a dead thermometer's flicker. If that
// counted, so would the rise back, and the heat would never stop.
const least_suspect_fall: Celsius = 2

pub type SensorWatch {
  pub readonly checked_at: Moment,
  // What the thermometer read when it last moved, and how long the heat has run since.
  moved_to: Celsius? = none,
  heated_for: Duration = 0s,
}

pub SensorWatch is Bytes

pub fn SensorWatch.new(now: Moment) -> SensorWatch {
  claim result.checked_at == now and result.moved_to is none and result.heated_for == 0s

  SensorWatch { checked_at: now }
}

// `was_heating` says whether the heat has been on since the last check.
pub fn SensorWatch.find_fault(
  edit self,
  air: AirReading?,
  was_heating: Bool,
  now: Moment,
  settings: Settings,
) -> AirFault? {
  claim (result is none or result == :stuck) == is_possible_and_recent(air, now, settings)
  claim @is_after_check(old self, air, was_heating, now, settings)
  claim result == @fault_in(air, now, settings)

  if was_heating { @heated_for += max(now - @checked_at, 0s) }
  @checked_at = now

  reading = air else return :no_reading
  if not reading.climate.is_possible() { return :out_of_range }

  // The program may read its clock just before its sensors, so a reading can be a little ahead.
  taken_at = Moment.checked_from_micros(reading.taken_at) else return :stale
  if (now - taken_at).abs() > settings.air_fresh_for { return :stale }

  temperature = reading.climate.temperature
  is_fall_suspect = was_heating or @heated_for >= settings.stuck_after
  least_fall = if is_fall_suspect { least_suspect_fall } else { least_movement }
  is_still =
    @moved_to is some(last) and temperature - least_movement < last < temperature + least_fall
  if not is_still { (@moved_to, @heated_for) = (temperature, 0s) }
  if @heated_for >= settings.stuck_after { :stuck } else { none }
}

// The spec functions from here on check `SensorWatch.find_fault`.

// There's a reading, and it's neither impossible nor old. It may still be from a stuck thermometer.
pub spec fn is_possible_and_recent(air: AirReading?, now: Moment, settings: Settings) -> Bool {
  air is some(reading)
    and -20 <= reading.climate.temperature <= 150
    and 0 <= reading.climate.humidity <= 100
    and Moment.checked_from_micros(reading.taken_at) is some(taken_at)
    and -settings.air_fresh_for <= now - taken_at <= settings.air_fresh_for
}

// All heating adds up, until such a reading is half a degree from where the thermometer last was.
// A fall has to be two degrees if the heat has been on, or if the thermometer is already stuck.
pub spec fn SensorWatch.is_after_check(
  self,
  before: SensorWatch,
  air: AirReading?,
  was_heating: Bool,
  now: Moment,
  settings: Settings,
) -> Bool {
  if @checked_at != now { return false }
  least_fall: Celsius = if was_heating or before.is_stuck(settings) { 2 } else { 0.5 }
  if air is some(reading)
      and is_possible_and_recent(air, now, settings)
      and before.sees_move(reading.climate, least_fall) {
    @moved_to == reading.climate.temperature and @heated_for == 0s
  } else {
    heating = if was_heating and now > before.checked_at { now - before.checked_at } else { 0s }
    @moved_to == before.moved_to and @heated_for == before.heated_for + heating
  }
}

pub spec fn SensorWatch.sees_move(self, air: Climate, least_fall: Celsius) -> Bool {
  last = @moved_to else return true
  rise = air.temperature.units - last.units
  rise >= 5 or -rise >= least_fall.units
}

pub spec fn SensorWatch.is_stuck(self, settings: Settings) -> Bool {
  @heated_for >= settings.stuck_after
}

// The fault to report, once the watch has seen this reading.
pub spec fn SensorWatch.fault_in(
  self,
  air: AirReading?,
  now: Moment,
  settings: Settings,
) -> AirFault? {
  reading = air else return :no_reading
  if is_possible_and_recent(air, now, settings) {
    return if @is_stuck(settings) { :stuck } else { none }
  }

  if -20 <= reading.climate.temperature <= 150 and 0 <= reading.climate.humidity <= 100 {
    :stale
  } else {
    :out_of_range
  }
}
