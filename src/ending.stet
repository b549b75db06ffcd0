// Ends a run gently: a floor under the driest boards, conditioning to relieve the drying stress,
// and slow cooling.

import bytes { Bytes }
import ./plan { Finish }
import ./units { Celsius, Climate, Microseconds, Percent, is_air_temperature, is_humidity }

pub data Ending {
  // Once any sample is down to `floor_moisture`, the humidity target is at least `floor_humidity`,
  // until every sample is back up to the final range. The floor is from 0% to just under that
  // range.
  floor_moisture: Percent,
  floor_humidity: Percent,
  // After evening out, the air is kept at least this damp for this long. The time is in
  // microseconds, from none to seven days.
  conditioning_humidity: Percent,
  conditioning_time: Microseconds,
  // How far over the final range a sample may be from then on, from 0 to 3 points.
  allowed_gain: Percent,
  // The temperature target then falls by this much an hour, from 0.1 to 60 degrees, down to the
  // unloading temperature.
  cooling_rate: Celsius,
  unloading_temperature: Celsius,
}

const longest_conditioning: Duration = 24h * 7

// A load's ending, and how far it has got.
pub type EndingState { pub readonly terms: Ending, pub readonly is_floor_on: Bool = false }
  claim @terms.is_possible()

pub EndingState is Bytes

// Returns none if a value is outside its limits.
pub fn EndingState.new(terms: Ending, finish: Finish) -> EndingState? {
  if not terms.is_possible() or terms.floor_moisture >= finish.min_moisture { return none }
  EndingState { terms }
}

pub fn EndingState.switch_floor(edit self, driest: Percent, finish: Finish) {
  if driest >= finish.min_moisture { @is_floor_on = false }
  if driest <= @terms.floor_moisture { @is_floor_on = true }
}

// Returns the air for a load whose stage calls for `planned`.
pub fn EndingState.target(self, planned: Climate) -> Climate {
  claim @gives(result, planned) and result.is_as_gentle_as(planned)

  var target = planned
  if @is_floor_on {
    target.humidity = max(target.humidity, @terms.floor_humidity)
  }

  target
}

fn Ending.is_possible(self) -> Bool {
  @floor_moisture >= 0
    and is_humidity(@floor_humidity)
    and is_humidity(@conditioning_humidity)
    and 0 <= @conditioning_time <= longest_conditioning.micros()
    and 0 <= @allowed_gain <= 3
    and 0.1 <= @cooling_rate <= 60
    and is_air_temperature(@unloading_temperature)
}

pub spec fn Ending.is_within_limits(self, finish: Finish) -> Bool {
  0 <= @floor_moisture < finish.min_moisture
    and 0 <= @floor_humidity <= 100
    and 0 <= @conditioning_humidity <= 100
    and 0 <= @conditioning_time <= 7 * 86_400 * 1_000_000
    and 0 <= @allowed_gain <= 3
    and 0.1 <= @cooling_rate <= 60
    and -20 <= @unloading_temperature <= 150
}

// The target is exactly what this ending makes of the planned air.
pub spec fn EndingState.gives(self, target: Climate, planned: Climate) -> Bool {
  for_floor = if @is_floor_on { @terms.floor_humidity } else { planned.humidity }
  target.humidity == max(planned.humidity, for_floor) and target.temperature == planned.temperature
}
