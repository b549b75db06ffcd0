// Ends a run gently: a floor under the driest boards, conditioning to relieve the drying stress,
// and slow cooling.

import bytes { Bytes }
import ./plan { Finish }
import ./units { Celsius, Climate, Microseconds, Percent, is_air_temperature, is_humidity }

pub data Ending {
  // Once any sample is down to `floor_moisture`, the humidity target is at least `floor_humidity`,
  // until every sample is back up to the final range. The floor is from 0% to just under that
  // range.
  floor_moisture: Percent,
  floor_humidity: Percent,
  // After evening out, the air is kept at least this damp for this long. The time is in
  // microseconds, from none to seven days.
  conditioning_humidity: Percent,
  conditioning_time: Microseconds,
  // How far over the final range a sample may be from then on, from 0 to 3 points.
  allowed_gain: Percent,
  // The temperature target then falls by this much an hour, from 0.1 to 60 degrees, down to the
  // unloading temperature.
  cooling_rate: Celsius,
  unloading_temperature: Celsius,
}

const longest_conditioning: Duration = 24h * 7

// Air that's further under the target than either of these doesn't count as conditioning.
const most_degrees_under: Celsius = 5
const most_points_under: Percent = 5

// Air that's this far under the cooling target isn't heated up to it again.
const too_cold_to_reheat: Celsius = 5

pub type Progress =
  // The load is drying or evening out.
  | not_begun
  // It has this much conditioning left.
  | conditioning(Duration)
  // It has been cooling for this long.
  | cooling(Duration)
  // It's waiting for its last weights and another cool reading, or has finished.
  | cooled

// A load's ending, and how far it has got.
pub type EndingState {
  pub readonly terms: Ending,
  pub readonly is_floor_on: Bool = false,
  pub readonly progress: Progress = :not_begun,
}
  claim @terms.is_possible()
  claim if @progress is :conditioning(left) { 0 < left.micros() <= @terms.conditioning_time }
  claim if @progress is :cooling(time) { time >= 0s }

pub EndingState is Bytes

// Returns none if a value is outside its limits.
pub fn EndingState.new(terms: Ending, finish: Finish) -> EndingState? {
  if not terms.is_possible() or terms.floor_moisture >= finish.min_moisture { return none }
  EndingState { terms }
}

pub fn EndingState.switch_floor(edit self, driest: Percent, finish: Finish) {
  if driest >= finish.min_moisture { @is_floor_on = false }
  if driest <= @terms.floor_moisture { @is_floor_on = true }
}

// The load has been evened out, so no sample needs the floor. This step counts no time, but a load
// with no conditioning may have cooled already. `air` is none if the step has a fault.
pub fn EndingState.begin(edit self, air: Climate?, evening: Climate) {
  @is_floor_on = false
  @progress = conditioning_for(@terms.conditioning_time * 1us)
  if air is some(reading) { @notice_cooled(reading, evening) }
}

// Counts a later step that had no air fault.
pub fn EndingState.count_step(edit self, elapsed: Duration, air: Climate, evening: Climate) {
  proved require elapsed >= 0s and air.is_possible()

  match @progress {
    :conditioning(left) => if can_condition(air, @target(evening)) {
      @progress = conditioning_for(left - elapsed)
    }
    :cooling(time) => @progress = :cooling(time + elapsed)
    :not_begun | :cooled => {}
  }

  @notice_cooled(air, evening)
}

// Says whether the ending lets the load finish at this step, in place of counting it. A load may
// have cooled by a bad reading, or warmed again since, so it takes another cool reading to finish
// it. `air` is none if the step has a fault.
pub fn EndingState.may_finish(self, air: Climate?) -> Bool {
  @progress is :cooled
    and air is some(reading)
    and reading.temperature <= @terms.unloading_temperature
}

pub fn EndingState.has_begun(self) -> Bool { @progress is not :not_begun }

pub fn EndingState.start_over(edit self) { @progress = :not_begun }

// Returns the air for a load whose stage calls for `planned`.
pub fn EndingState.target(self, planned: Climate) -> Climate {
  claim @gives(result, planned) and result.is_as_gentle_as(planned)

  var target = planned
  match @progress {
    :not_begun => {}
    :conditioning(_) => target.humidity = max(planned.humidity, @terms.conditioning_humidity)
    :cooling(time) => target.temperature = @terms.cooling_target(planned.temperature, time)
    :cooled => target.temperature = min(planned.temperature, @terms.unloading_temperature)
  }

  if @is_floor_on {
    target.humidity = max(target.humidity, @terms.floor_humidity)
  }

  target
}

pub fn EndingState.allows_heat(self, air: Climate, target: Climate) -> Bool {
  proved require air.is_possible()

  is_cooling = @progress is :cooling(_) | :cooled
  not is_cooling or air.temperature + too_cold_to_reheat > target.temperature
}

fn EndingState.notice_cooled(edit self, air: Climate, evening: Climate) {
  if @progress is not :cooling(_) { return }
  hottest = max(air.temperature, @target(evening).temperature)
  if hottest <= @terms.unloading_temperature { @progress = :cooled }
}

// Too much conditioning does harm, so cooling follows it without waiting for weights.
fn conditioning_for(left: Duration) -> Progress {
  if left > 0s { :conditioning(left) } else { :cooling(0s) }
}

fn can_condition(air: Climate, target: Climate) -> Bool {
  proved require air.is_possible()

  air.temperature + most_degrees_under >= target.temperature
    and air.humidity + most_points_under >= target.humidity
}

// The fall is rounded down, so that the target is never lower than the rate allows.
fn Ending.cooling_target(self, start: Celsius, time: Duration) -> Celsius {
  proved require @is_possible() and time >= 0s
  claim @is_cooling_target(result, start, time)

  if start <= @unloading_temperature { return start }
  fall = @cooling_rate.mul_div(time.micros(), 1h.micros(), :floor) else never
  max(start - fall, @unloading_temperature)
}

fn Ending.is_possible(self) -> Bool {
  @floor_moisture >= 0
    and is_humidity(@floor_humidity)
    and is_humidity(@conditioning_humidity)
    and 0 <= @conditioning_time <= longest_conditioning.micros()
    and 0 <= @allowed_gain <= 3
    and 0.1 <= @cooling_rate <= 60
    and is_air_temperature(@unloading_temperature)
}

// Checks `EndingState.new` and `Ending.is_possible`.
pub spec fn Ending.is_within_limits(self, finish: Finish) -> Bool {
  0 <= @floor_moisture < finish.min_moisture
    and 0 <= @floor_humidity <= 100
    and 0 <= @conditioning_humidity <= 100
    and 0 <= @conditioning_time <= 7 * 86_400 * 1_000_000
    and 0 <= @allowed_gain <= 3
    and 0.1 <= @cooling_rate <= 60
    and -20 <= @unloading_temperature <= 150
}

// Checks `EndingState.target`. The target is exactly what this ending makes of the planned air.
pub spec fn EndingState.gives(self, target: Climate, planned: Climate) -> Bool {
  for_floor = if @is_floor_on { @terms.floor_humidity } else { planned.humidity }
  for_phase = if @progress is :conditioning(_) {
    @terms.conditioning_humidity
  } else {
    planned.humidity
  }

  target.humidity == max(planned.humidity, max(for_floor, for_phase)) and match @progress {
    :not_begun | :conditioning(_) => target.temperature == planned.temperature
    :cooling(time) => @terms.is_cooling_target(target.temperature, planned.temperature, time)
    :cooled => target.temperature == min(planned.temperature, @terms.unloading_temperature)
  }
}

// Checks `Ending.cooling_target`. The target is the lowest that the rate allows, down to the
// unloading temperature.
spec fn Ending.is_cooling_target(self, target: Celsius, start: Celsius, time: Duration) -> Bool {
  lowest = min(start, @unloading_temperature)
  fall = start.units - target.units
  lowest <= target <= start
    and @rate_allows(fall, time)
    and (target == lowest or not @rate_allows(fall + 1, time))
}

// The fall is in tenths of a degree.
pub spec fn Ending.rate_allows(self, fall: Int, time: Duration) -> Bool {
  fall * 3600 * 1_000_000 <= @cooling_rate.units * time.micros()
}

// Checks `EndingState.begin` and `EndingState.count_step`. This is how far the ending has got after
// a step. `air` is none if that step had a fault.
pub spec fn EndingState.progress_after(
  self,
  ends_evening: Bool,
  air: Climate?,
  elapsed: Duration,
  evening: Climate,
) -> Progress {
  next: Progress = match @progress {
    :not_begun if ends_evening and @terms.conditioning_time == 0 => :cooling(0s)
    :not_begun if ends_evening => :conditioning(@terms.conditioning_time * 1us)
    :conditioning(left)
      if air is some(reading) and @terms.is_near_target(reading, evening) => if elapsed >= left {
        :cooling(0s)
      } else {
        :conditioning(left - elapsed)
      }
    :cooling(time) if air is not none => :cooling(time + elapsed)
    else => @progress
  }

  unloading = @terms.unloading_temperature
  has_cooled = next is :cooling(time)
    and @terms.rate_allows(evening.temperature.units - unloading.units, time)
    and air is some(reading)
    and reading.temperature <= unloading

  if has_cooled { :cooled } else { next }
}

// Checks `can_condition`. The air is no more than 5 degrees and 5 points under the target for
// conditioning.
spec fn Ending.is_near_target(self, air: Climate, evening: Climate) -> Bool {
  evening.temperature.units - air.temperature.units <= 50
    and max(evening.humidity, @conditioning_humidity).units - air.humidity.units <= 50
}
