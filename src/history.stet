// Sums up all the moistures that were believed of a sample. The next one has to be close to each of
// them, or else a scale that slipped a little at every weighing would be followed anywhere.

import bytes { Bytes }
import ./settings { Settings }
import ./units { Percent, is_moisture, max_moisture }

const seconds_per_day = 86_400

// Tenths of a percent times the seconds in a day, so that a second's change is a whole number.
type FineMoisture = Int where 0 <= it <= max_moisture.units * seconds_per_day

pub type History {
  // The latest time of any weighing. One from a clock that was set back counts as made then.
  pub readonly as_of: Moment,
  // The driest and the wettest that the board could be at that time, apart from noise.
  driest: FineMoisture,
  wettest: FineMoisture,
}

pub History is Bytes

pub fn History.new(moisture: Percent, time: Moment) -> History {
  proved require is_moisture(moisture)
  claim result.as_of == time
  claim every other: Percent, later: Moment, settings: Settings {
    if is_moisture(other) and settings.is_usable() {
      result.allows(other, later, settings) == could_change(moisture, time, other, later, settings)
    }
  }

  fine = moisture.units * seconds_per_day
  History { as_of: time, driest: fine, wettest: fine }
}

// Returns this history with one more moisture in it.
pub fn History.plus(self, moisture: Percent, time: Moment, settings: Settings) -> History {
  proved require is_moisture(moisture) and settings.is_usable()
  claim result.as_of == max(@as_of, time)
  claim every other: Percent, later: Moment {
    if is_moisture(other) and later >= result.as_of {
      result.allows(other, later, settings)
        == (@allows(other, later, settings)
          and could_change(moisture, result.as_of, other, later, settings))
    }
  }

  fine = moisture.units * seconds_per_day
  change = @most_change(time, settings)
  History {
    as_of: max(@as_of, time),
    driest: max(@driest - change, fine),
    wettest: min(@wettest + change, fine),
  }
}

// Returns this history as if any weighing before that time had been made then.
pub fn History.no_earlier_than(self, time: Moment) -> History {
  History { ..self, as_of: max(@as_of, time) }
}

pub fn History.allows(self, moisture: Percent, time: Moment, settings: Settings) -> Bool {
  proved require is_moisture(moisture) and settings.is_usable()

  slack = @most_change(time, settings) + settings.weighing_noise.units * seconds_per_day
  @driest - slack <= moisture.units * seconds_per_day <= @wettest + slack
}

fn History.most_change(self, time: Moment, settings: Settings) -> Int {
  proved require settings.is_usable()

  settings.max_daily_change.units * max(time.seconds() - @as_of.seconds(), 0)
}

// Checks `History.allows`. The moisture moves by no more than the noise, plus the daily change for
// the time in between.
spec fn could_change(
  from: Percent,
  start: Moment,
  to: Percent,
  end: Moment,
  settings: Settings,
) -> Bool {
  beyond_noise = (to.units - from.units).abs() - settings.weighing_noise.units
  beyond_noise * 86_400 <= settings.max_daily_change.units * max(end.seconds() - start.seconds(), 0)
}
