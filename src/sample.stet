// Estimates a sample board's moisture from its weight, and decides whether to believe a weight.

import bytes { Bytes }
import ./history { History }
import ./settings { Settings }
import ./units { Percent, Timestamp, is_moisture }

pub type Grams = Int

// What a board weighed when its moisture was measured, as by oven-drying an offcut. The time is
// in microseconds since 1970, and at most an hour after the call's. The older it is, up to three
// days, the more the next weight is allowed to differ.
pub data MoistureTest { weight: Grams, moisture: Percent, weighed_at: Timestamp }

// A moisture test that has been checked.
pub data Calibration { weight: Grams, moisture: Percent, weighed_at: Moment }

// Why a weight wasn't believed.
pub type Doubt =
  // It's less than the board would weigh oven-dry, or more than it could weigh waterlogged.
  | impossible
  | sudden_loss
  | sudden_gain

// A board is allowed only the noise until its test's time, so one that's dated further ahead than
// this would get true weights doubted.
const furthest_test_ahead: Duration = 1h

// One weighing is allowed at most this many days' change, or else a long gap would excuse any slip.
const most_days_of_change = 3

// The parts of a sample that come back when a weight is taken back.
data Snapshot {
  moisture: Percent,
  weighed_at: Moment,
  doubt: Doubt?,
  jumped_at: Moment?,
  merged: History?,
}

// Whether a sample's last believed weight can be taken back.
type Undo =
  // No weight has been believed since its moisture test, or since a save that had no `undo`.
  | unavailable
  | available(Snapshot)
  // A weight was taken back, and none has been believed since.
  | used

pub type Sample {
  pub readonly calibration: Calibration,
  // These two come from the last weight that was believed.
  pub readonly moisture: Percent,
  pub readonly weighed_at: Moment,
  // False once that weight has been used to advance a stage or has gone stale, and after a taking
  // back.
  pub readonly counts: Bool = false,
  // Why the latest weight wasn't believed, if it wasn't.
  pub readonly doubt: Doubt? = none,
  // The earliest time, by the clock, of a sudden change since the last weight that was believed.
  // An earlier release may have saved one from a clock that was behind, which `stopped_at` ignores.
  pub readonly jumped_at: Moment? = none,
  // None if that last weight is all that's known, as after a test or in the first release's saves.
  merged: History? = none,
  undo: Undo = :unavailable,
}
  claim @calibration.weight > 0 and is_moisture(@calibration.moisture) and is_moisture(@moisture)
  claim if @undo is :available(earlier) { is_moisture(earlier.moisture) }
  claim if @undo is :used { not @counts }

pub Sample is Bytes

// Returns none if the test's numbers are impossible, or it's dated too far ahead.
pub fn Sample.from_test(calibration: MoistureTest, now: Moment) -> Sample? {
  claim (result is not none) == calibration.is_possible(now)
  claim if result is some(sample) { sample.is_just_tested(calibration) }

  if calibration.weight <= 0 or not is_moisture(calibration.moisture) { return none }
  weighed_at = try Moment.checked_from_micros(calibration.weighed_at)
  if weighed_at - now > furthest_test_ahead { return none }
  (weight, moisture) = (calibration.weight, calibration.moisture)
  Sample { calibration: Calibration { weight, moisture, weighed_at }, moisture, weighed_at }
}

// Returns the board's moisture at this weight, or none if it couldn't weigh that. It's rounded up,
// so that a board never passes for drier than it is.
pub fn Sample.estimate(self, weight: Grams) -> Percent? {
  // Weight is proportional to 100% plus the moisture, and 100% is 1000 units.
  spec scaled = weight * (1000 + @calibration.moisture.units)
  claim (result is not none) == (1000 * @calibration.weight <= scaled <= 6000 * @calibration.weight)
  claim if result is some(moisture) {
    is_moisture(moisture)
      and (999 + moisture.units) * @calibration.weight < scaled
      and scaled <= (1000 + moisture.units) * @calibration.weight
  }

  whole = @calibration.moisture + 100
  low = try whole.mul_div(weight, @calibration.weight, :floor)
  high = try whole.mul_div(weight, @calibration.weight, :ceiling)
  if low >= 100 and is_moisture(high - 100) { high - 100 } else { none }
}

// Takes the weight if it's plausible. Otherwise it only records the doubt.
pub fn Sample.weigh(edit self, weight: Grams, now: Moment, settings: Settings) {
  proved require settings.is_usable()

  // **Implausible weights.**
  claim @is_after_weighing(old self, weight, now, settings)
  claim if @doubt is not none { @holds_out_against(weight, old self, now, settings) }
  claim if @doubt is none {
    @history() == (old self).history().plus(@moisture, now, settings)
  }

  // **Taking back.**
  claim @keeps_way_back(old self)

  // No weighing excuses a weight that came too fast after what was already believed.
  claim every other: Grams, later: Moment {
    if later >= now and @could_weigh(other, later, settings) {
      (old self).could_weigh(other, later, settings)
    }
  }

  moisture = @estimate(weight) else {
    @doubt = :impossible
    return
  }

  // The allowance stops growing at a sudden change. Otherwise a board that lost a corner would be
  // believed after a few days, and taken for drier than it is from then on.
  history = @history()
  until = min(now, @stopped_at() else now)
  if @is_leap(moisture, settings) or not history.allows(moisture, until, settings) {
    @doubt = if moisture < @moisture { :sudden_loss } else { :sudden_gain }

    // A clock that's behind allows no change, so it gets true weights doubted too.
    if now >= history.as_of { @jumped_at = until }
    return
  }

  merged = history.plus(moisture, now, settings)
  undo = Undo.available(@snapshot())
  self = Sample { calibration: @calibration, moisture, weighed_at: now, counts: true, merged, undo }
}

// Returns the sample as it was just before its last believed weight, or none if that can't be taken
// back. The weight before it isn't fresh again, since it may have advanced a stage already.
pub fn Sample.without_last_weight(self) -> Sample? {
  :available(earlier) = @undo else return none
  Snapshot { moisture, weighed_at, doubt, jumped_at, merged } = earlier
  Sample { calibration: @calibration, moisture, weighed_at, doubt, jumped_at, merged, undo: :used }
}

// Says whether a weight was taken back, with no believed weight or new test since.
pub fn Sample.awaits_new_weight(self) -> Bool { @undo is :used }

pub fn Sample.is_fresh(self, now: Moment, settings: Settings) -> Bool {
  @counts and @doubt is none and @weighed_at.is_within_last(settings.weight_fresh_for, now)
}

pub fn Sample.needs_weighing(self, is_round_due: Bool, now: Moment, settings: Settings) -> Bool {
  @doubt is not none or @awaits_new_weight() or (is_round_due and not @is_fresh(now, settings))
}

// The moisture estimate stays, but it takes a new weight for the sample to be fresh again.
pub fn Sample.expire(edit self) { @counts = false }

fn Sample.snapshot(self) -> Snapshot {
  Sample { moisture, weighed_at, doubt, jumped_at, merged, .. } = self
  Snapshot { moisture, weighed_at, doubt, jumped_at, merged }
}

// The first release may have saved a weight from before the board's test, which counts as made
// then.
fn Sample.history(self) -> History {
  (@merged else History.new(@moisture, @weighed_at)).no_earlier_than(@calibration.weighed_at)
}

// Returns the time at which the allowance stopped growing, if it has.
fn Sample.stopped_at(self) -> Moment? {
  claim result
    == if @jumped_at is some(time) and @is_clock_behind(time) { none } else { @jumped_at }

  time = try @jumped_at
  if time < @history().as_of { none } else { time }
}

// Says whether this moisture is too far from the estimate for one weighing, however long the gap.
fn Sample.is_leap(self, moisture: Percent, settings: Settings) -> Bool {
  proved require is_moisture(moisture) and settings.is_usable()

  allowance = settings.weighing_noise + settings.max_daily_change * most_days_of_change
  not -allowance <= moisture - @moisture <= allowance
}

pub spec fn Sample.is_plausible(self, weight: Grams, now: Moment, settings: Settings) -> Bool {
  moisture = @estimate(weight) else return false
  change = (moisture.units - @moisture.units).abs()
  change <= settings.weighing_noise.units + 3 * settings.max_daily_change.units
    and @could_weigh(weight, now, settings)
    and @could_weigh(weight, @stopped_at() else now, settings)
}

// This time is earlier than the board's test, or than some weight that was believed since.
pub spec fn Sample.is_clock_behind(self, time: Moment) -> Bool {
  time < @calibration.weighed_at or time < @history().as_of
}

// By then, the board has had time to reach this weight from each one that was believed.
pub spec fn Sample.could_weigh(self, weight: Grams, time: Moment, settings: Settings) -> Bool {
  moisture = @estimate(weight) else return false
  settings.is_usable() and @history().allows(moisture, time, settings)
}

// A plausible weight is taken. Any other only records why it wasn't, and the earliest jump
// while the clock wasn't behind.
pub spec fn Sample.is_after_weighing(
  self,
  before: Sample,
  weight: Grams,
  now: Moment,
  settings: Settings,
) -> Bool {
  moisture = before.estimate(weight) else return self == Sample { ..before, doubt: :impossible }
  if before.is_plausible(weight, now, settings) {
    self == Sample {
      ..before,
      moisture,
      weighed_at: now,
      counts: true,
      doubt: none,
      jumped_at: none,
      merged: before.history().plus(moisture, now, settings),
      undo: :available(before.snapshot()),
    }
  } else {
    doubt: Doubt = if moisture < before.moisture { :sudden_loss } else { :sudden_gain }
    earliest = min(now, before.stopped_at() else now)
    jumped_at = if before.is_clock_behind(now) { before.jumped_at } else { earliest }
    self == Sample { ..before, doubt, jumped_at }
  }
}

// No wait gets this weight believed, unless the clock was behind, nor any other that was already
// ruled out. So a damaged board can't pass for a dry one, whatever bad readings come in between.
pub spec fn Sample.holds_out_against(
  self,
  weight: Grams,
  before: Sample,
  now: Moment,
  settings: Settings,
) -> Bool {
  (@rules_out(weight, settings) or before.is_clock_behind(now)) and every other: Grams {
    if before.rules_out(other, settings) { @rules_out(other, settings) }
  }
}

spec fn Sample.rules_out(self, weight: Grams, settings: Settings) -> Bool {
  every time: Moment { not @is_plausible(weight, time, settings) }
}

pub spec fn Sample.is_just_tested(self, calibration: MoistureTest) -> Bool {
  @calibration
      == Calibration { weight: calibration.weight, moisture: @moisture, weighed_at: @weighed_at }
    and @moisture == calibration.moisture
    and @weighed_at.micros() == calibration.weighed_at
    and not @counts
    and @doubt is none
    and @jumped_at is none
    and @without_last_weight() is none
    and not @awaits_new_weight()
    and @history() == History.new(@moisture, @weighed_at)
}

pub spec fn MoistureTest.is_possible(self, now: Moment) -> Bool {
  @weight > 0
    and 0 <= @moisture <= 500
    and Moment.checked_from_micros(@weighed_at) is some(time)
    and time - now <= 1h
}

pub spec fn Sample.has_only_aged_since(self, before: Sample) -> Bool {
  self == before or self == Sample { ..before, counts: false }
}

// After a weighing, a believed weight can be taken back without a trace. A doubted one changes
// neither what a taking back would give, nor whether the board is waiting after one.
pub spec fn Sample.keeps_way_back(self, before: Sample) -> Bool {
  if @doubt is none {
    not @awaits_new_weight()
      and @without_last_weight() is some(earlier)
      and earlier.is_judged_like(before)
  } else {
    @without_last_weight() == before.without_last_weight()
      and @awaits_new_weight() == before.awaits_new_weight()
  }
}

// They differ at most in freshness, and in what can be taken back.
pub spec fn Sample.is_judged_like(self, other: Sample) -> Bool {
  other == Sample { ..self, counts: other.counts, undo: other.undo }
}

// **Taking back.** Two such samples give any weight the same verdict, and are still alike after it.
// So a weight that was taken back has no part in any later one.
pub proof fn are_weighed_alike(
  one: Sample,
  other: Sample,
  one_after: Sample,
  other_after: Sample,
  weight: Grams,
  now: Moment,
  settings: Settings,
) {
  require settings.is_usable(), one.is_judged_like(other)
  require one_after.is_after_weighing(one, weight, now, settings)
  require other_after.is_after_weighing(other, weight, now, settings)

  claim one_after.moisture == other_after.moisture and one_after.doubt == other_after.doubt
  claim one_after.is_judged_like(other_after)
}
