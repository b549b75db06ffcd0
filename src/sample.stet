// Estimates a sample board's moisture from its weight, and decides whether to believe a weight.

import bytes { Bytes }
import ./history { History }
import ./settings { Settings }
import ./units { Percent, Timestamp, is_moisture }

pub type Grams = Int

// What a board weighed when its moisture was measured, as by oven-drying an offcut. The time is
// in microseconds since 1970, and at most an hour after the call's. The older it is, up to three
// days, the more the next weight is allowed to differ.
pub data MoistureTest { weight: Grams, moisture: Percent, weighed_at: Timestamp }

// A moisture test that has been checked.
pub data Calibration { weight: Grams, moisture: Percent, weighed_at: Moment }

// Why a weight wasn't believed.
pub type Doubt =
  // It's less than the board would weigh oven-dry, or more than it could weigh waterlogged.
  | impossible
  | sudden_loss
  | sudden_gain

// A board is allowed only the noise until its test's time, so one that's dated further ahead than
// this would get true weights doubted.
const furthest_test_ahead: Duration = 1h

// One weighing is allowed at most this many days' change, or else a long gap would excuse any slip.
const most_days_of_change = 3

// What a new weight is judged against: those that were believed, and when the change that's allowed
// since then stopped growing, if it has.
data Allowance { history: History, stopped_at: Moment? }

// The parts of a sample that come back when a weight is taken back. A sample can't just hold one of
// these in their place, since that would change the saved bytes.
data Snapshot {
  moisture: Percent,
  weighed_at: Moment,
  doubt: Doubt?,
  stopped_at: Moment?,
  history: History?,
}

// Whether a sample's last believed weight can be taken back.
type Undo =
  // No weight has been believed since its moisture test, or since a save that had no `undo`.
  | unavailable
  | available(Snapshot)
  // A weight was taken back, and none has been believed since.
  | used

pub type Sample {
  pub readonly calibration: Calibration,
  // These two come from the last weight that was believed.
  pub readonly moisture: Percent,
  pub readonly weighed_at: Moment,
  // False once that weight has been used to advance a stage or has gone stale, and after a taking
  // back.
  pub readonly counts: Bool = false,
  // Why the latest weight wasn't believed, if it wasn't.
  pub readonly doubt: Doubt? = none,
  // When the allowance stopped growing, if it has. That's the earliest time, by the clock, of a
  // sudden change since the last weight that was believed.
  pub readonly stopped_at: Moment? = none,
  // None if that last weight is all that's known, as after a test. Read this and `stopped_at`
  // through `allowance`, which mends what earlier releases saved in them.
  history: History? = none,
  undo: Undo = :unavailable,
}
  claim @calibration.weight > 0 and is_moisture(@calibration.moisture) and is_moisture(@moisture)
  claim if @undo is :available(earlier) { is_moisture(earlier.moisture) }
  claim if @undo is :used { not @counts }

// Saves keep the names that these fields first had.
pub Sample is Bytes {
  stopped_at as "jumped_at"
  history as "merged"
}

Snapshot is Bytes {
  stopped_at as "jumped_at"
  history as "merged"
}

// Returns none if the test's numbers are impossible, or it's dated too far ahead.
pub fn Sample.from_test(calibration: MoistureTest, now: Moment) -> Sample? {
  claim (result is not none) == calibration.is_possible(now)
  claim if result is some(sample) { sample.is_just_tested(calibration) }

  if calibration.weight <= 0 or not is_moisture(calibration.moisture) { return none }
  weighed_at = try Moment.checked_from_micros(calibration.weighed_at)
  if weighed_at - now > furthest_test_ahead { return none }
  (weight, moisture) = (calibration.weight, calibration.moisture)
  Sample { calibration: Calibration { weight, moisture, weighed_at }, moisture, weighed_at }
}

// Returns the board's moisture at this weight, or none if it couldn't weigh that. It's rounded up,
// so that a board never passes for drier than it is.
pub fn Sample.estimate(self, weight: Grams) -> Percent? {
  // Weight is proportional to 100% plus the moisture, and 100% is 1000 units.
  spec scaled = weight * (1000 + @calibration.moisture.units)
  claim (result is not none) == (1000 * @calibration.weight <= scaled <= 6000 * @calibration.weight)
  claim if result is some(moisture) {
    is_moisture(moisture)
      and (999 + moisture.units) * @calibration.weight < scaled
      and scaled <= (1000 + moisture.units) * @calibration.weight
  }

  whole = @calibration.moisture + 100
  low = try whole.mul_div(weight, @calibration.weight, :floor)
  high = try whole.mul_div(weight, @calibration.weight, :ceiling)
  if low >= 100 and is_moisture(high - 100) { high - 100 } else { none }
}

// Takes the weight if it's plausible. Otherwise it only records the doubt.
pub fn Sample.weigh(edit self, weight: Grams, now: Moment, settings: Settings) {
  proved require settings.is_usable()

  // **Implausible weights.**
  claim @is_after_weighing(old self, weight, now, settings)
  claim if @doubt is not none { @holds_out_against(weight, old self, now, settings) }
  claim if @doubt is none {
    @allowance().history == (old self).allowance().history.plus(@moisture, now, settings)
  }

  // **Taking back.**
  claim @keeps_way_back(old self)

  // No weighing excuses a weight that came too fast after what was already believed.
  claim every other: Grams, later: Moment {
    if later >= now and @could_weigh(other, later, settings) {
      (old self).could_weigh(other, later, settings)
    }
  }

  moisture = @estimate(weight) else {
    @doubt = :impossible
    return
  }

  // The allowance stops growing at a sudden change. Otherwise a board that lost a corner would be
  // believed after a few days, and taken for drier than it is from then on.
  allowance = @allowance()
  stopped_at = min(now, allowance.stopped_at else now)
  if @is_leap(moisture, settings) or not allowance.history.allows(moisture, stopped_at, settings) {
    @doubt = if moisture < @moisture { :sudden_loss } else { :sudden_gain }
    if allowance.can_stop_at(now) { @stopped_at = stopped_at }
    return
  }

  history = allowance.history.plus(moisture, now, settings)
  undo = Undo.available(@snapshot())
  self = Sample {
    calibration: @calibration,
    moisture,
    weighed_at: now,
    counts: true,
    history,
    undo,
  }
}

// Returns the sample as it was just before its last believed weight, or none if that can't be taken
// back. The weight before it isn't fresh again, since it may have advanced a stage already.
pub fn Sample.without_last_weight(self) -> Sample? {
  :available(earlier) = @undo else return none
  Sample {
    calibration: @calibration,
    moisture: earlier.moisture,
    weighed_at: earlier.weighed_at,
    doubt: earlier.doubt,
    stopped_at: earlier.stopped_at,
    history: earlier.history,
    undo: :used,
  }
}

// This and `without_last_weight` are the only code that lists a snapshot's fields. If either left
// one out, `keeps_way_back` wouldn't be proved.
fn Sample.snapshot(self) -> Snapshot {
  Snapshot {
    moisture: @moisture,
    weighed_at: @weighed_at,
    doubt: @doubt,
    stopped_at: @stopped_at,
    history: @history,
  }
}

// Says whether a weight was taken back, with no believed weight or new test since.
pub fn Sample.awaits_new_weight(self) -> Bool { @undo is :used }

pub fn Sample.is_fresh(self, now: Moment, settings: Settings) -> Bool {
  @counts and @doubt is none and @weighed_at.is_within_last(settings.weight_fresh_for, now)
}

pub fn Sample.needs_weighing(self, is_round_due: Bool, now: Moment, settings: Settings) -> Bool {
  @doubt is not none or @awaits_new_weight() or (is_round_due and not @is_fresh(now, settings))
}

// The moisture estimate stays, but it takes a new weight for the sample to be fresh again.
pub fn Sample.expire(edit self) { @counts = false }

fn Sample.allowance(self) -> Allowance {
  // The claims on `weigh` go by this function, so a slip here would change them too.
  claim result.history.as_of == max(@calibration.weighed_at, @history?.as_of else @weighed_at)
  claim result.stopped_at
    == if @stopped_at is some(time) and time < result.history.as_of { none } else { @stopped_at }

  history = @history else History.new(@moisture, @weighed_at)
  Allowance { history, stopped_at: @stopped_at }.repaired(tested_at: @calibration.weighed_at)
}

// A clock that's behind the history allows no change, so it gets true weights doubted too. Such a
// doubt mustn't stop the allowance.
fn Allowance.can_stop_at(self, time: Moment) -> Bool { time >= @history.as_of }

// Mends what only an earlier release can have saved. It changes nothing that this one works out.
fn Allowance.repaired(self, tested_at: Moment) -> Allowance {
  // The first release could believe a weight from before the board's test. It counts as made then.
  var repaired = Allowance { ..self, history: @history.no_earlier_than(tested_at) }

  // The first five stopped the allowance even when the clock was behind.
  if @stopped_at is some(time) and not repaired.can_stop_at(time) { repaired.stopped_at = none }
  repaired
}

// Says whether this moisture is too far from the estimate for one weighing, however long the gap.
fn Sample.is_leap(self, moisture: Percent, settings: Settings) -> Bool {
  proved require is_moisture(moisture) and settings.is_usable()

  limit = settings.weighing_noise + settings.max_daily_change * most_days_of_change
  not -limit <= moisture - @moisture <= limit
}

// Checks which weights `Sample.weigh` believes, and `Sample.is_leap`.
pub spec fn Sample.is_plausible(self, weight: Grams, now: Moment, settings: Settings) -> Bool {
  moisture = @estimate(weight) else return false
  change = (moisture.units - @moisture.units).abs()
  change <= settings.weighing_noise.units + 3 * settings.max_daily_change.units
    and @could_weigh(weight, now, settings)
    and @could_weigh(weight, @allowance().stopped_at else now, settings)
}

// Checks `Allowance.can_stop_at`. This time is earlier than the board's test, or than some weight
// that was believed since.
pub spec fn Sample.is_clock_behind(self, time: Moment) -> Bool {
  time < @calibration.weighed_at or time < @allowance().history.as_of
}

// By then, the board has had time to reach this weight from each one that was believed.
pub spec fn Sample.could_weigh(self, weight: Grams, time: Moment, settings: Settings) -> Bool {
  moisture = @estimate(weight) else return false
  settings.is_usable() and @allowance().history.allows(moisture, time, settings)
}

// Checks `Sample.weigh`. A plausible weight is taken. Any other only records why it wasn't, and the
// earliest sudden change while the clock wasn't behind.
pub spec fn Sample.is_after_weighing(
  self,
  before: Sample,
  weight: Grams,
  now: Moment,
  settings: Settings,
) -> Bool {
  moisture = before.estimate(weight) else return self == Sample { ..before, doubt: :impossible }
  if before.is_plausible(weight, now, settings) {
    self == Sample {
      ..before,
      moisture,
      weighed_at: now,
      counts: true,
      doubt: none,
      stopped_at: none,
      history: before.allowance().history.plus(moisture, now, settings),
      undo: :available(before.snapshot()),
    }
  } else {
    doubt: Doubt = if moisture < before.moisture { :sudden_loss } else { :sudden_gain }
    earliest = min(now, before.allowance().stopped_at else now)
    stopped_at = if before.is_clock_behind(now) { before.stopped_at } else { earliest }
    self == Sample { ..before, doubt, stopped_at }
  }
}

// No wait gets this weight believed, unless the clock was behind, nor any other that was already
// ruled out. So a damaged board can't pass for a dry one, whatever bad readings come in between.
pub spec fn Sample.holds_out_against(
  self,
  weight: Grams,
  before: Sample,
  now: Moment,
  settings: Settings,
) -> Bool {
  (@rules_out(weight, settings) or before.is_clock_behind(now)) and every other: Grams {
    if before.rules_out(other, settings) { @rules_out(other, settings) }
  }
}

spec fn Sample.rules_out(self, weight: Grams, settings: Settings) -> Bool {
  every time: Moment { not @is_plausible(weight, time, settings) }
}

// Checks what `Sample.from_test` returns.
pub spec fn Sample.is_just_tested(self, calibration: MoistureTest) -> Bool {
  @calibration
      == Calibration { weight: calibration.weight, moisture: @moisture, weighed_at: @weighed_at }
    and @moisture == calibration.moisture
    and @weighed_at.micros() == calibration.weighed_at
    and not @counts
    and @doubt is none
    and @stopped_at is none
    and @without_last_weight() is none
    and not @awaits_new_weight()
    and @allowance().history == History.new(@moisture, @weighed_at)
}

// Checks which tests `Sample.from_test` refuses.
pub spec fn MoistureTest.is_possible(self, now: Moment) -> Bool {
  @weight > 0
    and 0 <= @moisture <= 500
    and Moment.checked_from_micros(@weighed_at) is some(time)
    and time - now <= 1h
}

// Checks `Sample.expire`.
pub spec fn Sample.has_only_aged_since(self, before: Sample) -> Bool {
  self == before or self == Sample { ..before, counts: false }
}

// Checks `Sample.snapshot` and `Sample.without_last_weight`. After a weighing, a believed weight
// can be taken back without a trace. A doubted one changes neither what a taking back would give,
// nor whether the board is waiting after one.
pub spec fn Sample.keeps_way_back(self, before: Sample) -> Bool {
  if @doubt is none {
    not @awaits_new_weight()
      and @without_last_weight() is some(earlier)
      and earlier.is_judged_like(before)
  } else {
    @without_last_weight() == before.without_last_weight()
      and @awaits_new_weight() == before.awaits_new_weight()
  }
}

// They differ at most in freshness, and in what can be taken back.
pub spec fn Sample.is_judged_like(self, other: Sample) -> Bool {
  other == Sample { ..self, counts: other.counts, undo: other.undo }
}

// **Taking back.** Two such samples give any weight the same verdict, and are still alike after it.
// So a weight that was taken back has no part in any later one.
pub proof fn are_weighed_alike(
  one: Sample,
  other: Sample,
  one_after: Sample,
  other_after: Sample,
  weight: Grams,
  now: Moment,
  settings: Settings,
) {
  require settings.is_usable(), one.is_judged_like(other)
  require one_after.is_after_weighing(one, weight, now, settings)
  require other_after.is_after_weighing(other, weight, now, settings)

  claim one_after.moisture == other_after.moisture and one_after.doubt == other_after.doubt
  claim one_after.is_judged_like(other_after)
}
