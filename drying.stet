// Steps a mixed load of salvaged timber through drying. The kiln program keeps the sensors, the
// relays and the clock. It reports air readings and weights, and does what it's told in return.

// A panic would abort the kiln program, perhaps with the heater on. A call that never returned
// would leave it on too, so the exports claim that they terminate.
must not panic

part src/load_spec

import bytes { Bytes }
import crc
import ./src/ending { Ending, EndingState, Progress }
import ./src/equipment { Equipment, all_off }
import ./src/plan { BadPlan, Finish, Plan, can_plan, suits_wood }
import ./src/sample { Doubt, Grams, MoistureTest, Sample }
import ./src/schedule { Schedule }
import ./src/sensors { AirFault, AirReading, SensorWatch }
import ./src/settings { Settings }
import ./src/units { Climate, Percent }

// C numbers these cases in order, so add new ones last. A number in a case is a sample's index.
pub type BadLoad = bad_plan(BadPlan) | bad_settings | no_samples | bad_test(Size) | bad_ending
pub type Refusal = unknown_sample | already_finished | bad_test | nothing_to_take_back
pub type BadSave = damaged | unreadable
pub type Verdict = accepted(Percent) | weigh_again(Doubt)
pub type Phase = drying | evening_out | finished | conditioning | cooling

pub data Instructions {
  // Set the relays to this.
  equipment: Equipment,
  // While there's a fault, everything is off.
  air_fault: AirFault?,
  phase: Phase,
  // Stages count from 0, and the last one evens out the load. Later phases keep its number.
  stage: Size,
  stage_count: Size,
  target: Climate,
  // How many samples should be weighed now. `Load.report` says which.
  weighings_wanted: Size,
  // While this is true, the humidity target is at least the ending's floor humidity.
  is_floor_on: Bool,
  // This is 0 in every other phase.
  conditioning_left: Duration,
}

pub data SampleReport {
  // The estimate from the last weight that was believed, and when that was taken.
  moisture: Percent,
  weighed_at: Moment,
  needs_weighing: Bool,
  // Why the latest weight wasn't believed, if it wasn't.
  doubt: Doubt?,
}

// A longer gap between steps means that the program was down, or that its clock jumped.
const longest_step: Duration = 2m

// One load in the kiln.
pub type Load {
  plan: Plan,
  settings: Settings,
  samples: List<Sample>,
  stage: Size = 0,
  // How long the kiln has run in this stage.
  time_in_stage: Duration = 0s,
  // The time of the oldest weight in the last round, or else when the load began.
  last_round: Moment,
  is_finished: Bool = false,
  sensors: SensorWatch,
  running: Equipment = all_off,
  ending: EndingState? = none,
}
  claim @settings.is_usable() and @samples.size > 0 and @stage < @plan.stages.size
  // The load is never in a stage that's meant for drier wood than its wettest sample.
  claim @stage == 0
    or (@ending is some(ending) and ending.has_begun())
    or every sample in @samples { sample.moisture <= @plan.stages[@stage - 1].until }
  // **Evened out.**
  claim if @is_finished and @ending is none {
    @stage == @plan.stages.size - 1 and every sample in @samples {
      @plan.finish.min_moisture <= sample.moisture <= @plan.finish.max_moisture
    }
  }
  // **Ending.**
  claim if @ending is some(ending) and ending.has_begun() {
    @stage == @plan.stages.size - 1
      and every sample in @samples { @plan.may_end_at(sample.moisture, ending.terms.allowed_gain) }
  }
  claim if @ending is some(ending) {
    ending.terms.floor_moisture < @plan.finish.min_moisture
      and not (ending.has_begun() and ending.is_floor_on)
      and (not @is_finished or ending.progress is :cooled)
  }
  // These two also cover methods that are added later. The C header doesn't list them as
  // proved, so each export that changes a load makes them again.
  claim every method { @keeps_setup_of(old self) }
  claim every pub method except [step] { @takes_no_step_from(old self) }

// A load that the first release saved starts its stage's minimum time again.
Load is Bytes { removed = ["stage_began"] }

// Begins drying, at the first stage. Pass a schedule for each species in the load, and a moisture
// test for each sample board. Other calls name a sample by its index in `tests`.
export fn Load.new(
  schedules: [Schedule],
  tests: [MoistureTest],
  finish: Finish,
  settings: Settings,
  now: Moment,
) -> Load fails BadLoad {
  claim terminates

  claim succeeds == can_begin(schedules, tests, finish, settings, now)
  claim if succeeds {
    result.has_just_begun(schedules, tests, finish, settings, now) and result.ending is none
  }

  // No board has to wait more than an hour before it's allowed to dry.
  claim if succeeds {
    every sample in result.samples { sample.weighed_at - now <= 1h }
  }

  plan = Plan.new(schedules, finish) catch problem { fail BadLoad.bad_plan(problem) }
  if not settings.is_usable() { fail :bad_settings }
  if tests.is_empty() { fail :no_samples }

  var samples = List<Sample>()
  for index, calibration in tests {
    samples.push(Sample.from_test(calibration, now) else fail :bad_test(index))
  }

  Load { plan, settings, samples, last_round: now, sensors: SensorWatch.new(now) }
}

// Like `new`, for a load that has a floor, and is conditioned and cooled before it finishes.
export fn Load.new_with_ending(
  schedules: [Schedule],
  tests: [MoistureTest],
  finish: Finish,
  ending: Ending,
  settings: Settings,
  now: Moment,
) -> Load fails BadLoad {
  claim terminates

  claim succeeds
    == (can_begin(schedules, tests, finish, settings, now) and ending.is_within_limits(finish))

  claim if succeeds {
    result.has_just_begun(schedules, tests, finish, settings, now)
      and result.ending?.terms == ending
  }

  load = Load.new(schedules, tests, finish, settings, now)
  state = EndingState.new(ending, finish) else fail :bad_ending
  Load { ..load, ending: state }
}

// Reports what a sample weighs now. The next `step` decides whether the load moves on.
export fn Load.weigh(edit self, index: Int, weight: Grams, now: Moment) -> Verdict fails Refusal {
  claim terminates

  // The plan, the settings and the relays stay as they are, and the load doesn't move on.
  claim @keeps_setup_of(old self) and @takes_no_step_from(old self)

  claim fails == (@is_finished or not 0 <= index < @samples.size)
  claim if fails { identical(self, old self) }
  claim @samples.size == old @samples.size
  claim every other in 0..@samples.size {
    other == index or identical(@samples[other], (old @samples)[other])
  }

  // **Implausible weights.**
  claim if succeeds {
    before = (old @samples)[index]
    after = @samples[index]
    after.is_after_weighing(before, weight, now, @settings)
      and if before.is_plausible(weight, now, @settings) {
        result == :accepted(after.moisture)
      } else {
        result is :weigh_again(doubt) and after.doubt == doubt and @stage == old @stage
      }
  }

  // After any gap, one weighing moves an estimate by at most the noise and three days' change.
  claim if succeeds {
    moved = @samples[index].moisture.units - (old @samples)[index].moisture.units
    moved.abs() <= @settings.weighing_noise.units + 3 * @settings.max_daily_change.units
  }

  // Whatever was doubted before, a believed weight didn't come too fast by the time of its
  // weighing.
  claim if succeeds and result is :accepted(_) {
    (old @samples)[index].could_weigh(weight, now, @settings)
  }

  // A doubt while the clock is behind has no part in any later verdict.
  claim if succeeds and result is :weigh_again(_) and (old @samples)[index].is_clock_behind(now) {
    every other: Grams, time: Moment {
      @samples[index].is_plausible(other, time, @settings)
        == (old @samples)[index].is_plausible(other, time, @settings)
    }
  }

  // Neither repeating a doubted weight nor waiting gets it believed, unless the clock was behind.
  claim if succeeds and result is :weigh_again(_) {
    @samples[index].holds_out_against(weight, (old @samples)[index], now, @settings)
  }

  // **Taking back.**
  claim if succeeds { @samples[index].keeps_way_back((old @samples)[index]) }

  claim if succeeds { @is_back_only_for(@samples[index], old self) }

  // No weighing puts off a board: once its weight is older than the interval, it's asked for.
  claim if succeeds and @last_round != old @last_round {
    every sample in @samples {
      every later: Moment {
        if later - sample.weighed_at > @settings.weigh_every { @wants(sample, later) }
      }
    }
  }

  // Only a weighing that leaves every sample fresh completes a round, which dates from the oldest.
  claim if succeeds {
    if @has_fresh_weights(now) {
      (every sample in @samples { @last_round <= sample.weighed_at })
        and any sample in @samples { @last_round == sample.weighed_at }
    } else {
      @last_round == old @last_round
    }
  }

  if @is_finished { fail :already_finished }
  var sample = @samples.get(index) else fail :unknown_sample
  sample.weigh(weight, now, @settings)
  @put_sample_and_maybe_go_back(index, sample)
  if @is_freshly_weighed(now) { @last_round = @oldest_weighing() }
  if sample.doubt is some(doubt) { :weigh_again(doubt) } else { :accepted(sample.moisture) }
}

// Starts a sample over from a new moisture test, as when its board has lost a piece or a nail, or
// has been swapped for another. It has to be weighed again before the load moves on.
export fn Load.retest(edit self, index: Int, calibration: MoistureTest, now: Moment) fails Refusal {
  claim terminates

  // The plan, the settings and the relays stay as they are, and the load doesn't move on.
  claim @keeps_setup_of(old self) and @takes_no_step_from(old self)

  claim succeeds
    == (not @is_finished and 0 <= index < @samples.size and calibration.is_possible(now))
  claim if fails { identical(self, old self) }
  claim @samples.size == old @samples.size
  claim every other in 0..@samples.size {
    other == index or identical(@samples[other], (old @samples)[other])
  }

  claim if succeeds { @samples[index].is_just_tested(calibration) }
  claim @last_round == old @last_round
  claim if succeeds { @is_back_only_for(@samples[index], old self) }

  // The board doesn't have to wait more than an hour before it's allowed to dry.
  claim if succeeds { @samples[index].weighed_at - now <= 1h }

  if @is_finished { fail :already_finished }
  if not 0 <= index < @samples.size { fail :unknown_sample }
  sample = Sample.from_test(calibration, now) else fail :bad_test
  @put_sample_and_maybe_go_back(index, sample)
}

// Takes back a sample's last believed weight, and any that were doubted after it. Returns the
// estimate from before that weight. The sample has to be weighed again before the load moves on.
export fn Load.take_back(edit self, index: Int) -> Percent fails Refusal {
  claim terminates

  // The plan, the settings and the relays stay as they are, and the load doesn't move on.
  claim @keeps_setup_of(old self) and @takes_no_step_from(old self)

  claim succeeds
    == (not @is_finished
      and 0 <= index < @samples.size
      and (old @samples)[index].without_last_weight() is not none)
  claim if fails { identical(self, old self) }
  claim @samples.size == old @samples.size
  claim every other in 0..@samples.size {
    other == index or identical(@samples[other], (old @samples)[other])
  }

  // **Taking back.** `weigh` claims what `without_last_weight` gives.
  claim if succeeds {
    after = @samples[index]
    (old @samples)[index].without_last_weight() == after
      and result == after.moisture
      and after.awaits_new_weight()
      and after.without_last_weight() is none
  }

  claim @last_round == old @last_round
  claim if succeeds { @is_back_only_for(@samples[index], old self) }

  if @is_finished { fail :already_finished }
  sample = @samples.get(index) else fail :unknown_sample
  earlier = sample.without_last_weight() else fail :nothing_to_take_back
  @put_sample_and_maybe_go_back(index, earlier)
  earlier.moisture
}

// Call this at least once a minute with the latest air reading, or with none if either sensor gave
// no answer.
export fn Load.step(edit self, air: AirReading?, now: Moment) -> Instructions {
  claim terminates

  // A step with a fault has no air to go by, even if the fault is a stuck thermometer.
  spec fault_free_air = if result.air_fault is none { air?.climate } else { none }
  spec gap = (now - old @sensors.checked_at).clamp(0s, 2m)
  spec served = old @time_in_stage + if result.air_fault is none { gap } else { 0s }

  // The plan, the settings and the last round stay as they are, and the result describes the load.
  claim @keeps_setup_of(old self) and @last_round == old @last_round
  claim @is_described_by(result)

  // **Failed sensor.** A fault is reported exactly when there is one, and turns everything off.
  claim @sensors.is_after_check(old @sensors, air, old @running.heat, now, @settings)
  claim result.air_fault == @sensors.fault_in(air, now, @settings)
  claim if result.air_fault is not none { result.equipment == all_off }

  // A stuck thermometer gets no more heat, however long the wait, until it rises by half a degree
  // or falls by two.
  claim if (old @sensors).is_stuck(@settings) {
    (@sensors.is_stuck(@settings) and not result.equipment.heat)
      or (air is some(reading) and (old @sensors).sees_move(reading.climate, least_fall: 2))
  }

  // **Fresh weights.** The load moves on exactly when it may, and by one stage. A weight stays
  // fresh until that or until it's stale, and no sample becomes fresh, drier or free of doubt.
  claim @position()
    == old @position() + (if (old self).may_move_on(served, fault_free_air, now) { 1 } else { 0 })
  claim @samples.size == old @samples.size
    and every index, sample in @samples { sample.has_only_aged_since((old @samples)[index]) }

  claim every index, sample in @samples {
    sample.counts == (not @is_past(old self) and @is_fresh((old @samples)[index], now))
  }

  // **Minimum time.** It passes only while the kiln runs, and by two minutes a step at most.
  claim @time_in_stage == if @is_past(old self) { 0s } else { served }

  // **Weighings.** A stage is never left waiting for weights that nobody was asked for. A load that
  // has cooled may have them already, and be waiting for its air.
  claim result.weighings_wanted == @samples.count(sample => @wants(sample, now))
  claim if @seems_done(@time_in_stage) {
    result.weighings_wanted > 0 or (@progress() is :cooled and @has_fresh_weights(now))
  }

  // **Implausible weights.** A board that was doubted is asked for again.
  claim every sample in @samples { sample.doubt is none or result.weighings_wanted > 0 }

  // **Taking back.** The load waits for that board's new weight, and asks for it. A weight never
  // gets too old to take back, and no wait ends the asking that follows.
  claim every sample in @samples {
    if sample.awaits_new_weight() { not @is_past(old self) and result.weighings_wanted > 0 }
  }

  claim every index, sample in @samples {
    sample.without_last_weight() == (old @samples)[index].without_last_weight()
      and sample.awaits_new_weight() == (old @samples)[index].awaits_new_weight()
  }

  // **Temperature limit.** The target is within every species' limit, and the heat is only ever on
  // in air that's known to be under them all.
  claim every schedule in @plan.schedules {
    result.target.temperature <= schedule.temperature_limit
  }

  claim if result.equipment.heat {
    fault_free_air is some(reading)
      and every schedule in @plan.schedules { reading.temperature < schedule.temperature_limit }
  }

  // **Gentlest limits.** The air suits every sample, and is no gentler than it has to be. `new`
  // claims that the plan obeys the schedules, and no call changes it.
  claim if @plan.obeys_schedules() {
    every sample in @samples { @plan.suits(result.target, sample.moisture) }
  }

  claim @calls_for(result.target)

  // **Floor.** A board that's down to it is never given drier air than the owner chose.
  claim result.is_floor_on == (old self).needs_floor()
  claim if @ending is some(ending) and result.target.humidity < ending.terms.floor_humidity {
    every sample in @samples { sample.moisture > ending.terms.floor_moisture }
  }

  // **Ending.** It begins when evening out ends, and its time is counted as a stage's is. No part
  // of it is skipped or cut short.
  claim if (old @ending) is some(before) {
    ends_evening = @is_past(old self) and old @stage == @plan.stages.size - 1
    @progress() == before.progress_after(ends_evening, fault_free_air, gap, @evening_air())
  }

  claim @skips_no_ending_after(old self, result, fault_free_air, gap)

  // **Cooling.** The target never rises or outruns the rate, and a cold kiln isn't reheated.
  spec is_left_cold = result.phase is :cooling
    and air is some(reading)
    and result.target.temperature.units - reading.climate.temperature.units >= 50

  claim @cools_steadily_after(old self, result.target, gap)
  claim if is_left_cold { not result.equipment.heat }

  // **Finishing.** A load with an ending is never finished on a failed sensor, in air that's too
  // hot to unload in, or on the one reading that it cooled by.
  claim if @is_finished and not old @is_finished and @ending is some(ending) {
    (old @progress()) is :cooled
      and fault_free_air is some(reading)
      and reading.temperature <= ending.terms.unloading_temperature
  }

  // **Relays.** They work toward the target that's reported, until the load is finished.
  claim if @is_finished { result.equipment == all_off }
  claim if fault_free_air is some(reading) and not @is_finished {
    result.equipment.follows(old @running, reading, result.target, not is_left_cold)
  }

  elapsed = (now - @sensors.checked_at).clamp(0s, longest_step)
  air_fault = @sensors.find_fault(air, @running.heat, now, @settings)
  trusted_air = if air_fault is none { air?.climate } else { none }
  if trusted_air is not none { @time_in_stage += elapsed }
  if @is_ready_to_move_on(trusted_air, now) {
    @move_on(trusted_air)
  } else {
    @expire_stale_weights(now)
    if trusted_air is some(climate) { @continue_ending(elapsed, climate) }
  }

  @switch_floor()
  target = @target()

  // A closed kiln with nothing running cools slowly and keeps its humidity.
  @running = if trusted_air is some(climate) and not @is_finished {
    may_heat = if @ending is some(ending) { ending.allows_heat(climate, target) } else { true }
    @running.next(climate, target, may_heat)
  } else {
    all_off
  }

  Instructions {
    equipment: @running,
    air_fault,
    phase: @phase(),
    stage: @stage,
    stage_count: @plan.stages.size,
    target,
    weighings_wanted: @weighings_wanted(now),
    is_floor_on: @ending?.is_floor_on else false,
    conditioning_left: if @progress() is :conditioning(left) { left } else { 0s },
  }
}

// Returns what's known of a sample, or none if there's no such index.
export fn Load.report(self, index: Int, now: Moment) -> SampleReport? {
  claim terminates

  claim (result is not none) == (0 <= index < @samples.size)
  claim if result is some(report) {
    sample = @samples[index]
    report.moisture == sample.moisture
      and report.weighed_at == sample.weighed_at
      and report.doubt == sample.doubt
      and report.needs_weighing == @wants(sample, now)
  }

  // **Implausible weights.**
  claim if result is some(report) and @samples[index].doubt is not none { report.needs_weighing }

  sample = try @samples.get(index)
  SampleReport {
    moisture: sample.moisture,
    weighed_at: sample.weighed_at,
    needs_weighing: sample.needs_weighing(@is_round_due(now), now, @settings),
    doubt: sample.doubt,
  }
}

// Drying takes weeks, so keep these bytes somewhere that outlasts a power cut. They end with a
// checksum, since a damaged byte could otherwise raise a temperature limit.
export fn Load.save(self) -> List<u8> {
  claim terminates

  // These bytes are always restored, to this very load with its relays off.
  claim identical(Load.restore(result), Load { ..self, running: all_off })

  var saved = bytes.encode(self)
  saved.put_le32(crc.crc32(0, saved))
  saved
}

// Carries on from a `save`.
export fn Load.restore(saved: [u8]) -> Load fails BadSave {
  claim terminates

  claim if succeeds {
    saved.le32(saved.size - 4) == crc.crc32(0, saved[..saved.size - 4])
  }

  if saved.size < 4 { fail :damaged }
  body = saved[..saved.size - 4]
  if saved.le32(body.size) != crc.crc32(0, body) { fail :damaged }
  load = bytes.try_decode<Load>(body) else fail :unreadable

  // The relays were off while the program was down, so that time mustn't count as heating.
  Load { ..load, running: all_off }
}

// A sample that turns out too wet for this stage takes the load back to one that suits it. So does
// one that has left the range for conditioning and cooling. It's all one change, since the claims
// on `Load` don't hold in between.
fn Load.put_sample_and_maybe_go_back(edit self, index: Int, take sample: Sample) {
  proved require 0 <= index < @samples.size and not @is_finished
  claim @is_back_only_for(@samples[index], old self)
  claim @takes_no_step_from(old self)

  moisture = sample.moisture
  @samples[index] = sample

  if edit @ending is some(ending) and ending.has_begun() {
    if @plan.tolerates(moisture, ending.terms.allowed_gain) { return }
    ending.start_over()

    // The others are no longer allowed their gain either, so the wettest sets the stage.
    (@stage, @time_in_stage) = (@plan.stage_to_go_back_to(@stage, wettest_of(@samples)), 0s)
  } else {
    stage = @plan.stage_to_go_back_to(@stage, moisture)
    if stage < @stage { (@stage, @time_in_stage) = (stage, 0s) }
  }
}

// Says whether this step ends the stage, or finishes the ending. `air` is none if it has a fault.
fn Load.is_ready_to_move_on(self, air: Climate?, now: Moment) -> Bool {
  claim result == @may_move_on(@time_in_stage, air, now)

  may_finish = not @is_finished and @ending is some(ending) and ending.may_finish(air)
  (may_finish or @is_stage_done()) and @is_freshly_weighed(now)
}

// Says whether a stage is done, going by the latest estimates, however old they are.
fn Load.is_stage_done(self) -> Bool {
  claim result == (@progress() is :not_begun and @seems_done(@time_in_stage))

  is_time_up = @time_in_stage >= @settings.min_stage_time
  match @phase() {
    :drying => is_time_up and @samples.all(sample => sample.moisture <= @plan.stages[@stage].until)
    :evening_out => is_time_up and @samples.all(sample => @plan.finish.accepts(sample.moisture))
    :conditioning | :cooling | :finished => false
  }
}

fn Load.is_freshly_weighed(self, now: Moment) -> Bool {
  claim result == @has_fresh_weights(now)

  @samples.all(sample => sample.is_fresh(now, @settings))
}

// Goes to the next stage, the ending or the finish. That uses up the weights.
fn Load.move_on(edit self, air: Climate?) {
  proved require @is_stage_done() or (not @is_finished and @progress() is :cooled)

  match @phase() {
    :drying => @stage += 1
    :evening_out => if edit @ending is some(ending) {
      ending.begin(air, @plan.evening_climate())
    } else {
      @is_finished = true
    }
    :cooling => @is_finished = true
    :conditioning | :finished => never
  }

  @time_in_stage = 0s
  for edit sample in @samples { sample.expire() }
}

// Otherwise a clock that was set back could make them fresh again.
fn Load.expire_stale_weights(edit self, now: Moment) {
  for edit sample in @samples {
    if not sample.is_fresh(now, @settings) { sample.expire() }
  }
}

fn Load.continue_ending(edit self, elapsed: Duration, air: Climate) {
  proved require elapsed >= 0s and air.is_possible()

  if edit @ending is some(ending) { ending.count_step(elapsed, air, @plan.evening_climate()) }
}

fn Load.switch_floor(edit self) {
  if edit @ending is some(ending) { ending.switch_floor(driest_of(@samples), @plan.finish) }
}

fn Load.target(self) -> Climate {
  claim if @plan.obeys_schedules() {
    every sample in @samples { @plan.suits(result, sample.moisture) }
  }

  driest = driest_of(@samples)
  planned = @plan.target(@stage, driest)
  prove every sample in @samples {
    if @plan.obeys_schedules() { @plan.suits(planned, sample.moisture) }
  } by {
    suits_wood(@plan, planned, @stage, driest, sample.moisture)
  }

  if @ending is some(ending) { ending.target(planned) } else { planned }
}

fn Load.oldest_weighing(self) -> Moment {
  claim every sample in @samples { result <= sample.weighed_at }
  claim any sample in @samples { result == sample.weighed_at }

  oldest = @samples.min_by(sample => sample.weighed_at) else never
  oldest.weighed_at
}

fn Load.weighings_wanted(self, now: Moment) -> Size {
  is_round_due = @is_round_due(now)
  @samples.count(sample => sample.needs_weighing(is_round_due, now, @settings))
}

// A round comes early if the stage is done or the load has cooled, since it takes fresh weights to
// move on.
fn Load.is_round_due(self, now: Moment) -> Bool {
  if @is_finished { return false }
  @is_stage_done() or @progress() is :cooled or not 0s <= now - @last_round < @settings.weigh_every
}

fn Load.phase(self) -> Phase {
  if @is_finished { return :finished }

  match @progress() {
    :not_begun => if @stage == @plan.stages.size - 1 { :evening_out } else { :drying }
    :conditioning(_) => :conditioning
    :cooling(_) | :cooled => :cooling
  }
}

fn Load.progress(self) -> Progress {
  // The claims on `step` go by this function, so a slip here would change them too.
  claim if @ending is some(ending) { result == ending.progress } else { result is :not_begun }

  @ending?.progress else :not_begun
}

fn driest_of(samples: [Sample]) -> Percent {
  proved require samples.size > 0
  claim every sample in samples { result <= sample.moisture }
  claim any sample in samples { result == sample.moisture }

  driest = samples.min_by(sample => sample.moisture) else never
  driest.moisture
}

fn wettest_of(samples: [Sample]) -> Percent {
  proved require samples.size > 0

  wettest = samples.max_by(sample => sample.moisture) else never
  wettest.moisture
}
