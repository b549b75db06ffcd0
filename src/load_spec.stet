// The terms that the claims in drying.stet are stated in. Each says which code it checks. Keep them
// apart from that code, however alike they look, or else one slip would change both.

part of drying

// Checks which loads `Load.new` refuses.
spec fn can_begin(
  schedules: [Schedule],
  tests: [MoistureTest],
  finish: Finish,
  settings: Settings,
  now: Moment,
) -> Bool {
  can_plan(schedules, finish)
    and settings.is_usable()
    and tests.size > 0
    and every calibration in tests { calibration.is_possible(now) }
}

// Checks what `Load.new` returns.
spec fn Load.has_just_begun(
  self,
  schedules: [Schedule],
  tests: [MoistureTest],
  finish: Finish,
  settings: Settings,
  now: Moment,
) -> Bool {
  @plan.schedules == schedules
    and @plan.finish == finish
    and @plan.obeys_schedules()
    and @plan.has_exact_air()
    and @plan.has_fewest_stages()
    and @settings == settings
    and @samples.size == tests.size
    and @position() == 0
    and @time_in_stage == 0s
    and @last_round == now
    and @running == all_off
    and @sensors == SensorWatch.new(now)
    and every index in 0..tests.size { @samples[index].is_just_tested(tests[index]) }
}

// Checks every call that changes a load.
spec fn Load.keeps_setup_of(self, before: Load) -> Bool {
  identical(@plan, before.plan)
    and @settings == before.settings
    and @ending?.terms == before.ending?.terms
}

// Checks every such call but `step`. The load hasn't moved on, and nothing has switched a relay or
// cleared a stuck thermometer.
spec fn Load.takes_no_step_from(self, before: Load) -> Bool {
  @stage <= before.stage
    and @is_finished == before.is_finished
    and @running == before.running
    and @sensors == before.sensors
    and @ending?.is_floor_on == before.ending?.is_floor_on
    and (@progress() == before.progress() or @progress() is :not_begun)
}

// Checks what `Load.step` returns, and `Load.phase`. They agree with the load as the step left it.
spec fn Load.is_described_by(self, instructions: Instructions) -> Bool {
  phase = instructions.phase
  instructions.equipment == @running
    and instructions.target == @target()
    and instructions.stage == @stage
    and instructions.stage_count == @plan.stages.size
    and instructions.is_floor_on == (@ending?.is_floor_on == true)
    and instructions.conditioning_left
      == (if @progress() is :conditioning(left) { left } else { 0s })
    and (phase is :drying) == (@stage < @plan.stages.size - 1)
    and (phase is :conditioning) == (@progress() is :conditioning(_))
    and (phase is :cooling) == (not @is_finished and @progress() is :cooling(_) | :cooled)
    and (phase is :finished) == @is_finished
}

// Checks `Load.move_on`, which adds one to it. This is how many stages are behind the load. Its
// ending counts as one more, since weights end that too.
spec fn Load.position(self) -> Int {
  @stage + (if @progress() is :not_begun { 0 } else { 1 }) + (if @is_finished { 1 } else { 0 })
}

spec fn Load.is_past(self, before: Load) -> Bool { @position() > before.position() }

// Checks `Load.is_ready_to_move_on` and `EndingState.may_finish`. `air` is none if the step has a
// fault. Only the finish of an ending depends on it.
spec fn Load.may_move_on(self, served: Duration, air: Climate?, now: Moment) -> Bool {
  if not (@seems_done(served) and @has_fresh_weights(now)) { return false }
  ending = @ending else return true
  ending.progress is :not_begun
    or (air is some(reading) and reading.temperature <= ending.terms.unloading_temperature)
}

// Checks `Load.is_stage_done`. The minimum time is up, and every estimate is ready, however old it
// is. In an ending, the load has cooled.
spec fn Load.seems_done(self, served: Duration) -> Bool {
  if @progress() is not :not_begun { return not @is_finished and @progress() is :cooled }

  not @is_finished and served >= @settings.min_stage_time and every sample in @samples {
    sample.moisture <= @plan.stages[@stage].until
      and (@stage < @plan.stages.size - 1 or sample.moisture >= @plan.finish.min_moisture)
  }
}

// Checks `Load.is_freshly_weighed`.
spec fn Load.has_fresh_weights(self, now: Moment) -> Bool {
  every sample in @samples { @is_fresh(sample, now) }
}

// Checks `Sample.is_fresh`.
spec fn Load.is_fresh(self, sample: Sample, now: Moment) -> Bool {
  sample.counts
    and sample.doubt is none
    and 0s <= now - sample.weighed_at <= @settings.weight_fresh_for
}

// Checks `Sample.needs_weighing` and `Load.is_round_due`. A sample that's doubted, or whose weight
// was taken back, is always asked for. So is any without a fresh weight, once the stage seems done
// or the next round is due.
spec fn Load.wants(self, sample: Sample, now: Moment) -> Bool {
  is_overdue = now < @last_round or now - @last_round >= @settings.weigh_every
  sample.doubt is not none
    or sample.awaits_new_weight()
    or (not @is_finished
      and not @is_fresh(sample, now)
      and (@seems_done(@time_in_stage) or is_overdue))
}

// Checks `Load.target`. It's no gentler than some stage that applies, or than the ending asks for.
spec fn Load.calls_for(self, target: Climate) -> Bool {
  driest = driest_of(@samples)
  planned = @plan.target(@stage, driest)
  @plan.is_target_for(planned, @stage, driest)
    and if @ending is some(ending) { ending.gives(target, planned) } else { target == planned }
}

// Checks `Load.switch_floor`. A board is down to the floor, or the floor is on and a board is still
// under the final range.
spec fn Load.needs_floor(self) -> Bool {
  @ending is some(ending) and any sample in @samples {
    sample.moisture <= ending.terms.floor_moisture
      or (ending.is_floor_on and sample.moisture < @plan.finish.min_moisture)
  }
}

// Checks `Plan.evening_climate`.
spec fn Load.evening_air(self) -> Climate { @plan.stages[@plan.stages.size - 1].climate }

// Checks the order of an ending, without going by `EndingState.progress_after`. Conditioning starts
// with its whole time, which runs no faster than the clock, and only cool air ends the cooling.
spec fn Load.skips_no_ending_after(
  self,
  before: Load,
  instructions: Instructions,
  air: Climate?,
  gap: Duration,
) -> Bool {
  ending = @ending else return true
  match before.progress() {
    :not_begun => not @is_finished
      and (ending.progress is :not_begun
        or instructions.conditioning_left.micros() == ending.terms.conditioning_time)
    :conditioning(left) => not @is_finished and left - instructions.conditioning_left <= gap
    :cooling(_) => ending.progress is :cooling(_)
      or (air is some(reading)
        and max(reading.temperature, instructions.target.temperature)
          <= ending.terms.unloading_temperature)
    :cooled => ending.progress is :cooled
  }
}

// Checks `Load.target` from one step of cooling to the next. It starts at evening out's, never
// rises, and never outruns the rate.
spec fn Load.cools_steadily_after(self, before: Load, target: Climate, gap: Duration) -> Bool {
  ending = @ending else return true
  if ending.progress is :not_begun | :conditioning(_) { return true }

  last = before.target().temperature
  fall = @evening_air().temperature.units - target.temperature.units
  match before.progress() {
    :cooling(time) => target.temperature <= last and ending.terms.rate_allows(fall, time + gap)
    :cooled => target.temperature == last
    :not_begun | :conditioning(_) => fall == 0
  }
}

// Checks `Load.put_sample_and_maybe_go_back`. If the load went back, it's in a stage that this
// sample has yet to finish, and the whole of that stage's minimum time is ahead of it. It leaves
// its ending exactly when this sample is out of range, and any sample may then set the stage.
spec fn Load.is_back_only_for(self, sample: Sample, before: Load) -> Bool {
  if before.ending is some(ending)
      and ending.progress is not :not_begun
      and not @plan.may_end_at(sample.moisture, ending.terms.allowed_gain) {
    @progress() is :not_begun
      and @time_in_stage == 0s
      and (@stage == before.stage
        or any other in @samples { other.moisture > @plan.stages[@stage].until })
  } else if @ending != before.ending {
    false
  } else if @stage == before.stage {
    @time_in_stage == before.time_in_stage
  } else {
    @stage < before.stage and sample.moisture > @plan.stages[@stage].until and @time_in_stage == 0s
  }
}
