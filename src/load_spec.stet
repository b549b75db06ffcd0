// The terms that the claims in drying.stet are stated in. Each says which code it checks. Keep them
// apart from that code, however alike they look, or else one slip would change both.

part of drying

// Checks which loads `Load.new` refuses.
spec fn can_begin(
  schedules: [Schedule],
  tests: [MoistureTest],
  finish: Finish,
  settings: Settings,
  now: Moment,
) -> Bool {
  can_plan(schedules, finish)
    and settings.is_usable()
    and tests.size > 0
    and every calibration in tests { calibration.is_possible(now) }
}

// Checks what `Load.new` returns.
spec fn Load.has_just_begun(
  self,
  schedules: [Schedule],
  tests: [MoistureTest],
  finish: Finish,
  settings: Settings,
  now: Moment,
) -> Bool {
  @plan.schedules == schedules
    and @plan.finish == finish
    and @plan.is_merged()
    and @plan.has_fewest_stages()
    and @settings == settings
    and @samples.size == tests.size
    and @position() == 0
    and @time_in_stage == 0s
    and @last_round == now
    and @running == all_off
    and @sensors == SensorWatch.new(now)
    and every index in 0..tests.size { @samples[index].is_just_tested(tests[index]) }
}

// Checks every call that changes a load.
spec fn Load.keeps_setup_of(self, before: Load) -> Bool {
  identical(@plan, before.plan)
    and @settings == before.settings
    and @ending?.terms == before.ending?.terms
}

// Checks every such call but `step`. The load hasn't moved on, and nothing has switched a relay or
// cleared a stuck thermometer.
spec fn Load.takes_no_step_from(self, before: Load) -> Bool {
  @stage <= before.stage
    and @is_finished == before.is_finished
    and @running == before.running
    and @sensors == before.sensors
    and @ending?.is_floor_on == before.ending?.is_floor_on
    and (@progress() == before.progress() or @progress() is :not_begun)
}

// Checks `Load.move_on`, which adds one to it. This is how many stages are behind the load. Its
// ending counts as one more, since weights end that too.
spec fn Load.position(self) -> Int {
  @stage + (if @progress() is :not_begun { 0 } else { 1 }) + (if @is_finished { 1 } else { 0 })
}

// Checks `Load.is_ready_to_move_on` and `EndingState.may_finish`. `air` is none if the step has a
// fault. Only the finish of an ending depends on it.
spec fn Load.may_move_on(self, served: Duration, air: Climate?, now: Moment) -> Bool {
  if not (@seems_done(served) and @has_fresh_weights(now)) { return false }
  ending = @ending else return true
  ending.progress is :not_begun
    or (air is some(reading) and reading.temperature <= ending.terms.unloading_temperature)
}

// Checks `Load.is_stage_done`. The minimum time is up, and every estimate is ready, however old it
// is. In an ending, the load has cooled.
spec fn Load.seems_done(self, served: Duration) -> Bool {
  if @progress() is not :not_begun { return not @is_finished and @progress() is :cooled }

  not @is_finished and served >= @settings.min_stage_time and every sample in @samples {
    sample.moisture <= @plan.stages[@stage].until
      and (@stage < @plan.stages.size - 1 or sample.moisture >= @plan.finish.min_moisture)
  }
}

// Checks `Load.is_freshly_weighed`.
spec fn Load.has_fresh_weights(self, now: Moment) -> Bool {
  every sample in @samples { @is_fresh(sample, now) }
}

// Checks `Sample.is_fresh`.
spec fn Load.is_fresh(self, sample: Sample, now: Moment) -> Bool {
  sample.counts
    and sample.doubt is none
    and 0s <= now - sample.weighed_at <= @settings.weight_fresh_for
}

// Checks `Sample.needs_weighing` and `Load.is_round_due`. A sample that's doubted, or whose weight
// was taken back, is always asked for. So is any without a fresh weight, once the stage seems done
// or the next round is due.
spec fn Load.wants(self, sample: Sample, now: Moment) -> Bool {
  is_overdue = now < @last_round or now - @last_round >= @settings.weigh_every
  sample.doubt is not none
    or sample.awaits_new_weight()
    or (not @is_finished
      and not @is_fresh(sample, now)
      and (@seems_done(@time_in_stage) or is_overdue))
}

// Checks `Load.put_sample_and_maybe_go_back`. If the load went back, it's in a stage that this
// sample has yet to finish, and the whole of that stage's minimum time is ahead of it. It leaves
// its ending exactly when this sample is out of range, and any sample may then set the stage.
spec fn Load.is_back_only_for(self, sample: Sample, before: Load) -> Bool {
  if before.ending is some(ending)
      and ending.progress is not :not_begun
      and not @plan.may_end_at(sample.moisture, ending.terms.allowed_gain) {
    @progress() is :not_begun
      and @time_in_stage == 0s
      and (@stage == before.stage
        or any other in @samples { other.moisture > @plan.stages[@stage].until })
  } else if @ending != before.ending {
    false
  } else if @stage == before.stage {
    @time_in_stage == before.time_in_stage
  } else {
    @stage < before.stage and sample.moisture > @plan.stages[@stage].until and @time_in_stage == 0s
  }
}
