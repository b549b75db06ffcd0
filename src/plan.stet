// Merges the schedules of a load's species into one list of stages that suits them all.

import bytes { Bytes }
import ./schedule { Flaw, Schedule, Stage }
import ./units { Climate, Percent, is_humidity, is_moisture }

// How the load should end up.
pub data Finish {
  // The range that every sample has to be in.
  min_moisture: Percent,
  max_moisture: Percent,
  // The humidity for evening out. Choose one at which the wood settles inside that range.
  humidity: Percent,
}

pub data BadSchedule { index: Size, flaw: Flaw }
pub type BadPlan = no_schedules | bad_finish | bad_schedule(BadSchedule)

pub type Plan {
  pub readonly schedules: List<Schedule>,
  pub readonly finish: Finish,
  // The last stage evens out the load, and those before it dry it.
  pub readonly stages: List<Stage>,
}
  claim @stages.size >= 2 and @stages[@stages.size - 1].until == @finish.max_moisture
  claim every index in 1..@stages.size { @stages[index].until <= @stages[index - 1].until }
  // **Temperature limit.**
  // allow(slow-guard): a save is the kiln's own, and has a few species and stages.
  claim every stage in @stages {
    every schedule in @schedules { stage.climate.temperature <= schedule.temperature_limit }
  }

pub Plan is Bytes

// A drying stage of the plan ends wherever the gentlest air of the schedules changes.
pub fn Plan.new(schedules: [Schedule], finish: Finish) -> Plan fails BadPlan {
  claim succeeds == can_plan(schedules, finish)
  claim if succeeds { result.schedules == schedules and result.finish == finish }

  // **Gentlest limits.**
  claim if succeeds { result.obeys_schedules() }
  claim if succeeds { result.has_exact_air() }
  claim if succeeds { result.has_fewest_stages() }
  claim terminates

  if schedules.is_empty() { fail :no_schedules }
  if not finish.is_possible() { fail :bad_finish }
  for index, schedule in schedules {
    if schedule.flaw(finish.max_moisture) is some(flaw) {
      fail :bad_schedule(BadSchedule { index, flaw })
    }
  }

  var stages = drying_stages(schedules, finish.max_moisture)
  stages.push(evening_stage(stages[stages.size - 1].climate, finish))
  Plan { schedules, finish, stages }
}

fn drying_stages(schedules: [Schedule], final_moisture: Percent) -> List<Stage> {
  proved require schedules.size > 0
  proved require every schedule in schedules { schedule.reaches(final_moisture) }
  claim every index in 0..result.size { is_stage_allowed(result, index, schedules) }
  claim every index in 0..result.size { is_stage_exact(result, index, schedules) }
  claim every index in 1..result.size { result[index].until < result[index - 1].until }
  claim every index in 1..result.size { result[index].climate != result[index - 1].climate }
  claim result.size > 0 and result[result.size - 1].until == final_moisture

  var stages = List<Stage>()
  loop {
    // Each stage is gentle enough as it's added, whatever comes after it.
    invariant every index in 0..stages.size { is_stage_allowed(stages, index, schedules) }
    invariant every index in 0..stages.size { is_stage_exact(stages, index, schedules) }
    invariant stages.is_empty() or stages[stages.size - 1].until > final_moisture
    decreases (
      if stages.is_empty() { 1 } else { 0 },
      (stages.last()?.until else final_moisture).units - final_moisture.units,
    )

    until = next_end(schedules, stages.last()?.until, final_moisture)
    climate = gentlest_climate(schedules, until)

    // With the same air, the stage before just goes on to here.
    if stages.last()?.climate == climate { _ = stages.pop() }
    stages.push(Stage { climate, until })
    if until == final_moisture { return stages }
  }
}

// Returns the next moisture below `previous` at which a schedule's stage, or the drying, ends.
fn next_end(schedules: [Schedule], previous: Percent?, final_moisture: Percent) -> Percent {
  claim result >= final_moisture
  claim result == final_moisture or previous is none or (previous is some(start) and result < start)
  claim every schedule in schedules {
    every stage in schedule.stages {
      stage.until <= result or (previous is some(start) and stage.until >= start)
    }
  }

  var end = final_moisture
  for schedule in schedules {
    for stage in schedule.stages {
      if previous is some(start) and stage.until >= start { continue }
      end = max(end, stage.until)
    }
  }

  end
}

// Returns the lowest temperature and the highest humidity that any schedule gives to wood that's
// just wetter than `until`.
fn gentlest_climate(schedules: [Schedule], until: Percent) -> Climate {
  proved require schedules.size > 0 and every schedule in schedules { schedule.reaches(until) }
  claim every schedule in schedules {
    result.temperature <= schedule.temperature_limit
      and schedule.stage_down_to(until) is some(own)
      and result.is_as_gentle_as(own.climate)
  }

  claim is_gentlest(result, until + 0.1, schedules)

  first = schedules[0].stage_down_to(until) else never
  var temperature = min(first.climate.temperature, schedules[0].temperature_limit)
  var humidity = first.climate.humidity
  for schedule in schedules[1..] {
    own = schedule.stage_down_to(until) else never
    temperature = min(temperature, min(own.climate.temperature, schedule.temperature_limit))
    humidity = max(humidity, own.climate.humidity)
  }

  Climate { temperature, humidity }
}

// Damper air stops the load from drying further, and lets the driest boards take water back.
fn evening_stage(last: Climate, finish: Finish) -> Stage {
  climate = Climate { ..last, humidity: max(last.humidity, finish.humidity) }
  Stage { climate, until: finish.max_moisture }
}

// Returns the air for a load in this stage. A schedule may get cooler or damper as the wood dries,
// so every later drying stage that the driest wood has reached applies too.
pub fn Plan.target(self, stage: Size, driest: Percent) -> Climate {
  proved require stage < @stages.size
  claim @is_target_for(result, stage, driest)

  var target = @stages[stage].climate
  for later in stage + 1..@stages.size - 1 {
    if driest <= @stages[later - 1].until {
      target.temperature = min(target.temperature, @stages[later].climate.temperature)
      target.humidity = max(target.humidity, @stages[later].climate.humidity)
    }
  }

  target
}

// Returns the latest stage, up to this one, that wood at this moisture is dry enough for.
pub fn Plan.stage_to_go_back_to(self, stage: Size, moisture: Percent) -> Size {
  proved require stage < @stages.size

  var earlier = stage
  while earlier > 0 and moisture > @stages[earlier - 1].until { earlier -= 1 }
  earlier
}

pub fn Plan.evening_climate(self) -> Climate { @stages[@stages.size - 1].climate }

// Says whether wood that has been evened out may be at this moisture, if it's allowed that gain.
// The air is still as hot as the last drying stage's, so the wood has to be dry enough for that
// stage.
pub fn Plan.tolerates(self, moisture: Percent, gain: Percent) -> Bool {
  proved require is_moisture(moisture) and is_moisture(gain)
  claim result == @may_end_at(moisture, gain)

  last_drying = @stages.size - 2
  moisture >= @finish.min_moisture
    and moisture - gain <= @finish.max_moisture
    and (last_drying == 0 or moisture <= @stages[last_drying - 1].until)
}

pub fn Finish.accepts(self, moisture: Percent) -> Bool {
  @min_moisture <= moisture <= @max_moisture
}

fn Finish.is_possible(self) -> Bool {
  is_moisture(@min_moisture)
    and is_moisture(@max_moisture)
    and @min_moisture <= @max_moisture
    and is_humidity(@humidity)
}

// Checks which plans `Plan.new` refuses.
pub spec fn can_plan(schedules: [Schedule], finish: Finish) -> Bool {
  schedules.size > 0
    and 0 <= finish.min_moisture <= finish.max_moisture <= 500
    and 0 <= finish.humidity <= 100
    and every schedule in schedules { schedule.can_dry_to(finish.max_moisture) }
}

// Checks `Plan.new`. The drying stages go all the way down to the final moisture, and none is empty
// or harsher than a schedule allows. Evening out keeps the last one's temperature, and takes the
// owner's humidity unless that's drier.
pub spec fn Plan.obeys_schedules(self) -> Bool {
  evening = @stages[@stages.size - 1]
  last = @stages[@stages.size - 2]
  (every index in 0..@stages.size - 1 { is_stage_allowed(@stages, index, @schedules) })
    and (every index in 1..@stages.size - 1 { @stages[index].until < @stages[index - 1].until })
    and can_plan(@schedules, @finish)
    and last.until == @finish.max_moisture
    and evening.climate.temperature == last.climate.temperature
    and evening.climate.humidity == max(last.climate.humidity, @finish.humidity)
}

// Checks `Plan.new`. No drying stage is cooler or damper than the schedules make it.
pub spec fn Plan.has_exact_air(self) -> Bool {
  every index in 0..@stages.size - 1 { is_stage_exact(@stages, index, @schedules) }
}

// Checks `Plan.new`. No drying stage has the air of the one before. With exact air, a stage then
// ends just where the gentlest air changes, so a species that changes none of it adds no stage. An
// earlier release's plan may have more.
pub spec fn Plan.has_fewest_stages(self) -> Bool {
  every index in 1..@stages.size - 1 { @stages[index].climate != @stages[index - 1].climate }
}

// Wood is in a stage from when it's down to the end of the one before, until it's down to this
// one's.
spec fn covers(stages: [Stage], index: Int, moisture: Percent) -> Bool {
  stages[index].until < moisture and (index == 0 or moisture <= stages[index - 1].until)
}

// Checks `drying_stages`. Every schedule allows this stage's air, for all the wood that it covers.
spec fn is_stage_allowed(stages: [Stage], index: Int, schedules: [Schedule]) -> Bool {
  every moisture: Percent {
    if covers(stages, index, moisture) {
      every schedule in schedules { schedule.allows(stages[index].climate, moisture) }
    }
  }
}

// Checks `drying_stages`. This stage's air is exactly the gentlest, for all the wood that it
// covers.
spec fn is_stage_exact(stages: [Stage], index: Int, schedules: [Schedule]) -> Bool {
  every moisture: Percent {
    if covers(stages, index, moisture) { is_gentlest(stages[index].climate, moisture, schedules) }
  }
}

// Checks `gentlest_climate`. It has the lowest temperature and the highest humidity that the
// schedules ask for at this moisture.
spec fn is_gentlest(climate: Climate, moisture: Percent, schedules: [Schedule]) -> Bool {
  (every schedule in schedules { climate.is_as_gentle_as(schedule.asks_for(moisture)) })
    and (any schedule in schedules {
      climate.temperature == schedule.asks_for(moisture).temperature
    })
    and any schedule in schedules { climate.humidity == schedule.asks_for(moisture).humidity }
}

// Checks `Plan.target`. The climate is exactly the coolest and dampest of the stages that apply.
pub spec fn Plan.is_target_for(self, climate: Climate, stage: Int, driest: Percent) -> Bool {
  (every index, other in @stages {
    if @applies(index, stage, driest) { climate.is_as_gentle_as(other.climate) }
  })
    and (any index, other in @stages {
      @applies(index, stage, driest) and climate.temperature == other.climate.temperature
    })
    and any index, other in @stages {
      @applies(index, stage, driest) and climate.humidity == other.climate.humidity
    }
}

spec fn Plan.applies(self, index: Int, stage: Int, driest: Percent) -> Bool {
  index == stage or (0 <= stage < index < @stages.size - 1 and driest <= @stages[index - 1].until)
}

// Checks `Load.target`. The climate is no harsher than any schedule has for wood at this moisture.
// Wood that's down to the final moisture counts as just above it, since a schedule's stages below
// that are left out.
pub spec fn Plan.suits(self, climate: Climate, moisture: Percent) -> Bool {
  every schedule in @schedules {
    schedule.allows(climate, max(moisture, @finish.max_moisture + 0.1))
  }
}

// Checks `Plan.tolerates`. It's in the final range plus the gain, and dry enough for the last
// drying stage.
pub spec fn Plan.may_end_at(self, moisture: Percent, gain: Percent) -> Bool {
  @finish.min_moisture <= moisture
    and moisture - gain <= @finish.max_moisture
    and (@stages.size < 3 or moisture <= @stages[@stages.size - 3].until)
}

// Each sample's moisture falls in one of the stages that apply, and that stage suits it.
pub proof fn suits_wood(
  plan: Plan,
  climate: Climate,
  stage: Int,
  driest: Percent,
  moisture: Percent,
) {
  require plan.obeys_schedules(), 0 <= stage < plan.stages.size
  require plan.is_target_for(climate, stage, driest)
  require driest <= moisture

  // Evening out is no harsher than the last drying stage, so it suits whatever that does.
  require min(stage, plan.stages.size - 2) == 0
    or moisture <= plan.stages[min(stage, plan.stages.size - 2) - 1].until
  claim plan.suits(climate, moisture)

  own = plan.stages.find_where(other => other.until < moisture) else (plan.stages.size - 2)
  prove own < plan.stages.size - 1
  prove is_stage_allowed(plan.stages, own, plan.schedules)
  prove climate.is_as_gentle_as(plan.stages[own].climate)
}
