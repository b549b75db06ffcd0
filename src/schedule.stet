// The owner's drying schedule for one species.

import ./units { Celsius, Climate, Percent, is_air_temperature, is_moisture }

// Keep the air at `climate` until the wood's moisture is down to `until`.
pub data Stage { climate: Climate, until: Percent }

pub data Schedule {
  // The species is never dried hotter than this, whatever its stages say.
  temperature_limit: Celsius,
  // From wettest to driest.
  stages: List<Stage>,
}

// What's wrong with a schedule. A number is a stage's index.
pub type Flaw =
  | impossible_limit
  | impossible_stage(Size)
  // This stage doesn't end drier than the one before it.
  | out_of_order(Size)
  // No stage takes the wood down to the load's final moisture.
  | ends_too_wet

// Returns the reason why this schedule can't dry wood down to `final_moisture`, if there is one.
pub fn Schedule.flaw(self, final_moisture: Percent) -> Flaw? {
  claim if result is none { @reaches(final_moisture) }
  claim (result is none) == @can_dry_to(final_moisture)

  if not is_air_temperature(@temperature_limit) { return :impossible_limit }

  for index, stage in @stages {
    if not stage.climate.is_possible() or not is_moisture(stage.until) {
      return :impossible_stage(index)
    }

    if index > 0 and stage.until >= @stages[index - 1].until { return :out_of_order(index) }
  }

  if @reaches(final_moisture) { none } else { :ends_too_wet }
}

pub fn Schedule.reaches(self, moisture: Percent) -> Bool {
  @stages.any(stage => stage.until <= moisture)
}

// Returns the stage for wood that's just wetter than `moisture`.
pub fn Schedule.stage_down_to(self, moisture: Percent) -> Stage? {
  @stages.first_where(stage => stage.until <= moisture)
}

// The climate is no harsher than what this schedule gives to wood at that moisture.
pub spec fn Schedule.allows(self, climate: Climate, moisture: Percent) -> Bool {
  @stages.first_where(stage => stage.until < moisture) is some(own)
    and climate.is_as_gentle_as(own.climate)
}

// The air for wood at that moisture, capped at the species' limit.
pub spec fn Schedule.asks_for(self, moisture: Percent) -> Climate {
  own = @stages.first_where(stage => stage.until < moisture)
    else return Climate { temperature: @temperature_limit, humidity: 0 }
  Climate { ..own.climate, temperature: min(own.climate.temperature, @temperature_limit) }
}

// Checks `Schedule.flaw`.
pub spec fn Schedule.can_dry_to(self, final_moisture: Percent) -> Bool {
  -20 <= @temperature_limit <= 150
    and (every stage in @stages {
      -20 <= stage.climate.temperature <= 150
        and 0 <= stage.climate.humidity <= 100
        and 0 <= stage.until <= 500
    })
    and (every index in 1..@stages.size { @stages[index].until < @stages[index - 1].until })
    and any stage in @stages { stage.until <= final_moisture }
}
