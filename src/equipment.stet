// Decides which equipment to run to bring the air to its target.

import ./units { Celsius, Climate, Percent }

pub data Equipment { heat: Bool, vent: Bool, humidify: Bool }

pub const all_off = Equipment { heat: false, vent: false, humidify: false }

// So that relays don't chatter, each starts this far from the target, and runs until it's reached.
const temperature_band: Celsius = 1
const humidity_band: Percent = 3

// In any phase, the vent also opens this far above the target temperature, and stays open until the
// air is within the second.
const vent_opens_above: Celsius = 3
const vent_closes_within: Celsius = 1

// Warming the air makes it drier still, so the heat waits for the humidifier if the air is this far
// below the target humidity, and goes on waiting until it's within the second.
const heat_pauses: Percent = 10
const heat_resumes: Percent = 7

// Returns what should run from now on, where `self` is what has been running.
pub fn Equipment.next(self, air: Climate, target: Climate, may_heat: Bool = true) -> Equipment {
  proved require air.is_possible()
  claim result.follows(self, air, target, may_heat)
  claim result.is_harmless(air, target)

  Equipment {
    heat: may_heat and @should_heat(air, target),
    vent: @should_vent(air, target),
    humidify: @should_humidify(air, target),
  }
}

fn Equipment.should_heat(self, air: Climate, target: Climate) -> Bool {
  proved require air.is_possible()

  if @heat {
    air.temperature < target.temperature and air.humidity + heat_pauses > target.humidity
  } else {
    air.temperature + temperature_band <= target.temperature
      and air.humidity + heat_resumes >= target.humidity
  }
}

fn Equipment.should_vent(self, air: Climate, target: Climate) -> Bool {
  proved require air.is_possible()

  if @vent {
    air.humidity > target.humidity or air.temperature - vent_closes_within > target.temperature
  } else {
    air.humidity - humidity_band >= target.humidity
      or air.temperature - vent_opens_above >= target.temperature
  }
}

fn Equipment.should_humidify(self, air: Climate, target: Climate) -> Bool {
  proved require air.is_possible()

  if @humidify {
    air.humidity < target.humidity
  } else {
    air.humidity + humidity_band <= target.humidity
  }
}

// Checks `Equipment.next`. Each relay starts and stops where NOTES.md says. The numbers are written
// out, so that a slip in a constant above can't change the claim too.
pub spec fn Equipment.follows(
  self,
  before: Equipment,
  air: Climate,
  target: Climate,
  may_heat: Bool,
) -> Bool {
  // These are in tenths, and negative when the air is under the target.
  warmer = air.temperature.units - target.temperature.units
  damper = air.humidity.units - target.humidity.units
  needs_heat = if before.heat {
    warmer < 0 and damper > -100
  } else {
    warmer <= -10 and damper >= -70
  }

  @heat == (may_heat and needs_heat)
    and @vent
      == (if before.vent { damper > 0 or warmer > 10 } else { damper >= 30 or warmer >= 30 })
    and @humidify == (if before.humidify { damper < 0 } else { damper <= -30 })
}

// Nothing runs unless it brings the air toward the target, and much too dry air is never heated.
pub spec fn Equipment.is_harmless(self, air: Climate, target: Climate) -> Bool {
  (not @heat or air.temperature < target.temperature)
    and (not @heat or air.humidity.units > target.humidity.units - 100)
    and (not @humidify or air.humidity < target.humidity)
    and (not @vent or air.humidity > target.humidity or air.temperature > target.temperature)
}
