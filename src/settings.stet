// The owner's choices that don't depend on the species.

import ./units { Percent, is_moisture }

pub data Settings {
  // A weight is plausible if it moves the sample's moisture by no more than `weighing_noise`, plus
  // `max_daily_change` for each day since its last good weight. Both are in points of moisture.
  weighing_noise: Percent = 0.5,
  max_daily_change: Percent = 5,
}

pub fn Settings.is_usable(self) -> Bool {
  is_moisture(@weighing_noise) and is_moisture(@max_daily_change) and @max_daily_change > 0
}
