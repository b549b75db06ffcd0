// The owner's choices that don't depend on the species.

import ./units { Percent, is_moisture }

pub data Settings {
  // How often to ask for every sample to be weighed.
  weigh_every: Duration = 24h,
  // How long a weight stays fresh. It has to be long enough to weigh all the samples, and at most
  // `weigh_every`.
  weight_fresh_for: Duration = 2h,
  // The least time in each stage, however dry the wood is.
  min_stage_time: Duration = 12h,
  // A weight is plausible if it's no further from each of the sample's earlier good weights than
  // `weighing_noise`, plus `max_daily_change` for each day since. From the latest of those, at most
  // three days count. Both settings are in points of moisture.
  weighing_noise: Percent = 0.5,
  max_daily_change: Percent = 5,
  // An air reading that's older than this counts as a failed sensor.
  air_fresh_for: Duration = 2m,
  // So does a thermometer that hasn't moved by half a degree after this much heating. Under heat,
  // or once it's stuck, a fall has to be two degrees.
  stuck_after: Duration = 30m,
}

export fn Settings.defaults() -> Settings { Settings {} }

pub fn Settings.is_usable(self) -> Bool {
  0s < @weight_fresh_for <= @weigh_every
    and @min_stage_time >= 0s
    and is_moisture(@weighing_noise)
    and is_moisture(@max_daily_change)
    and @max_daily_change > 0
    and @air_fresh_for > 0s
    and @stuck_after > 0s
}
