test "the defaults are the ones that README.md gives" {
  expect Settings.defaults() == Settings {
    weigh_every: 24h,
    weight_fresh_for: 2h,
    min_stage_time: 12h,
    weighing_noise: 0.5,
    max_daily_change: 5,
    air_fresh_for: 2m,
    stuck_after: 30m,
  }
}

test "each setting is usable up to its limit" {
  settings = each(
    Settings { weight_fresh_for: each(1us, 24h) },
    Settings { min_stage_time: 0s },
    Settings { weighing_noise: each(0, 500) },
    Settings { max_daily_change: each(0.1, 500) },
    Settings { air_fresh_for: 1us },
    Settings { stuck_after: 1us },
  )

  expect settings.is_usable()
}

test "a setting that's past its limit isn't usable" {
  settings = each(
    Settings { weight_fresh_for: each(0s, 24h + 1us) },
    Settings { min_stage_time: -1us },
    Settings { weighing_noise: each(-0.1, 500.1) },
    Settings { max_daily_change: each(0, 500.1) },
    Settings { air_fresh_for: 0s },
    Settings { stuck_after: 0s },
  )

  expect not settings.is_usable()
}
