import ./fixtures { furniture, hardy, imbuia, peroba, stage }

test "each stage takes the coolest and dampest of what the species allow" {
  expect Plan.new([peroba(), imbuia()], furniture).stages == [
    stage(40, 85, until: 30),
    stage(45, 85, until: 25),
    stage(50, 60, until: 20),
    stage(55, 40, until: 12),  // Both schedules are hotter here than peroba's limit.
    stage(55, 68, until: 12),
  ]
}

test "the order of the species doesn't matter, and nor does listing one twice" {
  expect Plan.new([imbuia(), peroba(), imbuia()], furniture).stages
    == Plan.new([peroba(), imbuia()], furniture).stages
}

test "a hardier species changes nothing" {
  expect Plan.new(each([peroba(), hardy()], [hardy(), peroba()]), furniture).stages
    == Plan.new([peroba()], furniture).stages
}

test "neighbors that the limit makes alike are one stage, but evening out is its own" {
  capped = Schedule {
    temperature_limit: 50,
    stages: [stage(40, 80, until: 30), stage(55, 60, until: 20), stage(60, 60, until: 10)],
  }

  expect Plan.new([capped], Finish { ..furniture, humidity: 60 }).stages
    == [stage(40, 80, until: 30), stage(50, 60, until: 12), stage(50, 60, until: 12)]
}

test "stages that are alike stay apart if another is between them" {
  var schedule = peroba()
  schedule.stages[2] = stage(40, 80, until: 10)
  expect Plan.new([schedule], furniture).stages == [
    stage(40, 80, until: 30),
    stage(50, 60, until: 20),
    stage(40, 80, until: 12),
    stage(40, 80, until: 12),
  ]
}

test "stages below the final moisture are left out, and evening out is never the drier" {
  finish = Finish { min_moisture: 18, max_moisture: 20, humidity: 50 }
  expect Plan.new([peroba()], finish).stages
    == [stage(40, 80, until: 30), stage(50, 60, until: 20), stage(50, 60, until: 20)]
}

test "a plan that can't be followed is refused" {
  expect Plan.new([], furniture) fails :no_schedules
  expect Plan.new([peroba()], Finish { ..furniture, min_moisture: 12.1 }) fails :bad_finish
  expect Plan.new([peroba()], Finish { ..furniture, humidity: 101 }) fails :bad_finish
  expect Plan.new([imbuia(), peroba()], Finish {
    min_moisture: 8,
    max_moisture: 9,
    humidity: 55,
  }) fails :bad_schedule(BadSchedule { index: 1, flaw: :ends_too_wet })
}
