import ./fixtures { furniture, imbuia, peroba, stage }

test "each stage takes the coolest and dampest of what the species allow" {
  expect Plan.new([peroba(), imbuia()], furniture).stages == [
    stage(40, 85, until: 30),
    stage(45, 85, until: 25),
    stage(50, 60, until: 20),
    stage(55, 40, until: 12),  // Both schedules are hotter here than peroba's limit.
    stage(55, 68, until: 12),
  ]
}

test "the order of the species doesn't matter, and nor does listing one twice" {
  expect Plan.new([imbuia(), peroba(), imbuia()], furniture).stages
    == Plan.new([peroba(), imbuia()], furniture).stages
}

test "stages below the final moisture are left out, and evening out is never the drier" {
  finish = Finish { min_moisture: 18, max_moisture: 20, humidity: 50 }
  expect Plan.new([peroba()], finish).stages
    == [stage(40, 80, until: 30), stage(50, 60, until: 20), stage(50, 60, until: 20)]
}

test "a plan that can't be followed is refused" {
  expect Plan.new([], furniture) fails :no_schedules
  expect Plan.new([peroba()], Finish { ..furniture, min_moisture: 12.1 }) fails :bad_finish
  expect Plan.new([peroba()], Finish { ..furniture, humidity: 101 }) fails :bad_finish
  expect Plan.new([imbuia(), peroba()], Finish {
    min_moisture: 8,
    max_moisture: 9,
    humidity: 55,
  }) fails :bad_schedule(BadSchedule { index: 1, flaw: :ends_too_wet })
}
