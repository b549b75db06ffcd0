import ./fixtures { peroba, stage }

fn flaw_of(stages: List<Stage>) -> Flaw? { Schedule { temperature_limit: 60, stages }.flaw(12) }

test "a schedule has to reach the final moisture" {
  expect peroba().flaw(10) is none
  expect peroba().flaw(9.9) == :ends_too_wet
  expect flaw_of([]) == :ends_too_wet
}

test "each stage has to end drier than the last" {
  expect flaw_of([stage(40, 80, 12), stage(50, 60, each(12.0, 30.0))]) == :out_of_order(1)
}

test "impossible numbers are refused" {
  bad = each(stage(150.1, 60, 12), stage(50, 100.1, 12), stage(50, -0.1, 12), stage(50, 60, -0.1))
  expect flaw_of([stage(40, 80, 30), bad]) == :impossible_stage(1)
  expect Schedule { ..peroba(), temperature_limit: 550 }.flaw(12) == :impossible_limit
}
