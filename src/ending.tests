// These take a whole load through its ending, by the calls that a kiln program has.

import ../drying { Load }
import ./fixtures { at, furniture, gentle_ending, peroba, tested_at }
import ./schedule { Schedule }
import ./settings { Settings }

// Its drying stages end at 30%, 20% and 12%, and stage 3 evens it out at 55 degrees and 68%.
fn load_with(
  ending: Ending,
  moistures: [Percent] = [12, 10],
  schedule: Schedule = peroba(),
) -> Load {
  settings = Settings { min_stage_time: 0s }
  Load.new_with_ending([schedule], moistures.map(tested_at), furniture, ending, settings, at(-4m))
}

test "each value of an ending is taken up to its limits, and outlasts a save" {
  load = load_with(
    each(
      Ending { ..gentle_ending, floor_moisture: each(0, 9.9) },
      Ending { ..gentle_ending, floor_humidity: each(0, 100) },
      Ending { ..gentle_ending, conditioning_humidity: each(0, 100) },
      Ending { ..gentle_ending, conditioning_time: each(0h, 168h).micros() },
      Ending { ..gentle_ending, allowed_gain: each(0, 3) },
      Ending { ..gentle_ending, cooling_rate: each(0.1, 60) },
      Ending { ..gentle_ending, unloading_temperature: each(-20, 150) },
    )
  )

  expect Load.restore(load.save()) == load
}

test "any further is a bad ending" {
  ending = each(
    Ending { ..gentle_ending, floor_moisture: each(-0.1, 10) },
    Ending { ..gentle_ending, floor_humidity: each(-0.1, 100.1) },
    Ending { ..gentle_ending, conditioning_humidity: each(-0.1, 100.1) },
    Ending { ..gentle_ending, conditioning_time: each(-1us, 168h + 1us, 168h + 1s).micros() },
    Ending { ..gentle_ending, allowed_gain: each(-0.1, 3.1) },
    Ending { ..gentle_ending, cooling_rate: each(0, 60.1) },
    Ending { ..gentle_ending, unloading_temperature: each(-20.1, 150.1) },
  )

  expect load_with(ending) fails :bad_ending
}

test "a load with an ending is refused for any other reason first" {
  expect load_with(Ending { ..gentle_ending, cooling_rate: each(0, 5) }, []) fails :no_samples
}
