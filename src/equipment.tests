// Returns what runs after each reading, with a target of 50 degrees and 60%.
fn follow(readings: [Climate]) -> List<Equipment> {
  var running = all_off, history = List<Equipment>()
  for air in readings {
    running = running.next(air, Climate { temperature: 50, humidity: 60 })
    history.push(running)
  }

  history
}

fn at_temperatures(temperatures: [Celsius]) -> List<Equipment> {
  follow(temperatures.map(temperature => Climate { temperature, humidity: 60 }))
}

fn cold_at_humidities(humidities: [Percent]) -> List<Equipment> {
  follow(humidities.map(humidity => Climate { temperature: 40, humidity }))
}

expect at_temperatures([50]) == [all_off]

test "the heat starts a degree below the target, and stops at it" {
  expect at_temperatures([49.1, 49, 49.9, 50, 49.9]).map(running => running.heat)
    == [false, true, true, false, false]
}

test "the heat waits while the air is much too dry" {
  expect cold_at_humidities([60, 50.1, 50, 52.9, 53]).map(running => running.heat)
    == [true, true, false, false, true]
}

test "the humidifier starts three points below the target, and stops at it" {
  expect cold_at_humidities([57.1, 57, 59.9, 60, 59.9]).map(running => running.humidify)
    == [false, true, true, false, false]
}

test "the vent opens three points above the target, and closes at it" {
  expect cold_at_humidities([62.9, 63, 60.1, 60, 60.1]).map(running => running.vent)
    == [false, true, true, false, false]
}

test "the vent cools a kiln that's too hot" {
  expect at_temperatures([52.9, 53, 51.1, 51, 52]).map(running => running.vent)
    == [false, true, true, false, false]
}
