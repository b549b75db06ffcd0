// These take weights back, by the calls that a kiln program has.

import ../drying { Instructions, Load, SampleReport }
import ./fixtures { at, furniture, peroba, tested_at }
import ./sensors { AirReading }
import ./settings { Settings }
import ./units { Climate, Percent }

// Its drying stages end at 30%, 20% and 12%. The boards are 2680 g at 34% and 2660 g at 33%.
fn new_load(moistures: [Percent] = [34, 33], settings: Settings = Settings {}) -> Load {
  Load.new([peroba()], moistures.map(tested_at), furniture, settings, at(0h))
}

fn step(edit load: Load, elapsed: Duration) -> Instructions {
  climate = Climate { temperature: 40, humidity: 80 }
  load.step(AirReading { climate, taken_at: at(elapsed).micros() }, at(elapsed))
}

// Both boards weighed 2640 g at hour 24, but the first was typed as 2580 g.
fn mistyped_load() -> Load {
  var load = new_load()
  expect load.weigh(0, 2580, at(24h)) == :accepted(29)
  expect load.weigh(1, 2640, at(24h)) == :accepted(32)
  expect load.weigh(0, 2640, at(24h + 1m)) == :weigh_again(:sudden_gain)
  load
}

test "once a mistyped weight is taken back, the true one is believed" {
  var load = mistyped_load()
  now = 24h + 1m
  expect load.take_back(0) == 34
  expect load.report(0, at(now))
    == SampleReport { moisture: 34, weighed_at: at(0h), needs_weighing: true, doubt: none }
  expect load.report(1, at(now))
    == SampleReport { moisture: 32, weighed_at: at(24h), needs_weighing: false, doubt: none }
  expect step(edit load, now).weighings_wanted == 1

  expect load.weigh(0, 2640, at(now)) == :accepted(32)
  expect step(edit load, now).weighings_wanted == 0
}

test "two days later, the doubt that it caused no longer stops the allowance" {
  var load = mistyped_load()
  if each(false, true) { _ = step(edit load, 72h) }
  expect load.take_back(0) == 34
  expect load.weigh(0, 2500, at(72h)) == :accepted(25)
}

test "it goes back by one weight only" {
  var load = new_load()
  expect load.weigh(0, 2640, at(24h)) == :accepted(32)
  expect load.weigh(0, 2560, at(48h)) == :accepted(28)
  expect load.take_back(0) == 32
  expect load.report(0, at(48h))?.weighed_at == at(24h)
  expect load.take_back(0) fails :nothing_to_take_back

  expect load.weigh(0, 2528, at(48h)) == :weigh_again(:sudden_loss)
  expect load.weigh(0, 2530, at(48h)) == :accepted(26.5)
  expect load.take_back(0) == 32
}

test "later weights still have to fit all the earlier ones" {
  var load = new_load()
  expect load.weigh(0, 2670, at(0h)) == :accepted(33.5)
  expect load.weigh(0, 2672, at(0h)) == :accepted(33.6)
  expect load.take_back(0) == 33.5
  expect load.weigh(0, 2660, at(0h)) == :weigh_again(:sudden_loss)
}

test "the board is asked for between rounds, until a retest" {
  var load = new_load()
  expect load.weigh(0, 2676, at(1h)) == :accepted(33.8)
  expect step(edit load, 1h).weighings_wanted == 0
  expect load.take_back(0) == 34
  expect step(edit load, 1h).weighings_wanted == 1
  load.retest(0, tested_at(34), at(1h))
  expect step(edit load, 1h).weighings_wanted == 0
}

test "a save keeps what can be taken back, and what has been" {
  var load = Load.restore(mistyped_load().save())
  expect load.take_back(0) == 34

  load = Load.restore(load.save())
  expect load.report(0, at(24h + 1m))?.needs_weighing == true
  expect load.take_back(0) fails :nothing_to_take_back
  expect load.weigh(0, 2640, at(24h + 1m)) == :accepted(32)
}

test "neither a moisture test nor a doubted weight can be taken back" {
  var load = new_load()
  expect load.take_back(0) fails :nothing_to_take_back
  expect load.weigh(0, 2200, at(1h)) == :weigh_again(:sudden_loss)
  expect load.take_back(0) fails :nothing_to_take_back
  expect load.report(0, at(1h))?.doubt == :sudden_loss

  expect load.weigh(1, 2656, at(1h)) == :accepted(32.8)
  load.retest(1, tested_at(33), at(1h))
  expect load.take_back(1) fails :nothing_to_take_back
  expect load.take_back(each(2, -1)) fails :unknown_sample
}

test "the other boards keep their estimates and their doubts" {
  var load = mistyped_load()
  expect load.take_back(1) == 33
  expect load.report(0, at(25h))
    == SampleReport { moisture: 29, weighed_at: at(24h), needs_weighing: true, doubt: :sudden_gain }
}

test "a doubt that the weight had cleared comes back, and still stops the allowance" {
  var load = new_load()
  expect load.weigh(0, 2500, at(1h)) == :weigh_again(:sudden_loss)
  expect load.weigh(0, 2676, at(1h)) == :accepted(33.8)
  expect load.take_back(0) == 34
  expect load.report(0, at(1h))?.doubt == :sudden_loss
  expect load.weigh(0, 2500, at(72h)) == :weigh_again(:sudden_loss)
}
