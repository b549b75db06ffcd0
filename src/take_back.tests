// These take weights back, by the calls that a kiln program has.

import ../drying { Instructions, Load, SampleReport }
import ./fixtures { at, furniture, grams_at, peroba, tested_at }
import ./kiln { Kiln, evening_kiln }
import ./sample { Grams, MoistureTest }
import ./sensors { AirReading }
import ./settings { Settings }
import ./units { Climate, Percent }

// Its drying stages end at 30%, 20% and 12%. The boards are 2680 g at 34% and 2660 g at 33%.
fn new_load(moistures: [Percent] = [34, 33], settings: Settings = Settings {}) -> Load {
  Load.new([peroba()], moistures.map(tested_at), furniture, settings, at(0h))
}

fn step(edit load: Load, elapsed: Duration) -> Instructions {
  climate = Climate { temperature: 40, humidity: 80 }
  load.step(AirReading { climate, taken_at: at(elapsed).micros() }, at(elapsed))
}

// Both boards weighed 2640 g at hour 24, but the first was typed as 2580 g.
fn mistyped_load() -> Load {
  var load = new_load()
  expect load.weigh(0, 2580, at(24h)) == :accepted(29)
  expect load.weigh(1, 2640, at(24h)) == :accepted(32)
  expect load.weigh(0, 2640, at(24h + 1m)) == :weigh_again(:sudden_gain)
  load
}

test "once a mistyped weight is taken back, the true one is believed" {
  var load = mistyped_load()
  now = 24h + 1m
  expect load.take_back(0) == 34
  expect load.report(0, at(now))
    == SampleReport { moisture: 34, weighed_at: at(0h), needs_weighing: true, doubt: none }
  expect load.report(1, at(now))
    == SampleReport { moisture: 32, weighed_at: at(24h), needs_weighing: false, doubt: none }
  expect step(edit load, now).weighings_wanted == 1

  expect load.weigh(0, 2640, at(now)) == :accepted(32)
  expect step(edit load, now).weighings_wanted == 0
}

test "two days later, the doubt that it caused no longer stops the allowance" {
  var load = mistyped_load()
  if each(false, true) { _ = step(edit load, 72h) }
  expect load.take_back(0) == 34
  expect load.weigh(0, 2500, at(72h)) == :accepted(25)
}

test "it goes back by one weight only" {
  var load = new_load()
  expect load.weigh(0, 2640, at(24h)) == :accepted(32)
  expect load.weigh(0, 2560, at(48h)) == :accepted(28)
  expect load.take_back(0) == 32
  expect load.report(0, at(48h))?.weighed_at == at(24h)
  expect load.take_back(0) fails :nothing_to_take_back

  expect load.weigh(0, 2528, at(48h)) == :weigh_again(:sudden_loss)
  expect load.weigh(0, 2530, at(48h)) == :accepted(26.5)
  expect load.take_back(0) == 32
}

test "later weights still have to fit all the earlier ones" {
  var load = new_load()
  expect load.weigh(0, 2670, at(0h)) == :accepted(33.5)
  expect load.weigh(0, 2672, at(0h)) == :accepted(33.6)
  expect load.take_back(0) == 33.5
  expect load.weigh(0, 2660, at(0h)) == :weigh_again(:sudden_loss)
}

test "the board is asked for between rounds, until a retest" {
  var load = new_load()
  expect load.weigh(0, 2676, at(1h)) == :accepted(33.8)
  expect step(edit load, 1h).weighings_wanted == 0
  expect load.take_back(0) == 34
  expect step(edit load, 1h).weighings_wanted == 1
  load.retest(0, tested_at(34), at(1h))
  expect step(edit load, 1h).weighings_wanted == 0
}

test "a save keeps what can be taken back, and what has been" {
  var load = Load.restore(mistyped_load().save())
  expect load.take_back(0) == 34

  load = Load.restore(load.save())
  expect load.report(0, at(24h + 1m))?.needs_weighing == true
  expect load.take_back(0) fails :nothing_to_take_back
  expect load.weigh(0, 2640, at(24h + 1m)) == :accepted(32)
}

test "neither a moisture test nor a doubted weight can be taken back" {
  var load = new_load()
  expect load.take_back(0) fails :nothing_to_take_back
  expect load.weigh(0, 2200, at(1h)) == :weigh_again(:sudden_loss)
  expect load.take_back(0) fails :nothing_to_take_back
  expect load.report(0, at(1h))?.doubt == :sudden_loss

  expect load.weigh(1, 2656, at(1h)) == :accepted(32.8)
  load.retest(1, tested_at(33), at(1h))
  expect load.take_back(1) fails :nothing_to_take_back
  expect load.take_back(each(2, -1)) fails :unknown_sample
}

test "a finished load refuses a taking back before anything else" {
  var kiln = evening_kiln()
  kiln.round_at(72h, [11, 10])
  expect kiln.last.phase == :finished
  expect kiln.load.take_back(each(-1, 0, 1, 2)) fails :already_finished
}

test "the other boards keep their estimates and their doubts" {
  var load = mistyped_load()
  expect load.take_back(1) == 33
  expect load.report(0, at(25h))
    == SampleReport { moisture: 29, weighed_at: at(24h), needs_weighing: true, doubt: :sudden_gain }
}

test "a doubt that the weight had cleared comes back, and still stops the allowance" {
  var load = new_load()
  expect load.weigh(0, 2500, at(1h)) == :weigh_again(:sudden_loss)
  expect load.weigh(0, 2676, at(1h)) == :accepted(33.8)
  expect load.take_back(0) == 34
  expect load.report(0, at(1h))?.doubt == :sudden_loss
  expect load.weigh(0, 2500, at(72h)) == :weigh_again(:sudden_loss)
}

test "the earliest of two doubts still stops the allowance after a save and a taking back" {
  var kiln = Kiln(new_load([34]))
  kiln.run_to(24h)
  expect kiln.weigh(0, 2640) == :accepted(32)
  kiln.run_to(48h)
  expect kiln.weigh(0, 2400) == :weigh_again(:sudden_loss)
  expect kiln.load.weigh(0, 2064, at(48h + 24h * 30)) == :weigh_again(:sudden_loss)
  kiln.restart()

  kiln.run_to(72h)
  expect kiln.weigh(0, 2528) == :weigh_again(:sudden_loss)
  expect kiln.weigh(0, 2530) == :accepted(26.5)
  expect kiln.load.take_back(0) == 32
  expect kiln.load.report(0, kiln.now())?.doubt == :sudden_loss
  expect kiln.weigh(0, 2528) == :weigh_again(:sudden_loss)
  expect kiln.weigh(0, 2530) == :accepted(26.5)
}

test "a stage that the mistyped weight began is left again" {
  var load = new_load([34], Settings { min_stage_time: 0s })
  _ = load.weigh(0, 2580, at(24h))
  expect step(edit load, 24h).stage == 1
  expect load.take_back(0) == 34

  instructions = step(edit load, 24h + 1m)
  expect instructions.stage == 0 and not instructions.equipment.heat
}

test "the weight before it advances nothing, however recent it is" {
  var load = new_load([29], Settings { min_stage_time: 0s })
  _ = load.weigh(0, 2580, at(1h))
  _ = load.weigh(0, 2578, at(1h))
  expect load.take_back(0) == 29 and step(edit load, 1h).stage == 0
  _ = load.weigh(0, 2580, at(1h))
  expect step(edit load, 1h).stage == 1
}

test "a load that the weight sent back stays back" {
  var load = new_load([30], Settings { min_stage_time: 0s })
  _ = load.weigh(0, 2600, at(1h))
  expect step(edit load, 1h).stage == 1
  expect load.weigh(0, 2606, at(2h)) == :accepted(30.3)
  expect load.take_back(0) == 30 and step(edit load, 2h).stage == 0
}

test "a round that the weight completed stays done" {
  var load = mistyped_load()
  _ = load.take_back(0)
  expect step(edit load, 47h).weighings_wanted == 1 and step(edit load, 48h).weighings_wanted == 2
}

data Entry { weight: Grams, time: Moment, is_believed: Bool }

// A board's page in the owner's logbook. Weights that are taken back are rubbed out.
data Page {
  calibration: MoistureTest,
  entries: List<Entry> = [],
  is_fresh: Bool = false,
  is_taken_back: Bool = false,
}

// Returns a load of just this board, in which nothing was ever taken back.
fn Page.replay(self, settings: Settings) -> Load {
  start = Moment.epoch() + @calibration.weighed_at * 1us
  var load = Load.new([peroba()], [@calibration], furniture, settings, start)
  for entry in @entries { _ = load.weigh(0, entry.weight, entry.time) }
  load
}

type Board = Int where 0 <= it <= 1
type Change = Percent where -3 <= it <= 1
type Hours = Int where -2 <= it <= 30

type Event =
  | weighing(Board, Change)
  | broken_scale(Board)
  | take_back(Board)
  | retest(Board)
  | wait(Hours)
  | power_cut

test "a load judges weights as if those that were taken back had never been entered" (
  events: List<Event>,
) {
  // No stage ever ends, or looks done.
  settings = Settings { min_stage_time: 1_000_000h }
  var pages = [Page { calibration: tested_at(34) }, Page { calibration: tested_at(33) }]
  var load = new_load(settings: settings), clock = 0h, last_round = at(0h)
  for event in events {
    now = at(clock)
    match event {
      :weighing(board, _) | :broken_scale(board) => {
        var replayed = pages[board].replay(settings)
        last = replayed.report(0, now) else panic("it has one board")
        weight = if event is :weighing(_, change) { grams_at(last.moisture + change) } else { 0 }
        verdict = replayed.weigh(0, weight, now)
        expect load.weigh(board, weight, now) == verdict

        is_believed = verdict is :accepted(_)
        pages[board].entries.push(Entry { weight, time: now, is_believed })
        pages[board].is_fresh = is_believed
        if is_believed { pages[board].is_taken_back = false }
        if pages.all(page => page.is_fresh) {
          times = pages.map(page => page.entries[page.entries.size - 1].time)
          last_round = min(times[0], times[1])
        }
      }
      :take_back(board) => {
        edit page = pages[board]
        position = page.entries.find_last_where(entry => entry.is_believed)
        if position is some(kept) and not page.is_taken_back {
          page.entries.truncate(kept)
          (page.is_fresh, page.is_taken_back) = (false, true)
          expect page.replay(settings).report(0, now)?.moisture == load.take_back(board)
        } else {
          expect load.take_back(board) fails :nothing_to_take_back
        }
      }
      :retest(board) => {
        calibration = MoistureTest { ..tested_at(31), weighed_at: now.micros() }
        load.retest(board, calibration, now)
        pages[board] = Page { calibration }
      }
      :wait(hours) => {
        clock += 1h * hours
        _ = step(edit load, clock)
        for edit page in pages {
          last = page.entries.last() else continue
          if not 0s <= at(clock) - last.time <= 2h { page.is_fresh = false }
        }
      }
      :power_cut => load = Load.restore(load.save())
    }

    is_round_due = not 0s <= at(clock) - last_round < 24h
    for board, page in pages {
      expected = page.replay(settings).report(0, at(clock)) else panic("it has one board")
      needs_weighing =
        page.is_taken_back or expected.doubt is not none or (is_round_due and not page.is_fresh)
      expect load.report(board, at(clock)) == SampleReport { ..expected, needs_weighing }
    }
  }
}
