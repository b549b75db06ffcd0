// These take weights back, by the calls that a kiln program has.

import ../drying { Load, SampleReport }
import ./fixtures { at, grams_at, tested_at }
import ./kiln { Kiln, air, evening_kiln, new_load, no_minimum_time }
import ./sample { Grams }
import ./settings { Settings }
import ./units { Percent }

// The boards were tested at 34% and 33%. Both weighed 2640 g at hour 24, but the first was typed as
// 2580 g.
fn mistyped_load() -> Load {
  var load = new_load([34, 33])
  expect load.weigh(0, 2580, at(24h)) == :accepted(29)
  expect load.weigh(1, 2640, at(24h)) == :accepted(32)
  expect load.weigh(0, 2640, at(24h + 1m)) == :weigh_again(:sudden_gain)
  load
}

test "once a mistyped weight is taken back, the true one is believed" {
  var load = mistyped_load()
  clock = 24h + 1m
  expect load.take_back(0) == 34
  expect load.report(0, at(clock))
    == SampleReport { moisture: 34, weighed_at: at(0h), needs_weighing: true, doubt: none }
  expect load.report(1, at(clock))
    == SampleReport { moisture: 32, weighed_at: at(24h), needs_weighing: false, doubt: none }

  var kiln = Kiln(load, clock)
  expect kiln.last.weighings_wanted == 1
  expect kiln.weigh(0, 2640) == :accepted(32)
  kiln.step_at(clock, air(40, 80))
  expect kiln.last.weighings_wanted == 0
}

test "a slip can be taken back two days later, and its doubt no longer stops the allowance" {
  var load = if each(false, true) { Kiln(mistyped_load(), 72h).load } else { mistyped_load() }
  expect load.take_back(0) == 34
  expect load.weigh(0, 2500, at(72h)) == :accepted(25)
}

test "taking back goes back by one weight only" {
  var load = new_load([34, 33])
  expect load.weigh(0, 2640, at(24h)) == :accepted(32)
  expect load.weigh(0, 2560, at(48h)) == :accepted(28)
  expect load.take_back(0) == 32
  expect load.report(0, at(48h))?.weighed_at == at(24h)
  expect load.take_back(0) fails :nothing_to_take_back

  expect load.weigh(0, 2528, at(48h)) == :weigh_again(:sudden_loss)
  expect load.weigh(0, 2530, at(48h)) == :accepted(26.5)
  expect load.take_back(0) == 32
}

test "after a taking back, later weights still have to fit all the earlier ones" {
  var load = new_load([34, 33])
  expect load.weigh(0, 2670, at(0h)) == :accepted(33.5)
  expect load.weigh(0, 2672, at(0h)) == :accepted(33.6)
  expect load.take_back(0) == 33.5
  expect load.weigh(0, 2660, at(0h)) == :weigh_again(:sudden_loss)
}

test "a board whose weight was taken back is asked for between rounds, until a retest" {
  var kiln = Kiln(new_load([34, 33]), 1h)
  kiln.round([33.8], wait: 0s)
  expect kiln.last.weighings_wanted == 0
  expect kiln.load.take_back(0) == 34
  kiln.step_at(1h, air(40, 80))
  expect kiln.last.weighings_wanted == 1
  kiln.load.retest(0, tested_at(34), kiln.now())
  kiln.step_at(1h, air(40, 80))
  expect kiln.last.weighings_wanted == 0
}

test "a save keeps what can be taken back, and what has been" {
  var load = Load.restore(mistyped_load().save())
  expect load.take_back(0) == 34

  load = Load.restore(load.save())
  expect load.report(0, at(24h + 1m))?.needs_weighing == true
  expect load.take_back(0) fails :nothing_to_take_back
  expect load.weigh(0, 2640, at(24h + 1m)) == :accepted(32)
}

test "neither a moisture test nor a doubted weight can be taken back" {
  var load = new_load([34, 33])
  expect load.take_back(0) fails :nothing_to_take_back
  expect load.weigh(0, 2200, at(1h)) == :weigh_again(:sudden_loss)
  expect load.take_back(0) fails :nothing_to_take_back
  expect load.report(0, at(1h))?.doubt == :sudden_loss

  expect load.weigh(1, 2656, at(1h)) == :accepted(32.8)
  load.retest(1, tested_at(33), at(1h))
  expect load.take_back(1) fails :nothing_to_take_back
  expect load.take_back(each(2, -1)) fails :unknown_sample
}

test "a finished load refuses a taking back before anything else" {
  var kiln = evening_kiln()
  kiln.round_at(72h, [11, 10])
  expect kiln.last.phase == :finished
  expect kiln.load.take_back(each(-1, 0, 1, 2)) fails :already_finished
}

test "a slip can finish a load, and can't be taken back then" {
  var kiln = evening_kiln()
  kiln.round_at(72h, [12, 10.8])
  expect kiln.last.phase == :finished
  expect kiln.load.take_back(1) fails :already_finished
}

test "a slip that's entered twice is out of taking back's reach" {
  var load = new_load([34])
  for _ in 0..2 { expect load.weigh(0, 2580, at(24h)) == :accepted(29) }
  expect load.take_back(0) == 29
  expect load.weigh(0, 2640, at(24h)) == :weigh_again(:sudden_gain)
}

test "taking back a good weight can get one that was doubted after it believed" {
  var load = new_load([34])
  expect load.weigh(0, 2640, at(24h)) == :accepted(32)
  expect load.weigh(0, 2480, at(48h)) == :weigh_again(:sudden_loss)
  expect load.take_back(0) == 34
  expect load.weigh(0, 2480, at(48h)) == :accepted(24)
}

test "taking back leaves the other boards their estimates and their doubts" {
  var load = mistyped_load()
  expect load.take_back(1) == 33
  expect load.report(0, at(25h))
    == SampleReport { moisture: 29, weighed_at: at(24h), needs_weighing: true, doubt: :sudden_gain }
}

test "taking back a weight that had cleared a doubt brings it back, still stopping the allowance" {
  var load = new_load([34, 33])
  expect load.weigh(0, 2500, at(1h)) == :weigh_again(:sudden_loss)
  expect load.weigh(0, 2676, at(1h)) == :accepted(33.8)
  expect load.take_back(0) == 34
  expect load.report(0, at(1h))?.doubt == :sudden_loss
  expect load.weigh(0, 2500, at(72h)) == :weigh_again(:sudden_loss)
}

test "the earliest of two doubts still stops the allowance after a save and a taking back" {
  var kiln = Kiln(new_load([34]))
  kiln.run_to(24h)
  expect kiln.weigh(0, 2640) == :accepted(32)
  kiln.run_to(48h)
  expect kiln.weigh(0, 2400) == :weigh_again(:sudden_loss)
  expect kiln.load.weigh(0, 2064, at(48h + 24h * 30)) == :weigh_again(:sudden_loss)
  kiln.restart()

  kiln.run_to(72h)
  expect kiln.weigh(0, 2528) == :weigh_again(:sudden_loss)
  expect kiln.weigh(0, 2530) == :accepted(26.5)
  expect kiln.load.take_back(0) == 32
  expect kiln.load.report(0, kiln.now())?.doubt == :sudden_loss
  expect kiln.weigh(0, 2528) == :weigh_again(:sudden_loss)
  expect kiln.weigh(0, 2530) == :accepted(26.5)
}

test "taking back the weight that began a stage leaves that stage again" {
  var kiln = Kiln(new_load([34], no_minimum_time), 24h)
  kiln.round([29], wait: 0s)
  expect kiln.last.stage == 1
  expect kiln.load.take_back(0) == 34

  kiln.step(air(40, 80))
  expect kiln.last.stage == 0 and not kiln.last.equipment.heat
}

test "the weight that a board goes back to advances nothing, however recent it is" {
  var kiln = Kiln(new_load([29], no_minimum_time), 1h)
  kiln.believe(0, 2580)
  kiln.believe(0, 2578)
  expect kiln.load.take_back(0) == 29
  kiln.step_at(1h, air(40, 80))
  expect kiln.last.stage == 0
  kiln.round([29], wait: 0s)
  expect kiln.last.stage == 1
}

test "a load that a weight sent back stays back when that weight is taken back" {
  var kiln = Kiln(new_load([30], no_minimum_time), 1h)
  kiln.round([30], wait: 0s)
  expect kiln.last.stage == 1
  kiln.clock = 2h
  expect kiln.weigh(0, 2606) == :accepted(30.3)
  expect kiln.load.take_back(0) == 30
  kiln.step_at(2h, air(40, 80))
  expect kiln.last.stage == 0
}

test "a round that a weight completed stays done when that weight is taken back" {
  var load = mistyped_load()
  _ = load.take_back(0)
  var kiln = Kiln(load, 47h)
  expect kiln.last.weighings_wanted == 1
  kiln.step_at(48h, air(40, 80))
  expect kiln.last.weighings_wanted == 2
}

data Entry { weight: Grams, time: Moment, is_believed: Bool }

// A board's page in the owner's logbook. Weights that are taken back are rubbed out.
data Page {
  tested_moisture: Percent,
  tested: Duration = 0h,
  entries: List<Entry> = [],
  is_fresh: Bool = false,
  is_taken_back: Bool = false,
}

// Returns a load of just this board, in which nothing was ever taken back.
fn Page.replay(self, settings: Settings) -> Load {
  var load = new_load([@tested_moisture], settings, begins: @tested, tested: at(@tested))
  for entry in @entries { _ = load.weigh(0, entry.weight, entry.time) }
  load
}

type Board = Int where 0 <= it <= 1
type Change = Percent where -3 <= it <= 1
type Hours = Int where -2 <= it <= 30

type Event =
  | weighing(Board, Change)
  | broken_scale(Board)
  | take_back(Board)
  | retest(Board)
  | wait(Hours)
  | power_cut

test "a load judges weights as if those that were taken back had never been entered" (
  events: List<Event>,
) {
  // No stage ever ends, or looks done.
  settings = Settings { min_stage_time: 1_000_000h }
  var pages = [Page { tested_moisture: 34 }, Page { tested_moisture: 33 }]
  var kiln = Kiln(new_load([34, 33], settings)), last_round = at(0h)
  for event in events {
    now = kiln.now()
    match event {
      :weighing(board, _) | :broken_scale(board) => {
        var replayed = pages[board].replay(settings)
        last = replayed.report(0, now) else panic("it has one board")
        weight = if event is :weighing(_, change) { grams_at(last.moisture + change) } else { 0 }
        verdict = replayed.weigh(0, weight, now)
        expect kiln.weigh(board, weight) == verdict

        is_believed = verdict is :accepted(_)
        pages[board].entries.push(Entry { weight, time: now, is_believed })
        pages[board].is_fresh = is_believed
        if is_believed { pages[board].is_taken_back = false }
        if pages.all(page => page.is_fresh) {
          times = pages.map(page => page.entries[page.entries.size - 1].time)
          last_round = min(times[0], times[1])
        }
      }
      :take_back(board) => {
        edit page = pages[board]
        position = page.entries.find_last_where(entry => entry.is_believed)
        if position is some(kept) and not page.is_taken_back {
          page.entries.truncate(kept)
          (page.is_fresh, page.is_taken_back) = (false, true)
          expect page.replay(settings).report(0, now)?.moisture == kiln.load.take_back(board)
        } else {
          expect kiln.load.take_back(board) fails :nothing_to_take_back
        }
      }
      :retest(board) => {
        kiln.load.retest(board, tested_at(31, now), now)
        pages[board] = Page { tested_moisture: 31, tested: kiln.clock }
      }
      :wait(hours) => {
        kiln.step_at(kiln.clock + 1h * hours, air(40, 80))
        for edit page in pages {
          last = page.entries.last() else continue
          if not 0s <= kiln.now() - last.time <= 2h { page.is_fresh = false }
        }
      }
      :power_cut => kiln.restart()
    }

    is_round_due = not 0s <= kiln.now() - last_round < 24h
    for board, page in pages {
      expected = page.replay(settings).report(0, kiln.now()) else panic("it has one board")
      needs_weighing =
        page.is_taken_back or expected.doubt is not none or (is_round_due and not page.is_fresh)
      expect kiln.load.report(board, kiln.now()) == SampleReport { ..expected, needs_weighing }
    }
  }
}
