import ./fixtures { at, grams_at, tested_at }

fn board(moisture: Percent) -> Sample {
  Sample.from_test(tested_at(moisture), at(0h)) else panic("that test is possible")
}

fn Sample.doubt_of(edit self, weight: Grams, elapsed: Duration) -> Doubt? {
  @weigh(weight, at(elapsed), Settings {})
  @doubt
}

test "moisture is the water's weight over the dry weight, rounded up" {
  sample = board(35)
  expect sample.estimate(2700) == 35
  expect sample.estimate(2240) == 12
  expect sample.estimate(2241) == 12.1
  expect sample.estimate(2000) == 0
  expect sample.estimate(12_000) == 500
}

test "a test with impossible numbers makes no sample" {
  expect Sample.from_test(MoistureTest { ..tested_at(30), weight: each(0, -1) }, at(0h)) is none
  expect Sample.from_test(tested_at(each(-0.1, 500.1)), at(0h)) is none
}

test "an impossible weight is never believed" {
  var sample = board(35)
  weight = each(1999, 12_001, 0, -2700, Int.max_value(), Int.min_value())
  expect sample.doubt_of(weight, 10_000h) == :impossible
  expect sample.moisture == 35
}

test "a day allows five points and the noise, in either direction" {
  var drying = board(35), soaking = board(35)
  expect drying.doubt_of(grams_at(29.4), 24h) == :sudden_loss
  expect drying.doubt_of(grams_at(29.5), 24h) is none
  expect soaking.doubt_of(grams_at(40.6), 24h) == :sudden_gain
  expect soaking.doubt_of(grams_at(40.5), 24h) is none
  expect drying.moisture == 29.5 and soaking.moisture == 40.5
}

test "the limit on one weighing comes from the settings" {
  var sample = board(35)
  settings = Settings { weighing_noise: 0.2, max_daily_change: 2 }
  sample.weigh(grams_at(28.7), at(1000h), settings)
  expect sample.doubt == :sudden_loss
  sample.weigh(grams_at(28.8), at(1000h), settings)
  expect sample.doubt is none and sample.moisture == 28.8
}

test "neither repeating a sudden loss nor waiting makes it believable" {
  var sample = board(35)
  for day in 1..30 {
    expect sample.doubt_of(grams_at(25), 24h * day) == :sudden_loss
  }
}

test "another bad reading in between doesn't make a sudden loss believable" {
  var sample = board(35)
  expect sample.doubt_of(grams_at(25), 24h) == :sudden_loss

  (weight, doubt) = each((0, Doubt.impossible), (grams_at(90), Doubt.sudden_gain))
  expect sample.doubt_of(weight, 100h) == doubt
  expect sample.doubt_of(grams_at(25), 200h) == :sudden_loss
}

test "a good weight after a slip lets the allowance grow again" {
  var sample = board(35)
  expect sample.doubt_of(grams_at(25), 24h) == :sudden_loss
  expect sample.doubt_of(grams_at(33), 24h) is none
  expect sample.doubt_of(grams_at(25), 72h) is none
}

test "a slip that's left overnight gets the next day's true weight doubted" {
  var sample = board(35)
  expect sample.doubt_of(grams_at(25), 1h) == :sudden_loss
  expect sample.doubt_of(grams_at(33), 24h) == :sudden_loss
}

test "the board goes on drying while a broken scale reads zero" {
  var sample = board(35)
  expect sample.doubt_of(0, 1h) == :impossible
  expect sample.doubt_of(grams_at(25), 48h) is none
}

test "a clock that went back allows only the noise" {
  var sample = board(35)
  expect sample.doubt_of(grams_at(34.4), -24h) == :sudden_loss
  expect sample.doubt_of(grams_at(34.5), -24h) is none
}

test "a scale that slips half a point each minute isn't followed" {
  var sample = board(35)
  (slip, doubt): (Percent, Doubt) = each((-0.5, Doubt.sudden_loss), (0.5, Doubt.sudden_gain))
  expect sample.doubt_of(grams_at(35 + slip), 1m) is none
  for minute in 2..=20 {
    expect sample.doubt_of(grams_at(35 + slip * minute), 1m * minute) == doubt
  }
}

test "a weighing while the clock read 1970 doesn't excuse the next one" {
  var sample = board(35)
  expect sample.doubt_of(grams_at(35), Moment.epoch() - at(0h)) is none
  expect sample.doubt_of(grams_at(5), 1h) == :sudden_loss
}

test "a weight that was believed before the board's test counts as made at that test" {
  var sample = Sample { ..board(35), weighed_at: Moment.epoch() }
  expect sample.doubt_of(grams_at(34.4), -24h) == :sudden_loss
  expect sample.doubt_of(grams_at(29.4), 24h) == :sudden_loss
  expect sample.doubt_of(grams_at(29.5), 24h) is none
}

test "a doubt stops the allowance unless it's even slightly before the latest believed weight" {
  var sample = board(35)
  expect sample.doubt_of(grams_at(33), 24h) is none

  (elapsed, doubt): (Duration, Doubt?) = each((24h - 1us, none), (24h, :sudden_loss))
  expect sample.doubt_of(grams_at(31), elapsed) == :sudden_loss
  expect sample.doubt_of(grams_at(31), 48h) == doubt
}

test "a weight just under oven-dry is impossible, however slowly the board got there" {
  var sample = board(0.7)
  expect sample.doubt_of(grams_at(-0.1), 4h) == :impossible
}

// Checks each verdict against a plain list of the weights that were believed. A weighing is the
// minutes since the one before, and the change from the board's estimate.
fn check_verdicts(weighings: [(Int, Percent)]) {
  var sample = board(35), clock = 0, jumps = List<Int>()
  var believed: List<(Int, Percent)> = [(0, 35)]
  for (wait, change) in weighings {
    clock += wait
    (latest, last) = believed[believed.size - 1]
    moisture = last + change
    doubt = sample.doubt_of(grams_at(moisture), 1m * clock)
    if not 0 <= moisture <= 500 {
      expect doubt == :impossible
      continue
    }

    until = min(clock, jumps.min() else clock)
    fits = change.abs() <= 15.5 and believed.all(((minute, earlier)) => {
      minutes = max(until, latest) - minute
      ((moisture - earlier).abs() - 0.5) * (24 * 60) <= Percent(5) * minutes
    })

    expect doubt == if fits { none } else if change < 0 { :sudden_loss } else { :sudden_gain }
    if fits {
      believed.push((max(clock, latest), moisture))
      jumps.clear()
    } else if clock >= latest {
      jumps.push(clock)
    }
  }
}

type Minutes = Int where -120 <= it <= 240
type Change = Percent where -1 <= it <= 1

test "a weight is believed just if it fits every weight that was believed before" (
  weighings: List<(Minutes, Change)>,
) {
  check_verdicts(weighings.map(((minutes, change)) => (minutes, change)))
}

type Days = Int where -2 <= it <= 40
type Leap = Percent where -30 <= it <= 30

test "after days or weeks, a weight that fits is believed just within 15.5 points of the estimate" (
  weighings: List<(Days, Leap)>,
) {
  check_verdicts(weighings.map(((days, leap)) => (days * 24 * 60, leap)))
}

type Hours = Int where -100 <= it <= 100
type Drift = Percent where -12 <= it <= 12

test "a weight is believed just if it fits, even if the clock jumps by days in either direction" (
  weighings: List<(Hours, Drift)>,
) {
  check_verdicts(weighings.map(((hours, drift)) => (hours * 60, drift)))
}
