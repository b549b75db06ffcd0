// Runs a load beside a plain model of its ending, which is written from the owner's rules alone.
// The model is told which weights were believed and which steps had a fault.

import ../drying { Load, Phase }
import ./ending { Ending }
import ./fixtures { at, grams_at, peroba, tested_at }
import ./kiln { new_load, no_minimum_time }
import ./sensors { AirReading }
import ./units { Celsius, Climate, Percent }

// `fresh_from` is none if the board has no weight that counts, and `earlier` if it has none to
// take back.
data Board { moisture: Percent, fresh_from: Moment? = none, earlier: Percent? = none }

fn Board.is_fresh(self, now: Moment) -> Bool {
  @fresh_from is some(time) and 0s <= now - time <= 2h
}

// The second stage ends at 13%, so that the gain can take a board past it.
const stages = [
  fixtures.stage(40, 80, until: 30),
  fixtures.stage(50, 60, until: 13),
  fixtures.stage(55, 40, until: 12),
  fixtures.stage(55, 68, until: 12),
]

type Model {
  terms: Ending,
  boards: List<Board>,
  phase: Phase = :drying,
  stage: Int = 0,
  time_in_phase: Duration = 0s,
  is_floor_on: Bool = false,
  has_cooled: Bool = false,
}

fn Model.enter(edit self, phase: Phase) {
  (@phase, @time_in_phase, @has_cooled) = (phase, 0s, false)
}

fn Model.enter_stage(edit self, stage: Int) {
  @stage = stage
  @enter(if stage == 3 { :evening_out } else { :drying })
}

fn Model.believe(edit self, index: Int, board: Board) {
  @boards[index] = board
  is_in_range = 10 <= board.moisture <= min(12 + @terms.allowed_gain, 13)
  if @phase is :conditioning | :cooling and is_in_range { return }

  wettest = max(@boards[0].moisture, @boards[1].moisture)
  @enter_stage(min(@stage, stages.count(stage => wettest <= stage.until)))
}

fn Model.target(self) -> Climate {
  var target = stages[@stage].climate
  if @is_floor_on {
    target.humidity = max(target.humidity, @terms.floor_humidity)
  }

  if @phase is :conditioning {
    target.humidity = max(target.humidity, @terms.conditioning_humidity)
  }

  if @phase is :cooling | :finished {
    fall = Celsius.units(@time_in_phase * @terms.cooling_rate.units / 1h)
    target.temperature = max(55 - fall, min(@terms.unloading_temperature, 55))
  }

  target
}

fn Model.conditioning_left(self) -> Duration {
  if @phase is :conditioning { @terms.conditioning_time * 1us - @time_in_phase } else { 0s }
}

// `air` is none if the step had a fault.
fn Model.step(edit self, air: Climate?, gap: Duration, now: Moment) {
  if @boards.any(board => board.moisture <= @terms.floor_moisture) { @is_floor_on = true }
  if @boards.all(board => board.moisture >= 10) { @is_floor_on = false }

  if air is some(reading) {
    is_near = reading.temperature >= 50 and reading.humidity >= @target().humidity - 5
    if is_near or @phase is :cooling { @time_in_phase += gap.clamp(0s, 2m) }
  }

  moves_on = @boards.all(board => board.is_fresh(now)) and match @phase {
    :drying => @boards.all(board => board.moisture <= stages[@stage].until)
    :evening_out => @boards.all(board => 10 <= board.moisture <= 12)
    :cooling =>
      @has_cooled and air is some(reading) and reading.temperature <= @terms.unloading_temperature
    else => false
  }

  for edit board in @boards {
    if moves_on or not board.is_fresh(now) { board.fresh_from = none }
  }

  if moves_on {
    match @phase {
      :drying => @enter_stage(@stage + 1)
      :evening_out => @enter(:conditioning)
      else => @phase = :finished
    }
  }

  if @phase is :conditioning and @conditioning_left() <= 0s { @enter(:cooling) }
  if @phase is :cooling and air is some(reading) {
    hottest = max(reading.temperature, @target().temperature)
    if hottest <= @terms.unloading_temperature { @has_cooled = true }
  }
}

type Pair { load: Load, model: Model, now: Moment }

fn Pair.weigh(edit self, index: Int, moisture: Percent) {
  if @load.weigh(index, grams_at(moisture), @now) is :accepted(_) {
    earlier = @model.boards[index].moisture
    @model.believe(index, Board { moisture, fresh_from: @now, earlier })
  } else {
    @model.boards[index].fresh_from = none
  }
}

// Weighs each board at its estimate, and then takes a step.
fn Pair.round(edit self) {
  for index in 0..2 { @weigh(index, @model.boards[index].moisture) }
  @step(@model.target(), 1m)
}

fn Pair.step(edit self, air: Climate?, gap: Duration) {
  @now += gap
  now = @now
  next = @load.step(air.map(climate => AirReading { climate, taken_at: now.micros() }), now)
  @model.step(if next.air_fault is none { air } else { none }, gap, now)

  expect (next.phase, Int(next.stage), next.target) == (@model.phase, @model.stage, @model.target())
  expect next.is_floor_on == @model.is_floor_on
  expect next.conditioning_left == @model.conditioning_left()
  if next.phase is not :cooling { return }

  if air is some(reading) and reading.temperature <= next.target.temperature - 5 {
    expect not next.equipment.heat
  }

  if @model.has_cooled {
    expect next.weighings_wanted == @model.boards.count(board => not board.is_fresh(now))
  }
}

type BoardIndex = Int where 0 <= it <= 1
type Minutes = Int where 0 <= it <= 90
type Moisture = Percent where 9 <= it <= 13.5
type Warmer = Celsius where -6 <= it <= 6
type Damper = Percent where -6 <= it <= 6

type Event =
  | on_target(Minutes)
  | off_target(Minutes, Warmer, Damper)
  | no_reading
  | power_cut(Minutes)
  | clock_back(Minutes)
  | round
  | weighing(BoardIndex, Moisture)
  | retest(BoardIndex, Moisture)
  | take_back(BoardIndex)

fn Pair.undergo(edit self, event: Event) {
  if @model.phase is :finished { return }

  match event {
    :on_target(minutes) => for _ in 0..minutes { @step(@model.target(), 1m) }
    :off_target(steps, warmer, damper) => for _ in 0..steps {
      Climate { temperature, humidity } = @model.target()
      @step(Climate { temperature: temperature + warmer, humidity: humidity + damper }, 37s)
    }
    :no_reading => @step(none, 1m)
    :power_cut(minutes) => {
      @load = Load.restore(@load.save())
      @step(@model.target(), 1m * minutes)
    }
    :clock_back(minutes) => @step(@model.target(), -1m * minutes)
    :round => @round()
    :weighing(index, moisture) => @weigh(index, moisture)
    :retest(index, moisture) => {
      @load.retest(index, tested_at(moisture, @now), @now)
      @model.believe(index, Board { moisture })
    }
    :take_back(index) => if @model.boards[index].earlier is some(moisture) {
      expect @load.take_back(index) == moisture
      @model.believe(index, Board { moisture })
    } else {
      expect @load.take_back(index) fails :nothing_to_take_back
    }
  }
}

// These endings are short, so that a run can go through several.
type Floor = Percent where 9 <= it < 10
type Humidity = Percent where 0 <= it <= 100
type ShortTime = Int where 0 <= it <= 45
type Gain = Percent where 0 <= it <= 3
type FastRate = Celsius where 30 <= it <= 60
type Unloading = Celsius where 35 <= it <= 60

test "a load agrees with the model whatever happens, and can always be finished" (
  floor_moisture: Floor,
  floor_humidity: Humidity,
  conditioning_humidity: Humidity,
  conditioning_minutes: ShortTime,
  allowed_gain: Gain,
  cooling_rate: FastRate,
  unloading_temperature: Unloading,
  events: List<Event>,
) {
  terms = Ending {
    floor_moisture,
    floor_humidity,
    conditioning_humidity,
    conditioning_time: (1m * conditioning_minutes).micros(),
    allowed_gain,
    cooling_rate,
    unloading_temperature,
  }

  var schedule = peroba()
  schedule.stages[1].until = 13
  var pair = Pair {
    load: new_load([12, 10], no_minimum_time, [schedule], terms),
    model: Model { terms, boards: [Board { moisture: 12 }, Board { moisture: 10 }] },
    now: at(0h),
  }

  for _ in 0..4 { pair.round() }
  for event in events { pair.undergo(event) }

  // Good boards and a working kiln are enough, from wherever that left it.
  for event in [
    Event.retest(0, 11),
    :retest(1, 11),
    :off_target(1, 6, 0),
    :round,
    :round,
    :round,
    :on_target(90),
    :round,
  ] {
    pair.undergo(event)
  }

  expect pair.model.phase == :finished
}
