// Runs a load beside the logbook that its owner would keep, and checks each step against that.

import ../drying { stage_of, time_in_stage }
import ./fixtures { grams_at, two_species }
import ./kiln { Kiln, air, evening_kiln, new_load }
import ./units { Percent }

type Hours = Int where 0 <= it <= 30
type Change = Percent where -7 <= it <= 2

// Two samples' moistures change by these amounts. With none, a sample isn't weighed.
data Visit { after: Hours, changes: [Change?; 2], restarts: Bool }

// What the owner would write down about a sample.
data Logged { moisture: Percent, good_weight_at: Duration? = none }

// Takes a step after that wait, and checks it against the logbook.
fn Kiln.checked_step(edit self, logbook: [Logged], wait: Duration) {
  stage = stage_of(@load)
  @step_at(@clock + wait, air(60, 80))
  if @last.stage > stage or @last.phase is :finished {
    for entry in logbook {
      expect entry.good_weight_at is some(time) and @clock - time <= 2h
    }
  }

  wettest = max(logbook[0].moisture, logbook[1].moisture)
  for schedule in two_species() {
    expect @last.target.temperature <= schedule.temperature_limit
    own = schedule.stages.first_where(each => each.until < wettest) else continue
    expect @last.target.temperature <= own.climate.temperature
    expect @last.target.humidity >= own.climate.humidity
  }

  if @last.phase is :finished { expect logbook.all(entry => 10 <= entry.moisture <= 12) }
}

// The visits begin at 48 hours, with the samples at these moistures. The kiln runs between them.
fn Kiln.pay_visits(edit self, moistures: [Percent], visits: [Visit]) {
  var logbook = moistures.map(moisture => Logged { moisture })
  @run_to(48h)
  for visit in visits {
    for _ in 0..60 * visit.after {
      @checked_step(logbook, 1m)
      if @last.phase is :finished { return }
    }

    if visit.restarts { @restart() }
    for index, change in visit.changes {
      moisture = logbook[index].moisture + (change else continue)
      if @weigh(index, grams_at(moisture)) is :accepted(_) {
        logbook[index] = Logged { moisture, good_weight_at: @clock }
      } else {
        logbook[index].good_weight_at = none
      }
    }

    @checked_step(logbook, 0s)
    if @last.phase is :finished { return }
  }
}

test "the load never gets ahead of the owner's logbook" (
  is_nearly_done: Bool,
  visits: List<Visit>,
) {
  // Random visits seldom take a wet load all the way, so some runs start near the end.
  moistures: [Percent; 2] = if is_nearly_done { [12, 8] } else { [31, 26] }
  var kiln = if is_nearly_done {
    evening_kiln()
  } else {
    Kiln(new_load(moistures, species: two_species()))
  }

  kiln.pay_visits(moistures, visits)
}

test "a stage may end between two visits, while the first one's weights are fresh" {
  var kiln = evening_kiln()
  kiln.pay_visits(
    [12, 8],
    [
      Visit { after: 1, changes: [0.1, none], restarts: false },
      Visit { after: 10, changes: [-0.1, 0], restarts: false },
      Visit { after: 3, changes: [none, none], restarts: false },
    ],
  )

  expect kiln.last.stage == 4 and time_in_stage(kiln.load) == 1h
}
