# Reclaimed Timber Drying Guide

A library for a kiln program in C. It steps a mixed load of salvaged boards through drying by their measured moisture, and says when to heat, vent, humidify or weigh. Your program keeps the sensors, relays and clock.

## Build it and try it

    stet release drying.stet --lib c -o out
    cc -O2 -iquote out hosts/c/kiln.c out/libdrying.a -pthread -lm -o out/kiln
    out/kiln

[hosts/c/kiln.c](hosts/c/kiln.c) is a small caller to start from. Its kiln is simulated, and its schedules and ending are made up, so don't dry wood by them.

    day  0.0  drying        samples 34.0% 19.0% 27.0%  target 40 C, 85%
    day  2.0  drying        samples 29.5% 16.4% 22.7%  target 45 C, 85%
    day  3.0  4461 g isn't plausible: weigh the peroba beam again
    ...
    day  6.0  5099 g is taken back: the peroba beam is at 24.6% again
    ...
    day 13.0  the floor is on, and the humidity target is 50%
    day 17.0  evening out   samples 11.6%  8.0%  8.9%  target 55 C, 68%
    day 21.0  conditioning  samples 11.4% 10.2% 10.0%  target 55 C, 85% for 6 h
    day 21.0  the floor is off, and the humidity target is 85%
    day 21.3  cooling       samples 11.4% 10.2% 10.0%  target 55 C, 68%
    day 21.5  finished      samples 11.5% 10.6% 10.3%  target 35 C, 68%

## Calling it

| Call | When |
|-|-|
| `drying_Load_new` | Once, with a schedule for each species, a moisture test for each sample board, the final moisture range, and settings from `drying_Settings_defaults` |
| `drying_Load_new_with_ending` | In its place, for a load that has an [ending](#the-ending) |
| `drying_Load_step` | At least once a minute, with the air reading. Set the relays to what it returns. It also gives the phase, the target, whether the floor is on and the conditioning time left |
| `drying_Load_report` | To get a sample's moisture, and whether to weigh it now |
| `drying_Load_weigh` | When a sample has been weighed |
| `drying_Load_take_back` | When a sample's last believed weight [was wrong](#take-back-or-retest). It returns the estimate from before that weight |
| `drying_Load_retest` | When a sample was damaged or swapped, or a true weight keeps being doubted |
| `drying_Load_save`, `drying_Load_restore` | To outlast a power cut. Save every few minutes, after each weighing, retest and taking back, and when the stage, the phase or the fault changes. Free the bytes with `drying_drop_U8List` |
| `drying_drop_Load` | At the end |

Temperatures are in tenths of a degree Celsius, humidity and moisture in tenths of a percent, and weights in grams. Times are in microseconds, as in `time(NULL) * drying_second`. Use a load from one thread at a time. out/drying.h describes each type.

## How it dries

The numbers in brackets are the default settings.

- **Stages.** The schedules are merged into one, which takes the lowest temperature and the highest humidity at each moisture. Neighboring drying stages with the same air are one stage, even in a single schedule, but a load that an earlier release saved keeps its stages. The wettest sample sets the pace, so cut samples from the wettest and thickest wood of each species. A species needn't have a sample, but **wood that's wetter than every sample will be rushed.** If the driest sample has reached a later stage that's cooler or damper, that holds the air back too. A stage has a minimum time (12 hours), which only passes while the kiln is running. A sample that turns out too wet for a stage sends the load back.
- **Moisture tests.** A test may be of any age. One that's dated more than an hour after the call is refused as a bad test, for a new load or a retest.
- **Weights.** Every sample is asked for regularly (daily), or sooner if a stage looks done. A weighing that leaves every board fresh completes a round, and the next is due one interval after the oldest of those weights. A weight is fresh for a while (2 hours), and advances one stage at most.
- **Doubts.** A weight is implausible if the board couldn't weigh that, or if its moisture moved too fast since any weight that was believed (half a point of noise, plus 5 points a day). However long the gap, it's also implausible if it's further from the board's estimate than the noise plus three days' change (15.5 points). The allowance stops growing at the earliest such change, so neither repeating it nor waiting gets it believed. Retest the board if it was true. **A slip inside the allowance is believed,** and can advance a stage and get the true weight doubted, so take it back.
- **Wrong clocks.** A weight has to be plausible at the time of its own weighing. While the clock is earlier than a board's test, or than any weight believed since, the board is allowed no further change. A weight that's doubted then doesn't stop the allowance, so it's the one kind that waiting can get believed. **A clock that's behind by less can still leave true weights doubted,** even after it's put right.
- **Sensors.** Everything is off while the air reading is missing, impossible or old (2 minutes), or if heating (30 minutes of it) hasn't moved the thermometer. It has moved when it reads half a degree above or below where it last moved to. But a fall has to be 2 degrees if the heat has been on since the step before, or if it's already stuck. Heating adds up until a move, and only a move clears that fault. So a working kiln that dips by less than 2 degrees under heat, and is slow to climb back, is called stuck too.
- **Humidifier.** It's taken to be a water mist, and may run while the kiln is too hot. Steam would add heat.
- **Evening out.** The last stage holds the humidity that you chose until every sample is in the final range. A load with no ending is then finished: everything is off, and the kiln cools closed.

## Take back or retest?

**Take a weight back when the number was wrong, and the board is as it was:** it was mistyped or misread, or was another board's, and it was believed. That costs no wood. Do it before you enter the right weight, since if that's believed too, the wrong one is out of reach. Don't do it for a slip that was doubted, or you'll take back the good weight before it. Just weigh again.

- The board's estimate and weighing time go back to what they were just before its last believed weight, however old that is.
- Weights that were doubted after it go too, and later ones are judged as if none of these had been entered. So a doubt from before it comes back.
- The board is asked for until it has a new believed weight or a retest. Meanwhile no stage ends, and the load doesn't finish.
- If the earlier estimate doesn't suit the stage or the ending, the load goes back. Taking back never moves it forward.
- It goes back by one weight only. If the board has had no believed weight since the load began, its last retest or its last taking back, the call is refused with `drying_Refusal_nothing_to_take_back`. A board that was saved by a release without this call has nothing to take back until its next believed weight.

**Retest when the board has changed, or taking back can't reach the mistake:** it lost a piece or a nail or was swapped, its moisture test was wrong, the wrong weight isn't its last believed one, or a true weight is still doubted.

## The ending

A `drying_Ending` holds these. A value outside its limits is refused as a bad ending.

| Field | Limits |
|-|-|
| `floor_moisture` | From 0% to just under the final range's minimum |
| `floor_humidity`, `conditioning_humidity` | 0 to 100% |
| `conditioning_time` | None to seven days |
| `allowed_gain` | 0 to 3 points |
| `cooling_rate` | 0.1 to 60 degrees an hour |
| `unloading_temperature` | -20 to 150 degrees |

- **Floor.** From the step where any sample is at or under the floor, until one where they're all up to the range's minimum, the humidity target is at least the floor humidity.
- **Conditioning** follows evening out, unless its time is none. It has the same target, with the conditioning humidity if that's damper. Its time counts as a stage's does, but only while the air is no more than 5 degrees and 5 points under the target.
- **Cooling** begins when that time is up, with no weighing. The humidity target is evening out's again, and the temperature target falls at your rate to the unloading temperature. The heat is off if the air is 5 degrees or more under the target.
- **Finishing.** Once a step with no fault has both the target and the air at or under the unloading temperature, each sample without a fresh weight is asked for. The load has then cooled. It finishes at a later step, when they all have one, there's no fault, and the reading is again at or under the unloading temperature. It keeps its last target. One bad low reading can't finish a hot load, but **a bad reading at that later step too still can.**
- **Going back.** In conditioning and cooling, a sample may be over the final range by the gain, if it's still dry enough for the last drying stage. One that's wetter, or under the range, sends the load back to the drying stage that suits the wettest, or to evening out if none is over the range. Both phases are then done again in full.

The two phases keep evening out's stage number, and have no minimum time. In C they're numbered after `drying_Phase_finished`, so compare phases only for equality.

**A kiln that can't get damp or cool enough never finishes.** Neither phase has a time limit. If the air stays too dry or too cold for conditioning to count, the kiln goes on working toward that target, so watch that the time left is falling. Choose an unloading temperature that the kiln can reach on a hot day.

## What's proved

- **Fresh weights.** The load moves on by one stage exactly when the minimum time is up, and every sample has a fresh, undoubted weight that shows it's ready. It goes back just as far as a wetter sample needs. An ending has its own rules, below.
- **Minimum time.** It starts again whenever the stage changes. Only a step with no air fault counts toward it, and for two minutes at most.
- **Temperature limit.** The temperature target never exceeds any species' limit, and the heat is only on when the reading is under all of them.
- **Merged schedules.** The drying stages reach the top of the final range. Each has the lowest temperature and the highest humidity that any schedule has for its moistures, within the temperature limits. In a new load, one ends just where that air changes, so a species that changes none of it adds no stage. Evening out is no hotter or drier than the stage before it.
- **Gentlest limits.** The target is no hotter or drier than any schedule allows at any sample's estimate, leaving out a schedule's stages below the top of the final range. It's exactly the gentlest of the load's stage and the later drying stages that the driest sample has reached, until an ending makes it damper or cooler. The load is never in a stage that's meant for drier wood than its wettest sample, apart from an ending's gain.
- **Relays.** They work toward the target that's reported, and each starts and stops exactly where NOTES.md says. In cooling, the heat is also off if the air is 5 degrees or more under the target.
- **Estimates.** A moisture estimate is the exact figure for the weight and the moisture test, rounded up to a tenth of a percent. No single weighing moves it by more than the noise plus three days' change.
- **Implausible weights.** Such a weight leaves the estimate as it was, and that board is asked for again. Meanwhile no stage ends, and the load doesn't finish. Unless the clock was behind, as below, waiting, repeating it or entering other bad weights never gets it believed, though it may be believed after a good weight, a retest or a taking back. A plausible weight is always believed, until the load is finished.
- **Wrong clocks.** Whatever was doubted before, no weight is believed that came too fast by the time of its own weighing. A doubt while the clock is earlier than the board's test, or than any weight believed since, changes no later verdict.
- **Weighings.** A sample is asked for in just these cases:
  - Its latest weight was doubted.
  - A weight was taken back, and it has had no believed weight or retest since.
  - It has no fresh weight, the load isn't finished, and the regular weighing is due, the stage looks done or the load has cooled.
- **Rounds.** Only a weighing that leaves every sample fresh completes a round. The next is due one interval after the oldest of those weights, or if the clock goes back to before that weight.
- **Taking back.** A board's last believed weight can be taken back once, however old it is, unless the board has been retested since or the load is finished. The board then has the estimate, weighing time and doubt that it had just before that weight, and later weights are judged as if it had never been entered. The other samples are untouched, and no stage ends until that board is weighed again.
- **Failed sensor.** Everything is off when the air reading is missing, impossible or old, or when the thermometer is called stuck by [the rule above](#how-it-dries). A fault is reported in just those cases. A stuck thermometer gets no more heat until it rises by half a degree or falls by 2.
- **Evened out.** A finished load has been through every stage for its minimum time, and each sample's estimate is in the final range, plus the gain if it has an ending.
- **Floor.** Each step switches it exactly [as above](#the-ending), and while it's on the humidity target is at least the floor's.
- **Ending.** Evening out, conditioning and cooling come in that order. Conditioning gets its whole time, counted as above. A weight, a retest or a taking back sends the load back exactly as above, and the ending then starts over.
- **Cooling.** Unless the load is sent back, the temperature target never rises from step to step. It starts at evening out's, and falls at your rate for the time counted, rounded up to a tenth, down to the unloading temperature.
- **Finishing.** A load with an ending finishes at the first step, after the one where it cooled, that has no fault, a reading at or under the unloading temperature, and a fresh, undoubted weight of every sample. The weights that ended evening out don't count again.
- **Saves.** What `save` returns is always restored, to the same load with its relays off. Bytes whose checksum is wrong are refused.
- **Refusals.** A refused call changes nothing. (A doubted weight isn't a refusal.) Calls are refused in just these cases:
  - A new load has no schedules or no samples, or a bad schedule, final range, humidity, setting, moisture test or ending.
  - A weighing, a retest or a taking back is for a finished load or an unknown sample.
  - A retest has a bad moisture test, or there's no weight to take back.
- No call changes a load's schedules, stages, settings or ending values. Every call on a load returns, apart from the aborts under "Checked at run time".

### Where the proofs stop

- They're about the Stet source, and each is about one call, or a save and its restore. They take your times, weights and moisture tests as given, and don't say that the wood will ever dry.
- **A wrong clock is only noticed if it's earlier than the board's test or a believed weight.** One that's behind by less stops the allowance too soon at a doubt. While one is ahead, a slip of up to 15.5 points can be believed.
- **Taking back restores the board, and not the whole load.** A load that the slip sent back stays back, and repeats its ending. A floor that the slip switched off stays off until a sample is down to it again.
- A stage's time counts whether or not the air has reached its target.
- A restored load knows nothing of what happened after its save. Conditioning since then is done again, the cooling target goes back to what it was, and heating on a stuck thermometer is forgotten. A program that keeps restarting from one save would heat without end, which is why it has to save every few minutes.
- A release's out/drying.h lists two `every method` claims as "not proved": that the stages and settings never change, and that only `step` moves the load on. Both are proved for each call that changes a load, and the header lists them again under those calls. A header from `stet build` lists every claim as not proved, since a build proves none.

**Only tested:** which settings are usable, and their defaults; which reason a refusal gives; that a new load begins with its floor off; that the checksum notices a flipped bit or a save that's cut short; that saves from earlier releases are still read, whatever their tests' dates, with the stages that they had and, for the first four releases, nothing to take back; that the first release's samples are judged by their last weights; the code that passes values to and from C; and the C caller.

**Checked at run time:** a `now` that's more than 18,000 years from 1970, or a setting of twice that long, aborts the program. So does running out of memory. A reading with such a time is just stale, and a moisture test is refused. `restore` checks the temperature limits and the stage of what it reads, but not that the plan is the gentlest, so don't edit a save and mend its checksum.

The library can't see a welded relay, a stuck hygrometer, a sensor that drifts, a moisture test that's wrong or dated too early, a clock that has stopped or a program that has stopped calling it. Nor can it see these failed thermometers:

- One that freezes at a reading that calls for no heat. The kiln then goes cold with no fault, while stage and conditioning time can go on counting.
- One that flickers by 2 degrees or more.
- One that flickers by half a degree or more, if the heat keeps stopping before it's called stuck, since a small fall then counts. Missing readings, restarts, very dry air or a flicker that reaches the target can each do that.
- A probe that has fallen out and follows the room. Each half degree that the room warms, or 2 that it cools, buys another half hour of heat.

The kiln still needs a thermal cutout of its own.
