# Reclaimed Timber Drying Guide

This library helps a kiln program in C to dry a mixed load of salvaged boards without cracking them. Your program keeps the sensors, the relays and the clock, and reports air readings and the weights of a few boards. The library tells it when to heat, vent, humidify or weigh again. Read its [limits](#limits) before you trust wood to it.

## How a load is dried

Wood's **moisture** is the weight of its water, as a percentage of its oven-dry weight. You choose a few **sample boards**, and give each a **moisture test**, which is its weight at a time when its moisture was measured, as by oven-drying an offcut. From then on, the library **estimates** a sample's moisture from its weight.

Each species has a temperature limit and a **schedule**, which is a list of **stages** such as "40 C and 80% humidity, down to 30% moisture". The library merges the schedules by taking the lowest temperature and the highest humidity at each moisture. The air that it's aiming for is the **target**.

The library asks for a **round** of weights every day, or sooner if a stage looks done. A weight is **fresh** for two hours. A stage ends when it has had its **minimum time** of 12 hours, and fresh weights show that even the wettest sample is ready. If a sample turns out too wet for its stage, the load goes back.

The last stage is **evening out**. It holds a humidity that you choose until every sample is in your **final range** of moisture. The load is then finished, and everything is off. But you can give a load an **ending**, which adds three things:

- A **floor** protects thin boards. Once any sample is down to the floor's moisture, the humidity target is at least the floor's, until every sample is back up to the final range.
- **Conditioning** follows evening out, and relieves the wood's stress with damp air for a set time. From then on, a sample may be over the final range by an **allowed gain**.
- **Cooling** then lowers the target at your rate to an **unloading temperature**. Once the air is there too, the load has **cooled**, and it finishes on fresh weights and a second cool reading.

Everything is off during a **fault**, which lasts while the air reading is missing, impossible or over two minutes old, or the thermometer is **stuck**. It's called stuck when 30 minutes of heating haven't moved it, and stays so until it rises by half a degree or falls by 2.

The times and rates on this page are the default settings. [NOTES.md](NOTES.md) has the rules that must always hold, and the finer points.

## An example

This program dries one board, in a pretend kiln whose air is always on target. Its schedule is made up, so don't dry wood by it. Temperatures are in tenths of a degree Celsius, humidity and moisture in tenths of a percent, weights in grams, and times in microseconds, as in `time(NULL) * drying_second`.

```c
#include "drying.h"
#include <stdio.h>

int main(void) {
  // 40 C and 80% humidity down to 30% moisture, and then 50 C and 60% down to 10%.
  drying_Stage stages[] = {{{400, 800}, 300}, {{500, 600}, 100}};
  drying_Schedule species = {.temperature_limit = 550, .stages = {.data = stages, .size = 2}};
  drying_MoistureTest board = {.weight = 2680, .moisture = 340, .weighed_at = 0};
  drying_Finish finish = {.min_moisture = 100, .max_moisture = 120, .humidity = 680};
  drying_Settings settings = drying_Settings_defaults();
  drying_LoadOrBadLoad begun = drying_Load_new((drying_ScheduleSlice){&species, 1},
      (drying_MoistureTestSlice){&board, 1}, &finish, &settings, 0);
  if (begun.kind != drying_LoadOrBadLoad_ok) return 1;

  drying_Load *load = &begun.ok;
  drying_Instructions next = {.stage = -1, .target = {400, 800}};
  for (drying_Moment now = 0; next.phase != drying_Phase_finished; now += drying_minute) {
    int hour = now / drying_hour, stage = next.stage;
    drying_AirReadingOrNone air = {true, {.climate = next.target, .taken_at = now}};
    next = drying_Load_step(load, air, now);  // A real kiln now sets its relays to next.equipment.
    if (next.stage != stage || next.phase == drying_Phase_finished) {
      printf("hour %3d: %.1f%% moisture, %s at %.0f C and %.0f%%\n", hour,
             drying_Load_report(load, 0, now).value.moisture / 10.0,
             next.phase == drying_Phase_finished ? "finished" : "new stage",
             next.target.temperature / 10.0, next.target.humidity / 10.0);
    }

    // The board loses 2 g an hour, until it's down to 2220 g.
    int grams = hour < 230 ? 2680 - 2 * hour : 2220;
    if (next.weighings_wanted > 0) drying_Load_weigh(load, 0, grams, now);
  }

  drying_drop_Load(load);
}
```

Save it as example.c in this folder, and then build and run it:

```sh
stet release drying.stet --lib c -o out
cc -O2 -iquote out example.c out/libdrying.a -pthread -lm -o out/example
out/example
```

It prints this:

```text
hour   0: 34.0% moisture, new stage at 40 C and 80%
hour  48: 29.2% moisture, new stage at 50 C and 60%
hour 240: 11.0% moisture, new stage at 50 C and 68%
hour 252: 11.0% moisture, finished at 50 C and 68%
```

[hosts/c/kiln.c](hosts/c/kiln.c) is a fuller caller to start from, with two species, an ending and mistyped weights. It's built in the same way.

## The calls

| Call | When to make it |
|-|-|
| `drying_Load_new` or `drying_Load_new_with_ending` | Call one to begin a load. |
| `drying_Load_step` | Call it at least once a minute with the air reading, and set the relays to what it returns. |
| `drying_Load_report` | Call it to get a sample's estimate, and to learn whether to weigh it now. |
| `drying_Load_weigh` | Call it when a sample has been weighed. |
| `drying_Load_take_back` | Call it when a wrong weight was believed. |
| `drying_Load_retest` | Call it to give a sample a new moisture test. |
| `drying_Load_save` | Call it every few minutes, after each of the three calls above, and when the stage, phase or fault changes. Free the bytes with `drying_drop_U8List`. |
| `drying_Load_restore` | Call it to carry on from a save after a power cut. |
| `drying_drop_Load` | Call it to free a load. |

The header out/drying.h describes each type. Use a load from one thread at a time. Phases aren't numbered in the order that they happen, so compare them only for equality.

## When a weight is wrong

A board's moisture may change by half a point of **noise**, plus 5 points a day, and by at most three days' worth at one weighing. That's its **allowance**. A weight outside it is a **sudden change**. Such a weight is **doubted**, and so is one that the board couldn't have. The estimate then stays as it was, and the board is asked for again.

**Take a weight back** if it was believed, but was a **slip** such as a typing mistake. The board goes back to its estimate from before that weight. Do it before you enter the right weight, since only the last believed one can be taken back. Don't do it for a slip that was doubted, or you'll take back the good weight before it.

**Retest a board** if it has lost a piece or been swapped, its test was wrong, taking back can't reach the slip, or a true weight keeps being doubted.

## What's proved and what's only tested

The compiler proves these of the Stet source, for every input. Each is about one call, or a save and its restore. They take your times, weights and tests as given, and don't say that the wood will ever dry.

- **Temperature limit.** The target never exceeds any species' limit, and the heat is only on when the reading is under all of them.
- **Gentlest limits.** The target is no hotter or drier than any schedule allows at any sample's estimate, leaving out stages below the top of the final range. It's no gentler than the stages and the ending ask for. In a new load, a stage ends just where the merged air changes.
- **Fresh weights.** A stage ends exactly when it has had its minimum time, and every sample has a fresh, undoubted weight that shows it's ready. The load goes back just as far as a sample needs.
- **Estimates.** Each is the exact figure, rounded up to a tenth of a percent.
- **Implausible weights.** A weight is believed just if it's possible and inside the allowance. No wait or other bad weight gets a doubted one believed, unless it was doubted with the clock earlier than the board's test or a believed weight.
- **Weighings.** Samples are asked for, and rounds are completed, exactly when NOTES.md says.
- **Taking back.** The board has the estimate and the doubt that it had before, and later weights are judged as if that one had never been entered. No stage ends until the board is weighed again.
- **Failed sensor.** A fault is reported exactly when there is one, and everything is then off.
- **Relays.** Each starts and stops exactly where NOTES.md says.
- **Floor.** It's switched exactly as above, and holds the humidity target up while it's on.
- **Ending.** Evening out, the whole of conditioning and cooling come in that order. The cooling target falls at your rate, and never rises unless the load goes back.
- **Finishing.** A finished load has been evened out, and each estimate is in the final range, plus any allowed gain. A load with an ending never finishes on a fault, on a reading over the unloading temperature, or at the step where it cooled.
- **Saves.** A save is always restored to the same load, with its relays off. One with a wrong checksum is refused.
- **Refusals.** A call is refused exactly when NOTES.md says, and then changes nothing. No call changes a load's schedules, stages, settings or ending values. Every call returns, apart from the aborts under "Limits".

These are only tested:

- The tests check which settings are usable, their defaults, which reason a refusal gives, and that a new load begins with its floor off.
- They check that the checksum notices a flipped bit or a save that's cut short, and that earlier releases' saves open and behave as the last section says.
- They run the code that passes values to and from C, the C caller and the example above.

`stet prove --thorough` runs the proofs, and `stet test --thorough --scripts` runs the tests. A release's header lists two `every method` claims as "not proved", but lists them again as proved under each call that they apply to. A header from `stet build` lists every claim as not proved, since a build proves none.

## Limits

**The kiln needs a thermal cutout of its own.** The library can't see a welded relay, a sensor that drifts, or a program that has stopped calling it.

### Sensors and equipment

- A runaway heater raises no fault up to 150 C. The vent opens, but that air counts toward conditioning. Above 150 C the reading is a fault, which shuts the vent.
- A stuck hygrometer raises no fault. If it reads too damp, the vent stays open and dries the air without limit.
- A thermometer that freezes at a reading that calls for no heat is never called stuck. The kiln goes cold, while stage and conditioning time can go on counting.
- A dead thermometer keeps getting heat if it flickers by 2 degrees. Half a degree is enough if the heat keeps stopping, as it does for missing readings, restarts, very dry air or a flicker that reaches the target.
- A probe that has fallen out gets another half hour of heat whenever the room warms by half a degree, or cools by 2.
- A sound kiln that warms slowly can be called stuck, whether or not it dips under heat first. So can one whose clock jumps ahead under heat.
- Two bad low readings can finish a hot load.
- The humidifier is taken to be a water mist, and may run while the kiln is too hot. Steam would add heat.

### Stages and endings

- **Wood that's wetter than every sample will be rushed.** A species needn't have a sample, so cut samples from the wettest and thickest wood of each.
- A stage's time counts whether or not the air has reached its target.
- A schedule's stages below the top of the final range are ignored, even if they're gentler.
- One gram over the final range undoes evening out. The load goes back to drying for a whole minimum time, even if the next weight is in range.
- **A kiln that can't get damp or cool enough never finishes,** since evening out, conditioning and cooling have no time limit. Watch that the conditioning time left is falling, and choose an unloading temperature that the kiln can reach on a hot day.
- A true gain within the ending's allowed gain can still be doubted as too fast, which holds the load.

### Weights and moisture tests

- **A slip inside the allowance is believed.** It can advance a stage, and get the true weight doubted.
- A slip can finish a load for good, since a finished load refuses weights, retests and taking back.
- A slip that's believed twice can't be undone by taking back.
- The allowance stops growing at a sudden change, so a doubted slip that's left overnight can get the next true weight doubted.
- A mistyped retest is never doubted, and nor is a wrong first test. A test that's dated too early can excuse a slip.
- Taking back restores the board, and not the whole load. A load that the slip sent back stays back, and repeats its ending. A floor that the slip switched stays so until the estimates switch it again. If the slip ended evening out, the ending carries on while the board is within the allowed gain.
- Taking back a good weight can get a later, doubted one believed. It also brings back any doubt that the weight had cleared, which can get true weights doubted.

### Clocks, saves and aborts

- A wrong clock is only noticed if it's earlier than a board's test or a believed weight. One that's behind by less can leave true weights doubted, even after it's put right. Entering the board's first test again as a retest, with its date, can free it without a new offcut.
- While the clock is ahead, a slip of up to 15.5 points can be believed. While it's stopped, a dead thermometer gets heat without end.
- A restored load knows nothing of what happened after its save. It repeats that conditioning and cooling, and forgets that heating on a stuck thermometer. So a program that keeps restarting from one save can heat without end.
- Restoring checks the temperature limits and the stage, but not that the stages are the gentlest. So don't edit a save and mend its checksum.
- A `now` that's more than 18,000 years from 1970, or a setting of twice that long, aborts the program. So does running out of memory. A reading with such a time is just stale, and a moisture test is refused.
- A round's time grows with the square of the number of samples. It has been measured at 0.1 seconds for 10,000, and 36 seconds for 100,000.

## Earlier releases

Saves from all five earlier releases still open, whatever the dates of their moisture tests. The first four releases can't read today's saves.

- A load keeps the stages that it was saved with, even if neighbors have the same air.
- A round that was already complete stays dated by its last weight, until the next one is complete.
- A saved test may be dated more than an hour ahead. That board is allowed only the noise until that date, or until a retest.
- Only the time of a board's first sudden change was saved. If the clock was behind then, the allowance grows until the next sudden change.
- A board from the first four releases has nothing to take back until its next believed weight.
- A load from the first release starts its stage's minimum time again, and its samples are judged by their last weights alone. A weight that it believed before the time of the board's test counts as made at that time.
