# Notes

## Rules that must always hold
1. The load leaves a stage for the next, ends evening out or finishes only when fresh weights of every sample show that the wettest is ready.
2. The temperature target never exceeds the limit of any species in the load.
3. The target is never hotter or drier than any species' schedule allows at any sample's moisture. The exception is a schedule's stages below the final moisture, which is the top of the final range. Those are left out, even for a sample that has got there.
4. An implausible weight is never used, and the owner is asked to weigh that board again. Whatever was doubted before, no weight is believed that came too fast by the time of its own weighing, or that moves the board's estimate by more than the noise plus three days' change.
5. When an air sensor has failed, the heat is off. A stuck thermometer counts as failed until it rises by half a degree or falls by 2.
6. A load finishes only after evening out, with every sample in the final range. If it has an ending, full conditioning and then cooling come before the finish too, and a sample may be over the range by the allowed gain. Such a load never finishes on a failed sensor, or on a reading over the unloading temperature.
7. During cooling, the temperature target never rises, and is never lower than the owner's rate allows.
8. A weight that was taken back has no part in its board's estimate, or in which later weights are believed.
9. A refused call changes nothing.
10. A species that changes no target adds no stage.

## Other rules
README.md explains the terms. Times and allowances are the default settings.

### Stages
- A load always begins at the first stage, even if its wood is already drier.
- Every schedule is read at the moistures of all the load's samples. So if the driest sample has reached a later drying stage that's cooler or damper, that holds the air back too.
- A stage that's hotter than a species' limit is capped, and not refused.
- Neighboring drying stages with the same air are one stage, even in a single schedule. Evening out is always a stage of its own.
- Evening out keeps the last drying stage's temperature, and is never drier than that stage.
- A round of weights advances one stage at most.
- A stage's minimum time starts again whenever the stage changes, and stands still during a fault. If it's already up, weights can still advance the stage.
- A gap between steps counts toward that time for two minutes at most, so neither a power cut nor a jump of the clock uses it up.

### Weighings
- A sample is asked for while its latest weight is doubted, and after a taking back until it has a believed weight or a retest. Otherwise it's asked for just if it has no fresh weight, the load isn't finished, and a round is due, the stage looks done or the load has cooled.
- Only a weighing that leaves every sample fresh completes a round. The next is due one interval after the oldest of those weights, or if the clock goes back to before that weight.
- If nobody weighs, the kiln holds its stage and keeps asking.
- A moisture test doesn't count as a fresh weight. A retest clears a doubt, and the board is next asked for in the usual round.
- A weight has to be within the noise and the daily change of the board's test, and of every weight believed since.
- A weight outside the allowance is a sudden change. The allowance stops growing there until a weight is believed, so neither repeating it nor waiting gets it believed. After several, it stops at the earliest by the clock. An impossible weight doesn't stop it.
- If the clock is set back, weights from its future are stale, and a board is allowed no further change until the clock catches up with its test and every weight believed since, or the board is retested. A weight that's doubted meanwhile doesn't stop the allowance, so waiting can get it believed. A jump forward ages weights as if the time had passed.

### Taking back
- A board's last believed weight can be taken back once, however old it is. The board's weighing time goes back too, and any weights that were doubted after it are forgotten. The other samples are untouched.
- If a doubt that comes back had stopped the allowance, that's again stopped at the same time.
- The weight that a board goes back to is never fresh, however recent it is.
- The estimate that a board goes back to sends the load back just as a retest at that moisture would. It never moves the load forward.
- A round that the weight completed stays done.

### Sensors and relays
- Moisture is possible from 0% to 500%, air from -20 to 150 degrees, and humidity from 0% to 100%. If a hygrometer reads over 100% in saturated air, the program has to cap it, or it counts as failed.
- A thermometer has moved when it reads half a degree above or below where it last moved to. But a fall has to be 2 degrees if the heat has been on since the step before, or if it's already stuck. Heating adds up until a move.
- The heat counts as having been off at the first step after a restore.
- After a fault, the heat comes back by itself at the next good reading.
- The heat starts 1 degree under the target, the humidifier 3 points under and the vent 3 points over. Each runs until the target is reached.
- The vent also opens 3 degrees over the target. Whatever opened it, it stays open until the air is no damper than the target, and at most 1 degree over it.
- The heat pauses when the air is 10 points drier than the target, and only starts when it's within 7.
- In cooling, the heat is also off if the air is 5 degrees or more under the target.

### Endings
- The floor is switched at each step, and holds in evening out too. A doubted weight doesn't switch it, and a moisture test does.
- Conditioning and cooling keep evening out's stage number, and have no minimum time. The step that begins either counts no time toward it.
- Conditioning has evening out's target, with the conditioning humidity if that's damper. Its time counts as a stage's does, but only while the air is no more than 5 degrees and 5 points under the target. Hotter or damper air counts, by however much.
- Cooling begins when that time is up, with no weighing, or straight after evening out if the time is none. Its humidity target is evening out's.
- The cooling target starts at evening out's, and is rounded up to a tenth. Its time counts as a stage's does. It falls whether or not the air keeps up, and stays put if it began under the unloading temperature.
- A load has cooled once a step with no fault has both the target and the air at or under the unloading temperature. That may be the step that begins cooling. It stays cooled, unless it's sent back.
- It finishes at the first later step that has no fault, a reading at or under that temperature, and a fresh, undoubted weight of every sample. Until then, each board is asked for again whenever its weight goes stale.
- The weights that ended evening out don't count again. One from conditioning or cooling counts for as long as it's fresh.
- A finished load stays finished, and keeps its last target.
- In conditioning and cooling, a sample that's over the final range also has to be dry enough for the last drying stage. One that isn't, or is over the allowed gain or under the range, sends the load back to the drying stage that suits the wettest, or to evening out if none is over the range. The gain is then no longer allowed, and the load repeats that stage's minimum time and its whole ending.

### Refusals
- A new load is refused if it has no schedules or no samples, or a bad schedule, final range, humidity, setting, moisture test or ending. A bad ending is the reason given only if nothing else is wrong.
- A schedule is bad if it has an impossible number, its stages don't get drier, or it stops short of the final moisture.
- A moisture test is bad if its numbers are impossible, or it's dated more than an hour after the call. It's accepted however old it is.
- An ending is bad unless it has a floor from 0% to just under the final range, humidities from 0 to 100%, a conditioning time from none to seven days, a gain from 0 to 3 points, a cooling rate from 0.1 to 60 degrees an hour, and an unloading temperature from -20 to 150 degrees. So a load whose final range starts at 0% can't have one.
- A weighing, a retest or a taking back is refused for a finished load, and then for an unknown sample. A retest is also refused for a bad test, and a taking back if the board has had no believed weight since the load began, its last retest or its last taking back. A doubted weight isn't a refusal.
