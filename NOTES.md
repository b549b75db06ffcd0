# Notes

## Rules that must always hold
1. The load leaves a stage for the next, ends evening out or finishes only when fresh weights of every sample show that the wettest is ready.
2. The temperature target never exceeds the limit of any species in the load.
3. The target is never hotter or drier than any species' schedule allows at any sample's moisture. The exception is a schedule's stages below the final moisture, which is the top of the final range. Those are left out, even for a sample that has got there.
4. An implausible weight is never used, and the owner is asked to weigh that board again. Whatever was doubted before, no weight is believed that came too fast by the time of its own weighing, or that moves the board's estimate by more than the noise plus three days' change.
5. When an air sensor has failed, the heat is off. A stuck thermometer counts as failed until it rises by half a degree or falls by 2.
6. A load finishes only after evening out, with every sample in the final range. If it has an ending, full conditioning and then cooling come before the finish too, and a sample may be over the range by the allowed gain. Such a load never finishes on a failed sensor, or on a reading over the unloading temperature.
7. During cooling, the temperature target never rises, and is never lower than the owner's rate allows.
8. A weight that was taken back has no part in its board's estimate, or in which later weights are believed.
9. A refused call changes nothing.
10. A species that changes no target adds no stage.

## Other rules
- A load always begins at the first stage, even if its wood is already drier.
- A species needn't have a sample. Every schedule is read at the moistures of all the load's samples.
- A stage that's hotter than a species' limit is capped, and not refused.
- A load is refused if any of its schedules stops short of the final moisture. Stages below that moisture are left out, even for a sample that has got there.
- Evening out keeps the last drying stage's temperature, and is never drier than that stage. It has no time limit, so a humidity that can't bring the wood into range never finishes.
- A moisture test doesn't count as a fresh weight. It's accepted however old it is.
- A repeated implausible weight stays doubted. The allowance stops growing at a sudden change, so a slip that's left overnight may need a retest. After several since the last believed weight, it stops at the earliest by the clock.
- A round that an earlier release completed is still dated by its last weight, until the next one is complete.
- If nobody weighs, the kiln holds its stage and keeps asking.
- Moisture is possible from 0% to 500%, air from -20 to 150 degrees, and humidity from 0% to 100%. If a hygrometer reads over 100% in saturated air, the program has to cap it, or it counts as failed.
- The heat starts 1 degree under the target, the humidifier 3 points under and the vent 3 points over. Each runs until the target is reached.
- The vent also opens 3 degrees over the target. Whatever opened it, it stays open until the air is no damper than the target, and at most 1 degree over it.
- The humidifier is a mist, so it may run while the kiln is too hot.
- The heat pauses when the air is 10 points drier than the target, and only starts when it's within 7.
- After a sensor failure, the heat comes back by itself at the next good reading.
- The heat counts as having been off at the first step after a restore, so a fall of half a degree is then a move, unless the thermometer is stuck.
- A stage's minimum time stands still while an air sensor has failed. If it's already up, weights can still advance the stage.
- A gap between steps counts toward that time for two minutes at most, so neither a power cut nor a jump of the clock uses it up.
- A load that the first release saved starts its stage's minimum time again when it's restored. The first four releases can't read today's saves.
- An earlier release's save may hold a test that's dated further ahead than an hour. That board is allowed only the noise until that date, or until a retest.
- If the clock is set back, weights from its future are stale, and a board is allowed no further change until the clock catches up with its test and every weight believed since, or the board is retested. A weight that's doubted meanwhile doesn't stop the allowance, so waiting can get it believed. A jump forward ages them as if the time had passed.
- An earlier release saved only the time of a board's first sudden change. If the clock was behind then, the allowance grows until the next one after the upgrade.
- A weight that the first release believed before the time of the board's test counts as made at that time.
- A `now` or a setting that's out by thousands of years may abort the program.
- A retest clears a doubt, and the board is next asked for in the usual round.
- A load whose final range starts at 0% can't have an ending, since no floor is under that. If a load has something else wrong besides its ending, that's the reason given.
- The floor holds in evening out too. A doubted weight doesn't switch it, and a moisture test does.
- Air that's hotter or damper than the target counts toward conditioning, by however much.
- The step that begins conditioning or cooling counts no time toward it.
- The cooling target falls whether or not the air keeps up, so the vent opens if the air lags by 3 degrees.
- A load may have cooled at the step that begins cooling.
- A load that has cooled stays so, unless it's sent back. While warm air or a failed sensor keeps it from finishing, each board is asked for again whenever its weight goes stale.
- A weight from conditioning or cooling counts toward finishing for as long as it's fresh.
- A load that's sent back from conditioning or cooling serves the stage's minimum time again, even in evening out. The gain is no longer allowed, so one board that's too dry sends it back to drying if another is over the range.
- A doubt that a weight had cleared comes back when that weight is taken back. If it had stopped the allowance, that's again stopped at the same time.
- The weight that a board goes back to is never fresh, however recent it is. So no stage ends, and the load doesn't finish, until that board is weighed again.
- The estimate that a board goes back to sends the load back just as a retest at that moisture would.
- Taking back undoes nothing else that the weight led to. A load that it sent back stays back, a round that it completed stays done, and a floor that it switched stays so until the estimates switch it again.
- A finished load stays finished, and refuses weights, retests and taking back.
