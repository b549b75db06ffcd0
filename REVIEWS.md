# Reviews

## 2027-01-08, at 34bfcee

Two bugs, both after a weighing made while the clock was wrong. I found none in taking back.

**Tried,** through the released C library:
- The ticket's seven cases, and the gaps that README.md and NOTES.md name.
- 3,000 random loads, with mixed schedules, endings, retests, restarts and clocks set back. Some 100,000 verdicts and 11,000 takings back matched a separate logbook model.
- Saves written by builds of all four earlier releases. They all opened, and with nothing taken back, the fourth release gave the same answers as this one.
- 4,865 saves that were cut short, flipped, doubled or blank, which were all refused. Another 200,000, edited and given a good checksum, caused no crash.
- 100 species with 10,000 boards, where a round of weights takes 0.1 s. With 100,000 boards it takes 36 s, but no kiln has that many.

The cases below have the default settings and one species, limited to 55 C: 40 C and 80% down to 30% moisture, 50 C and 60% down to 20%, then 60 C and 40% down to 10%. The final range is 10 to 12%, with 68% for evening out. An ending, if there is one, is that of hosts/c/kiln.c.

### Bugs

In both, the load begins in 2027 with one board, tested at hour 0 at 2680 g and 34.0%. It's stepped each minute until hour 24, with readings of 40 C and 80%.

**1. After a clock that ran ahead is put right, a loss of 15 points in five minutes is believed, and advances the stage.**
- Input: at hour 24, 2640 g is believed as 32.0%. The clock jumps 30 days ahead, and a mistyped 2064 g is doubted. The clock is put right. At 24 h 5 min, enter 2340 g (17.0%), and step a minute later.
- Right answer: a sudden loss, and the load stays in stage 0. README.md allows half a point plus 5 points a day since any believed weight, and SPEC.md says that an implausible weight prompts another weighing. That's what happens if the doubted 2064 g is left out.
- What it did: believed 17.0%, and went to stage 1, at 50 C and 60%, with no weighing wanted. The true 2640 g was then doubted.

**2. A true weight that's entered while the clock is behind gets the board's true weights doubted, even after the clock is put right.**
- Input: save at hour 24, and restore with the clock at 0 (1970), as after a power cut. A step asks for the board, and its true 2640 g (32.0%) is doubted, as NOTES.md says. Put the clock right. Enter 2640 g at hour 25, and 2668 g (33.4%) at hour 72.
- Right answer: both are believed. NOTES.md says that a board is allowed no further change "until the clock catches up", and it has. Its other rule, that a repeated implausible weight stays doubted, might excuse the first answer. But 2668 g is a new weight, 0.6 points from the test after three days, and would have been plausible at the true time of the doubt too.
- What it did: doubted both as sudden losses, and had nothing to take back. That leaves a retest, which costs an offcut, for each board that was weighed. (A board that has an earlier believed weight can be freed by taking that good weight back.)

### For the owner to decide

Each of these follows the rules as they're written, but could cost wood. I saw each one.

1. **A slip that's taken back still sends the load back.** A load has cooled to 35 C. A board at 12.0% is mistyped as 14.0%, which is taken back and entered as 13.0%, all before the next step. That step heats toward 55 C and 40%, and the whole ending has to be done again, though you said that too much conditioning does harm.
2. **It leaves the floor off too** (the open question in NOTES.md). With the floor on, a board at 9.0% is mistyped as 10.0% for one step. After the taking back, the humidity target stays at 40% and not 50%.
3. **A slip can finish a load for good.** In evening out, with no ending, a board at 8.0% is mistyped a day later as 10.8%. The next step finishes the load, and taking back is refused.
4. **A slip that's entered twice can't be undone.** After 2580 g twice at hour 24, taking back returns the slip's own 29.0%, and the true 2640 g is doubted.
5. **Taking back can get a doubted weight believed.** After 2640 g at hour 24, 2480 g at hour 48 is doubted, as if a corner had broken off. Take back and enter it again, and it's believed as 24.0%, and advances the stage.
6. **Or it can get a true one doubted.** At hour 1, 2200 g is doubted, and 2670 g is believed and taken back. The doubt returns, so 2640 g at hour 24 needs a retest.
7. **The allowed gain can be implausible.** With a gain of 3 points, a board goes from 12.0% to 14.8% over the ten hours of conditioning and cooling. That's a sudden gain, and stays so, which holds the load.
8. **A thermometer that freezes near the target is never called stuck,** since the heat doesn't come on. At 39.5 C in stage 0, a week passed with no heat and no fault. At 54.5 C, all six hours of conditioning counted with no heat.
9. **Stages count in any air.** With the air at 25 C and 20% throughout, a board at 11.0% was called evened out and finished after 48 hours, and the heat never ran.
10. **A schedule's stages under the final moisture are ignored.** With one of 55 C and 40% down to 12%, then 45 C and 70% down to 6%, a board at 9.0% gets 55 C and 40%. Rule 3 in NOTES.md reads as if it wouldn't.
11. **A jump of the clock can stop a working kiln.** The heat has run for a minute from 25.0 C, and the clock jumps an hour ahead. The thermometer is called stuck, and in a room that stays at 25.0 C, it still is a day later.
12. **An old save repeats what came after it.** Five hours of conditioning were owed again. Restoring one save every 20 minutes heated a dead thermometer all day.
13. **A flicker of half a degree goes unseen if readings drop out.** At 25.0 and 25.5 in turn, with one reading in 20 missing, the heat ran for 1,368 minutes of a day.

These are as you've already settled them: a flicker of 2 degrees got heat all day, a probe that followed the room got 715 minutes, a species with no sample was taken to 55 C and 40%, and a slip left overnight got the next day's true weight doubted.

## 2027-01-08, second review, at 8626b75

Two small bugs. Neither gives the wood harsher air than a schedule allows. The two bugs above are still open.

**Tried,** through the released C library, where the first review didn't look:
- 10,000 random loads with extreme settings, schedules and endings, and species shuffled or listed twice. Every field of 3.4 million steps and of the reports matched a separate model. The model follows the code on where stages end and when a round is due, which is where the bugs are.
- 60 simulated kilns with lagging heaters, day and night, a noisy scale and nobody weighing after hours. All of them finished, with every board in range.
- Valgrind on a C++ caller with four threads, refused loads, null and unaligned input, and arguments freed after each call. It found no leak, bad access or race.
- README.md's build commands, and every earlier hosts/c/kiln.c, which still compiles and prints what it did.

The cases have the first review's settings, species and ending, unless they say otherwise.

### Bugs

**1. A species that changes no target still adds stages, and can throw away a conditioning.**
- Input: add a hardier species, limited to 80 C: 60 C and 40% down to 25%, 70 C and 35% down to 12.5%, then 80 C and 30% down to 8%. The first species is at least as gentle at every moisture. One board is tested at 2240 g and 12.0%, and weighs that whenever it's asked for. Step each minute, with readings at the target.
- Right answer: the same four stages as without it. README.md says that "the merged schedule has no more stages than it needs".
- What it did: made six, with 50 C and 60% twice in a row, and then 55 C and 40% twice. Each took its 12 hours and a round of weights, so the load finished at hour 72 and not 48.
- With the ending, 2260 g (13.0%) at minute 330 of conditioning sent the load back to drying, with the whole ending to do again. That's inside the allowed gain, and both schedules allow 55 C and 40% at 13.0%. Without the hardier species, conditioning carried on.

**2. Weighing one board early can halve how often the others are asked for.**
- Input: set `weight_fresh_for` to 24 hours, which is allowed, and leave `weigh_every` at 24. Boards A (2680 g, 34.0%) and B (2660 g, 33.0%) are tested and weighed at hour 0. Weigh A unasked at hours 23, 47, 71 and so on, and B whenever it's asked for. Step each minute.
- Right answer: B is asked for daily. README.md says "Every sample is asked for regularly (daily)", and drying.h calls `weigh_every` "How often to ask for every sample to be weighed".
- What it did: asked for B only at hours 47, 95, 143 and 191, so a thin board could be at the floor for an extra day unseen. With the default settings the delay is two hours at most: A at hour 1 put B off until hour 25.

### For the owner to decide

These are new, and follow the rules as they're written. I saw each one.

1. **The slow kiln that you said has no fault is called stuck, depending on where it starts.** It gains a tenth for each five minutes of heat, and loses a tenth for each five without, as in case 3 of your thermometer ticket. From 25.0 C it never has a fault. From 25.4 C it's called stuck at minute 810, just after rising steadily from 39.0 to 39.6 C under heat, since it had last "moved" at 39.4. Everything was off for 20 hours of three days. Six of the ten starts from 25.0 to 25.9 C do this. README.md only warns of a kiln that dips under heat. (With dips and weak heaters too, 35 of my 60 kilns had a sound thermometer called stuck.)
2. **One bad reading can finish a hot load.** The cooling target is down to 35 C, but the air is still at 56 C. One reading of 0.0 C makes the load cooled for good. After a round of weights it was finished with the air at 56 C, when opening the door could crack it.
3. **A mistyped retest is never doubted.** A board at 34.0% is retested at the same 2680 g, with 14.0% typed for 34.0%. Its true weights are then believed, and a day later it's at 55 C and 40%.
4. **A slip that ends evening out still counts after it's taken back.** A board that's really at 13.0% is mistyped as 12.0%, and conditioning begins. Take that back and enter 13.0%: the load carries on, and finishes at 13.0%. Without the slip, it goes back to drying.
5. **One gram can undo evening out.** A board at 12.0% weighs 2241 g and not 2240 g, well inside the noise. The load goes back to 40% humidity for 12 hours, even if it's weighed at 2240 g a minute later.
6. **A stuck hygrometer dries the air without limit.** At a steady 90%, the vent stayed open for a week, with heat, no mist and no fault. In a simulated kiln, the real humidity fell to 19% within two days. SPEC.md says that a failed air sensor turns off the heat.
7. **A runaway heater raises no fault.** At 90 C, with a limit of 55 C, the vent opened and all six hours of conditioning counted. At 150.1 C the reading is a fault, which shuts the vent. So does a humidity of 100.1%.
8. **A stopped clock hides a dead thermometer.** With the same `now` and 25.0 C at 1,440 steps, the heat was on at all of them.
9. **A test dated a year early excuses a slip.** Twelve hours after a test of 34.0%, 2380 g was believed as 19.0%, and advanced the stage.

The first review's bug 2 has a way out that costs no offcut: enter the board's original test again as a retest, with its original date. The true 2640 g was then believed.
