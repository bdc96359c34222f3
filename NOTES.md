# Notes

## Open questions about the spec
None.

## Rules that must always hold
1. My batch never leaves a step until the step's minimum time has passed, and its last three accepted gravity readings are within the schedule's tolerance of one another.
2. Unless I send `NEXT`, my batch never leaves a step, or finishes, while a condition that I gave that step is unmet. Once they all hold at a reading, along with rule 1, it moves on by one step. A condition never lets a step end sooner than it would without it.
3. One `NEXT` ends one step at most, and only of the batch that I named. If it names a step, it never ends any other, however often or late it arrives. One that's refused changes nothing.
4. My batch takes every step of its schedule, and only the last one finishes it.
5. The target that my controller is sent never moves faster than the step's ramp rate per hour, whichever reply carries it. Only `HOLD` moves a target, the rate is measured between those moves, and `STALE` repeats exactly the target in force.
6. My controller is never told to hold a temperature outside the range of my schedule.
7. A repeated or late reading changes nothing.
8. Nothing that's done to another batch changes mine.
9. After a restart or a power cut, my batch has the same step, elapsed time, target, readings, conditions, steady time and rested time as before, so a `NEXT` that got `OK` still stands.
10. While the disk works, every step change and finish is logged once, even as the server is stopping.
11. While readings are being answered `RETRY`, `STATUS` tells me so.
12. A server with 1 GB or more keeps running with 64 full batches, and after SIGTERM another build opens them as they were. With less it may refuse readings and loads, but it still keeps running, and still upgrades.

## Other rules
**Steps**
- A step's last three readings may be any distance apart. The reading that ends a step belongs to that step, and counts for nothing in the next.
- A step doesn't wait for its target to reach the goal, so without `rest` it can end before the beer gets there. The next ramp starts from wherever the target has got to.
- A step's time starts when the batch is loaded or moves on, even if its controller is silent.
- The clock is saved at each accepted reading, at each `LOAD` or `NEXT` that gets `OK`, and every ten seconds, and reports show the saved time. So while the disk works, a report is up to ten seconds behind, and a restart adds up to that much to a step.

**Targets**
- When `NEXT` starts a step, the old ramp's time since the last reading is dropped.
- A reading's target is in force once the reading is saved, even if its `HOLD` is lost or the reply was `RETRY`.
- Each move is rounded down to 0.0001 °C, and what's rounded off counts toward the next. So one move can be up to 0.0001 °C more than its own time allows, but that never adds up.
- One reply makes up for a silence by at most an hour's ramp. At 1 °C an hour, a controller that's back after two hours can get `STALE` with its old 18, and then `HOLD` 19 at once. A controller that reports less than hourly ramps more slowly.

**Readings**
- A finished batch that's full goes on pushing its oldest readings out.
- Two readings that are sent in a burst may be taken out of order, even if they arrive in order. The earlier one then gets `STALE`, and isn't kept.
- A controller's last sequence number outlasts its batch, and nothing ever lowers it. So a controller that has sent the largest one needs a new name.
- A rejected reading doesn't use up its number, so a late one with a higher number can count toward the controller's next batch.
- A reading with several bad numbers gets the error of the leftmost, even if its controller has no batch.
- Anyone who can reach the UDP port can speak for any controller, or fill the log, which gets a line for each rejected reading.

**The brewer**
- `NEXT` goes by the clock when it arrives. So it can work while `STATUS`, which is up to ten seconds behind, still says `waiting_for_time`.
- The step in `NEXT` is written in digits alone, so `02` is step 2, and `+1` gets `bad_arguments`. A number past the last step gets `wrong_step`, however large it is.
- `NEXT` goes by a batch's name and its step's number. So once a batch is removed and its name is loaded again, a late `NEXT` is for the new batch.
- A schedule can't be edited, so remove the batch and load it again.
- A `LOAD` gets the error of its leftmost bad step. Within a step, `bad_step` comes first, and then the leftmost bad value, be it a condition's or not.
- Until some reading gets `RETRY`, a failing disk can make `STATUS` get `ERR try_later`. `READINGS` can get that afterward too.
- When memory is short, `READINGS` waits up to a minute for room, and then gets `ERR try_later` and its connection is closed. It doesn't wait if the client has closed its sending side. `NEXT` and `REMOVE` still work when readings are refused for lack of memory.
- The brewer may have 16 connections. One is closed after ten idle minutes.
- A shutdown waits for the changes that are being saved, so a slow disk delays it.
