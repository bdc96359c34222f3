# Notes

## Open questions about the spec
None.

## Rules that must always hold
1. My batch never leaves a step before the step's minimum time has passed.
2. My batch never leaves a step until the last three accepted gravity readings are within the schedule's tolerance of one another.
3. The target that my controller is sent never moves faster than the step's ramp rate per hour, whichever reply carries it. Only `HOLD` moves a target, the rate is measured between those moves, and `STALE` repeats exactly the target in force.
4. A repeated or late reading changes nothing.
5. After a restart or a power cut, my batch has the same step, elapsed time, target, readings, conditions, steady time and rested time as before.
6. My controller is never told to hold a temperature outside the range of my schedule.
7. My batch takes every step of its schedule, and only the last one finishes it.
8. Nothing that's done to another batch changes mine.
9. My batch never leaves a step, or finishes, while a condition that I gave that step is unmet, unless I send `NEXT` for it. Once they all hold at a reading, along with the time and gravity of rules 1 and 2, it moves on by one step.
10. A condition never lets a step end sooner than it would without it.
11. One `NEXT` ends one step at most, and only of the batch that I named. One that's refused changes nothing.
12. A `NEXT` that got `OK` still stands after a restart or a power cut.
13. A `NEXT` that names a step never ends any other step, however often or late it arrives.
14. While the disk works, every step change and finish is logged once, even as the server is stopping.
15. While readings are being answered `RETRY`, `STATUS` tells me so.
16. A server with 1 GB or more keeps running with 64 full batches, and after SIGTERM another build opens them as they were. With less it may refuse readings and loads, but it still keeps running, and still upgrades.

## Other rules
**Steps**
- "Its last three" readings are the step's. Readings from an earlier step don't count, so a step with no minimum time still takes three readings, even with `NEXT`. The reading that ends a step belongs to that step, and adds nothing to the next one's steady or rested time.
- The three readings may be any distance apart. Frequent ones nearly always agree, so it takes `steady` or `below` to make such a step wait for the beer.
- `NEXT` never skips a step's minimum time or its three readings that agree. So a batch stays stuck if its controller dies before those readings, or if its minimum time was mistyped.
- A step doesn't wait for its target to reach the goal, so without `rest` it can end before the beer gets there. The next ramp starts from wherever the target has got to.
- The last step ends by the same rule as the others. The batch is then `finished`, and goes on taking readings and holding that step's target until it's removed.
- A step's time starts when the batch is loaded or moves on, even if its controller is silent.
- Time doesn't count while the server is down. A shutdown waits for the changes that are being saved, so a slow disk delays it.
- The clock is saved at each accepted reading, at each `LOAD` or `NEXT` that gets `OK`, and every ten seconds, and reports show the saved time. So while the disk works, a report is up to ten seconds behind, and a restart adds up to that much to a step.

**Targets**
- The first ramp starts at the temperature that the brewer gives with the schedule, and not at the target of the controller's previous batch.
- When `NEXT` starts a step, the old ramp's time since the last reading is dropped. When it finishes a batch, the last step's ramp goes on as it was.
- The target in force is the one that the batch's latest accepted reading set, or else the start temperature. It's in force once that reading is saved, even if its `HOLD` is lost or the reply was `RETRY`.
- Each move is rounded down to 0.0001 °C, and what's rounded off counts toward the next. So one move can be up to 0.0001 °C more than its own time allows, but that never adds up.
- One reply makes up for a silence by at most an hour's ramp. At 1 °C an hour, a controller that's back after two hours can get `STALE` with its old 18, and then `HOLD` 19 at once. A controller that reports less than hourly ramps more slowly.

**Readings**
- Only a batch's latest 100,000 readings are kept, and a finished batch goes on pushing old ones out. Those that have gone still count toward the steady and rested times.
- Two readings that are sent in a burst may be taken out of order, even if they arrive in order. The earlier one then gets `STALE`, and isn't kept.
- A controller that has lost its counter has its readings rejected until it counts on from the last number accepted. Nothing ever lowers that number, so a controller that has sent the largest one needs a new name.
- A controller's last sequence number outlasts its batch. A rejected reading doesn't use up its number, so a late one with a higher number can count toward the controller's next batch.
- There's no sign-in, so anyone who can reach the UDP port can speak for any controller, or fill the log, which gets a line for each rejected reading.

**The brewer**
- Schedules can only be changed from the server's own machine.
- `NEXT` goes by the clock when it arrives. So it can work while `STATUS`, which is up to ten seconds behind, still says `waiting_for_time`.
- The step in `NEXT` is written in digits alone, so `+1` gets `bad_arguments`. A number past the last step gets `wrong_step`, however large it is.
- `NEXT` goes by a batch's name and its step's number. So once a batch is removed and its name is loaded again, a late `NEXT` is for the new batch.
- Until some reading gets `RETRY`, a failing disk can make `STATUS` get `ERR try_later`. `READINGS` can get that afterward too.
- A controller has one batch at a time, and no two batches have the same name. A schedule can't be edited, so remove the batch and load it again.
- A `LOAD` gets the error of its leftmost bad step. Within a step, `bad_step` comes first, and then the leftmost bad value, be it a condition's or not.
- When memory is short, `READINGS` waits up to a minute for room, and then gets `ERR try_later` and its connection is closed. It doesn't wait if the client has closed its sending side.
- The brewer may have 16 connections. One is closed after ten idle minutes, or after a line that isn't a command.
