# Notes

## Open questions about the spec
- **May a target make up for a silence?** Yes, by up to an hour's ramp in one reply. At 1 °C an hour, a controller that's back after two hours can get `STALE` with its old 18, then `HOLD` 19 at once, and 19.9 within the hour. That's nearly twice the rate, so rule 3 only holds between `HOLD` replies. A shorter catch-up would shrink the jump, but slow the ramp of any controller that reports less often than that. Leaving the target out of `STALE` would keep the spec's words, but not change what the beer gets.
- **How far apart must the three readings be?** Any distance, since the spec gives none. Readings a minute apart nearly always agree, even while gravity is falling fast, and then the minimum time alone ends the step. A least spacing, given with the schedule, would prevent that.
- **Does a step wait for its target to reach the goal?** No, since the spec has only time and gravity. So a rest whose minimum time is shorter than its ramp can end without ever reaching its temperature. The next ramp starts from wherever the target has got to.
- **Must every reading be kept?** Only a batch's latest 100,000 are. That's 69 days at one a minute, but 28 hours at one a second, and a finished batch goes on pushing old ones out.
- **Does time count while the server is down?** No. The spec says that elapsed time after a restart equals that before it, and the heater was probably off too.
- **Whose are "its last three" readings?** The step's. Readings from an earlier step don't count, so a step with no minimum time still takes three readings.
- **Where does the first ramp start?** At a temperature that the brewer gives with the schedule. A new batch doesn't ramp from the target of its controller's previous batch, which was another beer.
- **What if a controller loses its counter in a power cut?** Its readings are rejected, as the spec says. The reply gives the last number accepted, so that it can count on from there. Nothing ever lowers that number, so a controller that has sent the largest one needs a new name.
- **Who may send readings?** The spec has no sign-in, so anyone who can reach the UDP port can speak for any controller, or fill the log, which gets a line for each rejected reading. Schedules can only be changed from the server's own machine.

## Rules that must always hold
1. My batch never leaves a step before the step's minimum time has passed.
2. My batch never leaves a step until the last three accepted gravity readings are within the schedule's tolerance of one another. Once both hold, it moves on by one step.
3. The target that my controller is sent by `HOLD` never moves faster than the step's ramp rate per hour.
4. A repeated or late reading changes nothing.
5. After a restart or a power cut, my batch has the same step, elapsed time, target and readings as before.
6. My controller is never told to hold a temperature outside the range of my schedule.
7. My batch takes every step of its schedule, and only the last one finishes it.
8. Nothing that's done to another batch changes mine.

## Other rules
- The target only moves at an accepted reading. Each move is rounded down to 0.0001 °C, and what's rounded off counts toward the next. So one move can be up to 0.0001 °C more than its own time allows, but that never adds up.
- One reply moves the target by at most an hour's ramp, however long the controller was silent. So a controller that reports less than hourly ramps more slowly.
- The last step ends by the same rule as the others. The batch is then `finished`, and goes on taking readings and holding that step's target until it's removed.
- A step's time starts when the batch is loaded or moves on, even if its controller is silent.
- The clock is saved at each accepted reading and every ten seconds, and reports show the saved time. So while the disk works, a report is up to ten seconds behind, and a restart adds up to that much to a step.
- A controller's last sequence number outlasts its batch. A rejected reading doesn't use up its number, so a late one with a higher number can count toward the controller's next batch.
- A controller has one batch at a time, and no two batches have the same name. A schedule can't be edited, so remove the batch and load it again.
- The brewer may have 16 connections. One is closed after ten idle minutes, or after a line that isn't a command.
