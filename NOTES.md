# Notes

## Open questions about the spec
- **Does time count while the server is down?** No. The spec says that elapsed time after a restart equals that before it, and the heater was probably off too.
- **Whose are "its last three" readings?** The step's. Readings from an earlier step don't count, so a step with no minimum time still takes three readings.
- **Where does the first ramp start?** At a temperature that the brewer gives with the schedule. A new batch doesn't ramp from the target of its controller's previous batch, which was another beer.
- **What if a controller loses its counter in a power cut?** Its readings are rejected, as the spec says. The reply gives the last number accepted, so that it can count on from there. Nothing ever lowers that number, so a controller that has sent the largest one needs a new name.
- **Who may send readings?** The spec has no sign-in, so anyone who can reach the UDP port can speak for any controller. Schedules can only be changed from the server's own machine.

## Rules that must always hold
1. My batch never leaves a step before the step's minimum time has passed.
2. My batch never leaves a step until the last three accepted gravity readings are within the schedule's tolerance of one another. Once both hold, it moves on by one step.
3. The target that my controller is sent never moves faster than the step's ramp rate per hour.
4. A repeated or late reading changes nothing.
5. After a restart or a power cut, my batch has the same step, elapsed time, target and readings as before.
6. My controller is never told to hold a temperature outside the range of my schedule.
