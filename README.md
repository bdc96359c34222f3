# Fermentation step controller
This is a server that takes each batch of beer through its temperature schedule, for a brewer who runs several fermenters.

You give it a *schedule* for each batch, which is a list of *steps*, such as a primary rest, a free rise and a diacetyl rest. Each fermenter has a *controller*, which sends the server its temperature and gravity, and gets back the *target* temperature to hold. The server ramps that target toward the step's own, and moves the batch to its next step once the step's minimum time has passed and gravity has stopped falling. Everything is saved before it's answered, so a power cut doesn't set a batch back.

This page shows [how to run a brew](#running-a-brew), and then describes [the protocol](#the-protocol), [how to look after the server](#looking-after-the-server), and [what's proved and what's only tested](#whats-proved-and-whats-only-tested). NOTES.md has the rules that must always hold, and some finer ones.

## Running a brew
Build the server and start it. It prints `ready`, and then keeps running, so **it needs a terminal of its own.**

    stet build
    tmp/main --listen 127.0.0.1:7700 --brewer-port 7701 --data data

Controllers send their readings to the UDP address after `--listen`. You send your requests to the TCP port after `--brewer-port`, which is open to this machine only. Your batches are saved in the folder after `--data`. The first start creates that folder, and warns that it has no data yet.

In a second terminal, paste this into bash. It loads a batch named pale for the controller fv1, plays that controller for three readings, and asks where things stand.

    exec 3<>/dev/tcp/127.0.0.1/7701 4<>/dev/udp/127.0.0.1/7700
    echo 'LOAD pale fv1 0.001 18 primary,18,0s,0.5 diacetyl,21,2d,1' >&3; head -1 <&3
    echo 'READING fv1 1 18.4 1.013' >&4; head -1 <&4
    echo 'READING fv1 2 18.2 1.012' >&4; head -1 <&4
    echo 'READING fv1 3 18.1 1.012' >&4; head -1 <&4
    echo 'STATUS' >&3; head -2 <&3

It prints this, though the two times that count up may have passed `0s` if you type the lines one by one.

    OK
    HOLD 1 18
    HOLD 2 18
    HOLD 3 18
    OK 1
    pale controller=fv1 step=2/2 name=diacetyl state=waiting_for_time elapsed=0s minimum=48h0m0s target=18 goal=21 readings=3 temperature=18.1 gravity=1.0120 silent=0s

The `LOAD` says that gravity counts as stable within a *tolerance* of 0.001, and that the target starts at 18 °C. Its first step, primary, holds 18 °C. A real one would have a minimum time such as `3d`, but this one has `0s`, so it ended as soon as three readings agreed. The batch is now at diacetyl, which ramps to 21 °C at 1 °C an hour, and lasts at least two days.

The last step ends as the others do. The batch is then `finished`, and goes on taking readings and holding that step's target. When the beer is done, `REMOVE pale` frees its controller for the next batch.

Press Ctrl-C in the first terminal to stop the server. When you start it again, the batch carries on where it was, since time doesn't count while the server is down.

For a real brew, there are three more things to do.
- Give `--listen` your brewery network's address. Keep it off the Internet, since there's no sign-in.
- Give your steps [conditions](#conditions), so that they wait for the beer even if your controller reports often.
- After the first start, [set `DATA_THERE=1`](#your-data-folder).

## The protocol
Temperatures are in °C, from -50 to 150, and gravity is specific gravity, from 0.8 to 1.5. Both may have up to four decimal places. A name is 1 to 32 letters, digits, `-` or `_`.

### Controllers, over UDP
A controller sends `READING controller sequence temperature gravity`, in at most 256 bytes. The sequence is a whole number from 0 that rises with each new reading. Any other datagram gets no reply.

| Reply | Meaning |
|-|-|
| `HOLD sequence target` | The reading is saved. Hold this temperature. |
| `STALE sequence target last` | The sequence isn't above `last`, the last one accepted, so nothing changed, and `target` is the one in force. A controller that has lost count should go on from `last` + 1. |
| `IDLE sequence` | There's no batch on this controller. |
| `RETRY sequence` | The reading may not have been saved, as when the disk is full. Keep the old target, and send it again. |
| `ERR bad_sequence`, `ERR bad_temperature`, `ERR bad_gravity` | That number is unreadable or out of range, so nothing changed. |

Replies can be reordered too, so a controller should ignore one that isn't for its latest reading.

### The brewer, over TCP
A request is a line of up to 4,096 bytes. The reply is `OK`, or `OK n` and then n lines, or `ERR` and a reason.

| Request | What it does |
|-|-|
| `LOAD batch controller tolerance start step…` | Starts a batch, with its target at `start`. See [Loading a batch](#loading-a-batch). |
| `STATUS` | Lists the batches. `state` is `finished`, or names the first thing unmet: `waiting_for_time`, `waiting_for_readings`, `waiting_for_gravity`, `waiting_for_below`, `waiting_for_steady` or `waiting_for_rest`. With nothing unmet it's `waiting_for_readings`, since it takes a reading to move on by itself. `target` is what the controller is told, `goal` is the step's target, and `silent` is the time since the last reading. |
| `READINGS batch` | Lists the batch's readings, oldest first, each with its sequence and the batch's age at the time. |
| `NEXT batch step` | Ends that step of the batch now, without waiting for its conditions. Plain `NEXT batch` ends whichever step it's at. See [Moving on by hand](#moving-on-by-hand). |
| `REMOVE batch` | Deletes the batch and its readings, and frees its controller. |

Besides the reasons that `LOAD` and `NEXT` have of their own, a request can get these.

| Reason | Meaning |
|-|-|
| `unknown_command` | The line isn't one of those requests. The connection is then closed. |
| `line_too_long` | The line is over 4,096 bytes. The connection is then closed. |
| `bad_arguments` | The request has too few words, or too many. |
| `bad_name` | A name is malformed. |
| `no_such_batch` | No batch has that name. |
| `try_later` | Nothing was done, as when the disk is full or memory is short. |
| `outcome_unknown` | The change may have been made. After this or no reply, check with `STATUS`. |

### Loading a batch
The server holds 64 batches, each with its latest 100,000 readings. In `LOAD batch controller tolerance start step…`, each step is written as `name,target,minimum time,ramp rate`, and then any conditions. A time is written as `90m`, `36h` or `3d`, and a rate is in °C per hour.

A step ends at a reading, once its minimum time has passed, its own last three readings are within the tolerance of one another, and any conditions are met.

A `LOAD` that's refused loads nothing. A mistake in the line is reported first, and otherwise it gets the first of the last three reasons that applies.

| Reason | Meaning |
|-|-|
| `bad_arguments` | A word is missing, or there's no step. |
| `bad_name` | The name of the batch, the controller or a step is malformed. |
| `bad_tolerance` | The tolerance isn't a number from 0 to 0.7. |
| `bad_temperature` | `start` or a step's target isn't a temperature from -50 to 150. |
| `bad_step` | A step lacks one of its four parts, or has a condition that's unknown, repeated or without `=`. |
| `bad_minimum_time` | A step's minimum time is negative, or isn't written as a time. |
| `bad_ramp_rate` | A step's ramp rate isn't a number above 0 and up to 200. |
| `bad_below`, `bad_steady`, `bad_rest` | That condition's value is unreadable or out of range. |
| `name_taken` | Another batch has that name. |
| `controller_in_use` | That controller has a batch already, even if it's a finished one. |
| `too_many_batches` | The server has 64 batches already. |

### Conditions
With frequent readings, the last three nearly always agree. To make a step wait for the beer, give it up to three conditions after its ramp rate, in any order:

    LOAD pale fv1 0.001 18 primary,18,1d,0.5,steady=2d,below=1.015 diacetyl,21,0s,1,rest=3h crash,2,1d,1

| Condition | It's met when |
|-|-|
| `below=GRAVITY` | Each of the step's last three readings is at or under this gravity. |
| `steady=TIME` | The *steady time* is at least this long. Take the longest run of the step's readings that ends at the latest one, and whose gravities all lie within the tolerance of one another. The steady time is from that run's first reading to its last, however far apart its readings are. |
| `rest=TIME` | The *rested time* is at least this long. For each two successive readings of the step that are both within 1 °C of its goal, ends included, add the time between them, but an hour at most. Straying pauses the count, and doesn't reset it. |

**The tolerance must be wider than your hydrometer's noise.** Otherwise the noise keeps cutting the run short, and a step with `steady` may never end.

Unless you send `NEXT`, a step ends at the first accepted reading at which its minimum time has passed, its last three readings agree and all of its conditions are met. Both times start from zero at each step. Rejected readings and time while the server is down add nothing, and readings that are no longer kept still count. A finished batch stays finished, and its two times go on following its readings.

A batch's line in `STATUS` ends with a field for each condition of its current step, as in `below=1.0150 steady=20h0m0s/48h0m0s rest=0s/3h0m0s`. Each pair is the time so far and the time needed.

Times are written as a minimum time is, and the gravity as a reading's is.

### Moving on by hand
If a beer will never meet a step's `below`, `steady` or `rest`, send `NEXT batch step`, with the step's number as `STATUS` shows it. So for `step=1/3`, send `NEXT pale 1`. The next step starts at that moment, with no time and no readings of its own, and its ramp starts from the target in force. At the last step, the batch finishes. It keeps its readings, and its controller keeps its last sequence number. The change is logged as usual, with `by=brewer`.

**Always name the step.** A `NEXT` that names one never ends any other, so it's safe to send again. Plain `NEXT batch` ends whichever step the batch is at, so sent twice it can skip a rest, and there's no way back.

**`NEXT` only skips those three conditions.** The step still needs its minimum time, and three readings of its own that agree. So if its controller dies before those readings, or you mistyped its minimum time, the batch stays stuck until you remove it.

A `NEXT` that's refused changes nothing, and gets the first of these reasons that applies:

| Reason | Meaning |
|-|-|
| `bad_arguments` | The name is missing, the step isn't a whole number from 1, or there's a word after the step. |
| `bad_name` | The name is malformed. |
| `no_such_batch` | No batch has that name. |
| `finished` | The batch has finished already. |
| `wrong_step` | The batch isn't at the step that you named. |
| `waiting_for_time` | The step's minimum time hasn't passed. |
| `waiting_for_readings` | The step has had fewer than three readings. |
| `waiting_for_gravity` | Its last three readings aren't within the tolerance of one another. |

As with any change, `ERR try_later` means that it wasn't made, as when the disk is full. After `ERR outcome_unknown` or no reply, send the same `NEXT batch step` again. If the step has ended, that gets `wrong_step` or `finished`.

## Looking after the server
### The log
The server logs each load, removal and rejected reading to standard error. It also logs every step change and finish, once, even as the server is stopping. A kill, a power cut or a failing disk may lose that line though the step has changed, and so may a pipe that nothing reads.

### Your data folder
**After the first start, always set `DATA_THERE=1`,** as in `DATA_THERE=1 tmp/main --listen …`. The server then refuses to start, with exit code 2, if its data folder is missing or empty. Without it, the server starts with no batches, and tells your controllers `IDLE`.

The folder holds a *snapshot* of all the batches, which is saved from time to time and at a shutdown, and the changes since. A file that's been cut short after a crash is read up to the cut, with a line in the log, so the changes after the cut are lost. `DATA_THERE` doesn't prevent that. A cut that falls exactly between two changes can't be seen, and isn't logged. One inside the snapshot at the file's start is refused, with exit code 4.

### When readings aren't being saved
From when any reading gets `RETRY`, until one gets `HOLD` or the server restarts, every line of `STATUS` ends with one more field, `saving=failed`. Your schedules may have stopped, so look in the log for the cause, such as a full disk or too little memory.

The lines then show what was last known to be saved. **Their times may be out of date, and a restart loses the time that wasn't saved.** A change that got `RETRY` or `ERR outcome_unknown` may not show, and yet take effect once the disk works.

### Memory
**Give the server 1 GB.** Its limit is the machine's memory, unless you set one, as in `STET_MEMORY=1G`. As measured, 64 full batches take about 330 MB, or 5 MB each. That rose to 470 MB while a snapshot was saved, and to 540 MB with 16 `READINGS` at once or while reading an earlier build's snapshot.

With less, it keeps running and can still be upgraded. But once its batches take 70% of the limit, readings get `RETRY` and loads get `ERR try_later`, until you remove a batch or give it more. With 256 MB, that's at about 35 full batches.

### Upgrading
Before you upgrade, stop the server with SIGTERM. After a crash, start the old build once first, since a new one won't replay another build's commands. Copy the data folder if you may want to go back, since a build without `NEXT batch step` refuses one that this build has written.

The builds without `NEXT batch step` could fail to save a snapshot when their batches were nearly full, even at SIGTERM. This build then exits with 2, saying "another build stopped without a snapshot", and starting the old one again doesn't help. To open such a folder, copy it, and start this build once with `DATA_NEW_RULES=1`. That's safe here, since it gives their commands the same results. Stop it with SIGTERM, and leave the setting out from then on.

## What's proved and what's only tested
A rule that's *proved* has been checked by the compiler for every possible input. One that's *tested* has been tried on many. `stet prove` checks the proofs, and `stet test --scripts` runs the tests.

**In short, the rules that change your batches are proved.**
- A batch never leaves a step before its minimum time has passed, or while its last three readings disagree. It also waits for the step's conditions, unless you send `NEXT`.
- During a step, the target moves no faster than that step's ramp rate, to within 0.0001 °C. It always stays within the schedule's temperatures.
- A repeated or late reading changes nothing.
- Nothing that's done to one batch changes another's step, target or readings.

**The code around those rules is mostly only tested.** It reads each request, keeps the time, and writes the reply and the log. It's also only tested that your batches come back after a restart, a power cut or an upgrade, and that the server copes with too little memory or a failing disk.

The rest of this page gives the details.

## What's proved, in detail
The server turns each reading, `LOAD`, `REMOVE` and `NEXT` into a *command*, stamped with its running time. The rules below are proved of what those commands do to your batches.

**The code around the commands is mostly only tested:** parsing a request, keeping the time, handing over the right command, and sending the right reply. [Replies](#replies) has the parts of it that are proved.

The proofs assume that memory doesn't run out. When it or the disk is short, a command that would be accepted may be refused.

### Steps
- Apart from `NEXT`, a batch moves on exactly when a reading is accepted, the step's minimum time has passed, the step has had three readings, the last three are within the tolerance of one another, and all of the step's conditions are met. It moves by one step, and the new step starts with no time and no readings.
- The steady and rested times are exactly as defined above, over all of the step's accepted readings, kept or not. They start from zero at each step, and go on once the batch has finished.
- A reading that ends a step would also have ended it with any of its conditions left out, given the same start and the same readings.
- Only the last step finishes a batch, and it then stays finished.
- No command, not even `NEXT`, moves a batch by more than one step, or before the step's minimum time has passed, or while its last three readings disagree. Only its own controller's reading, or a `NEXT` that names it, moves it at all.
- No command loses a batch, or sets back its step, its time in that step or its number of readings, except the removal of that batch.

### `NEXT`
- It's carried out exactly when the named batch is unfinished, it's at the named step if one is named, and its step has had its minimum time and three readings, the last three of which agree. One that's refused changes nothing.
- One that names a step never ends any other.
- It ends one step. The next starts at that moment with no time and no readings, and with a ramp from the target in force. If it finishes the batch, the last step's time, ramp, steady time and rested time go on as they were.
- It keeps the batch's readings and target, and changes no other batch and no controller's last number.

### Targets
- At each accepted reading, the target moves toward the current step's goal and never past it. It goes as far as the step's ramp rate allows, to within 0.0001 °C, and by no more than an hour's ramp at once.
- Only an accepted reading moves a target. A repeated or late one gets the target in force, which is the one that the latest accepted reading set, or else the start temperature.
- The targets of any two accepted readings in one step differ by no more than the rate allows for the time between them, rounded up to 0.0001 °C. If that's an hour or less, they differ by no more than an hour's ramp.
- With an accepted reading at least every hour, a ramp keeps up with its rate until it reaches the goal. It lags by at most 0.0001 °C, plus a microsecond for each reading.
- A target stays between the schedule's lowest and highest temperatures, counting its start temperature.

### Readings
- A reading is accepted exactly when its controller has a batch and its number is above the last one accepted. Any other reading changes nothing, and that last number never goes down.
- An accepted reading is added after the earlier ones. They're all kept, except the oldest once there are 100,000.
- A reading never changes another controller's batch or last number.

### Loads and removals
- A batch is loaded exactly when its name and its controller are free and there's room. It starts at its first step and its start temperature, with no time and no readings. No two batches have the same name.
- A removal deletes the batch of that name, if there is one.
- Neither changes another batch or any controller's last number, and one that's refused changes nothing.

### Replies
Each of these rules is proved only in part.
- A controller gets `HOLD` only for an accepted reading, and `HOLD` and `STALE` carry the target in force. It's proved that the right reply and numbers are chosen, given the command's result.
- `STATUS` says `saving=failed` from a `RETRY` until a `HOLD`. It's proved that each of those replies is noted for `STATUS`, and that no other reply to a well-formed reading is.
- `NEXT` gets `OK` only if its step was ended. It's proved that `NEXT` asks once, for the batch and step that it names, that it fails if that fails, and that the brewer's other requests never ask.
- No datagram loads or removes a batch, or acts as `NEXT`. It's proved that the code for datagrams never calls the brewer's three functions for those jobs.

### Restarts
A restart reads a snapshot of all the batches, and runs the commands that were saved after it. **The restart as a whole is only tested.** These parts are proved:
- A snapshot is saved as rows. Each row's bytes read back as they were written, and the rows put back every step, condition, time, target, reading and last number as it was. Getting those bytes to the disk and back is only tested.
- A saved command reads back as the same command, with its time, and has the same result when it's run again.
- Stet's server/state_machine has its own proof that a command is saved before it's answered, and is run again at a restart.

### Crashes
No input crashes the code that parses a request or a datagram, runs a command, looks up a batch or writes a batch's own fields in `STATUS`.

## What's checked at run time
- The range of each number and the spelling of each name, as a request or a datagram is read.
- That a snapshot keeps the rules on its types when it's read, such as the target's range and that no two batches share a name.

## What's only tested, in detail
- That steps, conditions, elapsed, steady and rested times, targets and readings are the same after a shutdown, a kill, a power cut or an upgrade, and that nothing answered is lost when the disk fails. That's tested on a simulated machine. The built server is also killed and shut down with a full batch in it, and has to give the same `STATUS`, times included, and the same readings.
- That a `NEXT` that got `OK` stands after a shutdown, a kill or a power cut.
- That `DATA_THERE=1` refuses a missing folder, and that a file is read up to a cut.
- That each step change and finish is logged once, whenever SIGTERM comes.
- That the data folders of earlier builds open, back to one from before steps had conditions, and that their batches carry on. One that an earlier build left without a snapshot opens with `DATA_NEW_RULES=1`.
- That a server which has run out of memory keeps answering, still takes `NEXT` and `REMOVE`, and saves a snapshot at SIGTERM. slow/full_server.py, which is run by hand, also fills 64 batches in 1 GB and opens them with another build.
- That a condition on one step doesn't make a later step end sooner.
- That the clock counts running time, carries on from its saved time, and ignores outages and changes of date.
- That requests are parsed correctly and become the right command, which reason a refused `LOAD` or `NEXT` gives, that a command's result is passed on as it is, how a target is written out, that the right reply is sent, and what the logs say.
- What `STATUS` and `READINGS` say. Whole `STATUS` lines are compared with a plain model after every command, on schedules of up to twelve steps.
- That `STATUS` is answered, with `saving=failed`, while the disk is full or its syncs fail.
- That the limits on the brewer's connections hold.
- That several `NEXT`s at once, or one at the same time as a reading, end only one step.
- That several controllers get through their schedules on a network that loses, repeats and delays packets, and that one is still answered after a flood of stray ones.
- That the example at the top of this page runs as shown.
