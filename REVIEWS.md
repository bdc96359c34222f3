# Reviews

## 2027-01-07, at f1bfb8e
**No bug found.** Five gaps are listed below for the owner to decide.

### What I tried
On the built server, unless it says "simulated".
- **Input.** The ends of the ranges of temperatures, gravities, times and sequence numbers, odd spellings of numbers and times, names that look like commands, lines and datagrams at and over their limits, a `NEXT` or `REMOVE` cut off before its newline, and an HTTP request.
- **Callers at once, and restarts.** Eight controllers sent new, repeated and late readings while four brewers sent `NEXT`, through 60 kills and shutdowns. Each of the 704 `OK`s ended one step, no reading that got `HOLD` was lost or counted twice, and no target moved too fast.
- **The data folder.** Files cut short, emptied, deleted or with a bit flipped, a folder that's moved, removed or replaced while in use, one reached through a link, a second server on the same folder or port, and a disk that refuses writes. Nothing that was answered went missing without an error or a log line. A folder from before `NEXT` opens after a clean stop, and is refused after a kill, as README.md says.
- **The largest input.** 64 full batches, each with 491 steps, and every condition and the widest tolerance on the step that was filled. Memory peaked at about 950 MB, the slowest reply to a reading took 0.7 s, and stopping and starting again took under 4 s. Sixteen full `READINGS` at once took 0.7 s.
- **A flood** of 200,000 stray readings while nothing read the log. A real controller was answered afterwards. The log dropped lines, and said how many.
- **Simulated:** a power cut of a day, hours of silence, and a full, slow or failing disk.

### For the owner to decide
1. **`NEXT` doesn't free every stuck batch.** This is the open question in NOTES.md. It got `ERR waiting_for_readings` for a controller that died after two readings, `ERR waiting_for_gravity` for readings of 1.017, 1.019 and 1.017 at a tolerance of 0.001, and `ERR waiting_for_time` for a minimum time of `30d`. If that doesn't clear by itself, the way out is still `REMOVE` and `LOAD`, which loses the readings.
2. **A repeated `NEXT` can skip a whole rest.** With `primary,18,0s,1,below=1.015 diacetyl,21,0s,1,rest=3h crash,2,1d,1` and a reading each second, two `NEXT`s three seconds apart both got `OK`. The batch went to its cold crash with no rest, and there's no way back (simulated). README.md warns of this, but a `NEXT` can't say which step it means.
3. **A step can change with no line in the log,** when the server couldn't tell whether the change was saved. I didn't count this as a bug, since the batch is right, nobody was told `OK` or `HOLD`, and it takes a shutdown or a failing disk in the middle of a save.
   - While the disk was failing, `NEXT pale` got `ERR outcome_unknown`. The batch was at its next step once the disk worked, and no step change or `by=brewer` was ever logged (simulated).
   - SIGTERM was sent 20 times, each just after a burst of 192 readings. Of 1,280 step changes, 1,190 were logged, and the log had 90 lines of "a reading may not have been saved". One reading is enough if the disk is slow (simulated).
4. **A full disk stops the schedules, and `STATUS` doesn't show it.** Two hours after the disk filled, a reading got `RETRY` and `REMOVE` got `ERR try_later`, while `STATUS` still said `elapsed=0s` and `silent=0s`. A power cut then lost those two hours of the step's time (simulated).
5. **Lost data doesn't always stop the server from starting.** With the data folder gone, it starts with no batches. With its file cut short after a kill, it starts from the cut, which in one try undid a `NEXT` that had got `OK`, and in another left no batches. Only the log says so. `DATA_THERE=1` is meant to refuse the first case, but README.md doesn't mention it.

These gaps can hurt too, and behave as NOTES.md says. The owner has already chosen to keep them.
- With no sign-in, three forged readings ended a step that had `below`. One with the largest sequence number locked its controller's name out, even after `REMOVE` and `LOAD`.
- Without conditions, a rest at 22 °C ended with its target at 19, on gravities that were still falling (simulated).
- A target moves by an hour's ramp at once after a silence, and jumped from 19 to 2 when its controller got a new batch (simulated).
- A full batch drops its oldest readings, which takes 28 hours at one a second.

### What's called proved
I read each sentence against its claims. The rules for steps, targets, readings, loads and removals hold as written. Three sentences about requests and replies said too much. In a scratch copy, every claim was still proved with these three slips together: a refused `NEXT` was answered `OK`, every reply to a controller began `HOLD 1 99`, and each reading also gave the command for `NEXT`. The program has none of them. README.md now says which part is proved.
