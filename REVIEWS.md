# Reviews

## 2027-01-07, at f1bfb8e
**No bug found.** Five gaps are listed below for the owner to decide.

### What I tried
On the built server, unless it says "simulated".
- **Input.** The ends of the ranges of temperatures, gravities, times and sequence numbers, odd spellings of numbers and times, names that look like commands, lines and datagrams at and over their limits, a `NEXT` or `REMOVE` cut off before its newline, and an HTTP request.
- **Callers at once, and restarts.** Eight controllers sent new, repeated and late readings while four brewers sent `NEXT`, through 60 kills and shutdowns. Each of the 704 `OK`s ended one step, no reading that got `HOLD` was lost or counted twice, and no target moved too fast.
- **The data folder.** Files cut short, emptied, deleted or with a bit flipped, a folder that's moved, removed or replaced while in use, one reached through a link, a second server on the same folder or port, and a disk that refuses writes. Nothing that was answered went missing without an error or a log line. A folder from before `NEXT` opens after a clean stop, and is refused after a kill, as README.md says.
- **The largest input.** 64 full batches, each with 491 steps, and every condition and the widest tolerance on the step that was filled. Memory peaked at about 950 MB, the slowest reply to a reading took 0.7 s, and stopping and starting again took under 4 s. Sixteen full `READINGS` at once took 0.7 s.
- **A flood** of 200,000 stray readings while nothing read the log. A real controller was answered afterwards. The log dropped lines, and said how many.
- **Simulated:** a power cut of a day, hours of silence, and a full, slow or failing disk.

### For the owner to decide
1. **`NEXT` doesn't free every stuck batch.** This is the open question in NOTES.md. It got `ERR waiting_for_readings` for a controller that died after two readings, `ERR waiting_for_gravity` for readings of 1.017, 1.019 and 1.017 at a tolerance of 0.001, and `ERR waiting_for_time` for a minimum time of `30d`. If that doesn't clear by itself, the way out is still `REMOVE` and `LOAD`, which loses the readings.
2. **A repeated `NEXT` can skip a whole rest.** With `primary,18,0s,1,below=1.015 diacetyl,21,0s,1,rest=3h crash,2,1d,1` and a reading each second, two `NEXT`s three seconds apart both got `OK`. The batch went to its cold crash with no rest, and there's no way back (simulated). README.md warns of this, but a `NEXT` can't say which step it means.
3. **A step can change with no line in the log,** when the server couldn't tell whether the change was saved. I didn't count this as a bug, since the batch is right, nobody was told `OK` or `HOLD`, and it takes a shutdown or a failing disk in the middle of a save.
   - While the disk was failing, `NEXT pale` got `ERR outcome_unknown`. The batch was at its next step once the disk worked, and no step change or `by=brewer` was ever logged (simulated).
   - SIGTERM was sent 20 times, each just after a burst of 192 readings. Of 1,280 step changes, 1,190 were logged, and the log had 90 lines of "a reading may not have been saved". One reading is enough if the disk is slow (simulated).
4. **A full disk stops the schedules, and `STATUS` doesn't show it.** Two hours after the disk filled, a reading got `RETRY` and `REMOVE` got `ERR try_later`, while `STATUS` still said `elapsed=0s` and `silent=0s`. A power cut then lost those two hours of the step's time (simulated).
5. **Lost data doesn't always stop the server from starting.** With the data folder gone, it starts with no batches. With its file cut short after a kill, it starts from the cut, which in one try undid a `NEXT` that had got `OK`, and in another left no batches. Only the log says so. `DATA_THERE=1` is meant to refuse the first case, but README.md doesn't mention it.

These gaps can hurt too, and behave as NOTES.md says. The owner has already chosen to keep them.
- With no sign-in, three forged readings ended a step that had `below`. One with the largest sequence number locked its controller's name out, even after `REMOVE` and `LOAD`.
- Without conditions, a rest at 22 °C ended with its target at 19, on gravities that were still falling (simulated).
- A target moves by an hour's ramp at once after a silence, and jumped from 19 to 2 when its controller got a new batch (simulated).
- A full batch drops its oldest readings, which takes 28 hours at one a second.

### What's called proved
I read each sentence against its claims. The rules for steps, targets, readings, loads and removals hold as written. Three sentences about requests and replies said too much. In a scratch copy, every claim was still proved with these three slips together: a refused `NEXT` was answered `OK`, every reply to a controller began `HOLD 1 99`, and each reading also gave the command for `NEXT`. The program has none of them. README.md now says which part is proved.

## 2027-01-07, at 3ce23ab
**One bug found.** I looked where the review above didn't, all on the built server. `STET_MEMORY` stood in for a smaller machine, since without it the limit is the machine's whole memory.

### Bug: with the 1 GB that README.md asks for, a full server can't be upgraded, and with a little more it crashes
**Input.** Start on an empty folder with `STET_MEMORY=1G`. For each N from 0 to 63, send `LOAD bN fvN 0.001 18 p,18,1d,1`, and then `READING fvN S 18.0625 1.05` for each S from 0 to 100,099, a hundred at a time. That takes about two minutes. Stop the server with SIGTERM, and start another build on the folder. Mine differed by one log message. Then do it all again with `STET_MEMORY=1200M`, but restart the same build, and go on sending each controller's reading once a second.

**The right answer.** The other build opens the folder, and the server keeps running. README.md says that 64 full batches need "about 1 GB of memory", and that stopping with SIGTERM is all that an upgrade takes.

**What it did.**
- **With `1G`,** SIGTERM ended it with exit code 0, but the other build exited with 2: "another build stopped without a snapshot". README.md's remedy, to start the old build once first, changed nothing. The log said "the state is too large to be saved whole, so its log keeps growing, and each start takes longer". No reply showed that. The folder did open with `DATA_NEW_RULES=1`, which README.md doesn't mention.
- **With `1200M`,** the first SIGTERM gave exit code 0 and the next three gave 101. Left running, it died by itself after three minutes, with "task stopped: Memory" and exit code 101, which left all 64 controllers unanswered.
- **Giving the `1G` server a little more memory made it worse.** On its 200 MB folder, with `1150M`, `1200M` or `1250M`, it answered a reading and then died with 101 within seconds, at nine starts out of nine.

I saw no answered reading lost. That folder was fine with `1300M`, `1500M` and `2G`, and so was a new one with `1400M`. Smaller machines reach "too large to be saved whole" sooner: at 31 full batches with `512M`, 16 with `256M`, and 8 with `128M`.

### For the owner to decide
1. **The server can swap two readings that arrived in order, and so lose one.** A controller sent each number once, in order, a hundred at a time, as it might after a break in its Wi-Fi. Reading 352275 got `STALE 352275 18 352277`. That happened to 4 readings in 1.3 million while I kept pausing the server for a few milliseconds, with the sender held to one core so that the system kept their order. Without pauses it happened to 2 in about 70 million. I didn't count it as a bug, since the controller is told, and a network may do the same. But test/run.py expects `HOLD` for every reading of such a burst, so it could fail now and then on a busy machine.
2. **When memory runs out, every schedule stops.** With `400M`, during the 55th batch, readings got `RETRY`, even for a batch that was already full and so wouldn't grow. With `128M` and 17 full batches, `READINGS` reset the connection with no reply. README.md allows for refusals when memory is short.

### What else I tried, and found right
- **Signals and the log.** SIGINT, SIGHUP, SIGQUIT, SIGUSR1, SIGUSR2 and SIGPIPE lost nothing, though SIGHUP and the two SIGUSRs end the server. It kept answering with standard error closed, on a broken pipe, or on a full device.
- **Restarts during a start.** After 120 kills and shutdowns, each within 0.35 s of starting, a batch had the same 60,000 readings.
- **Other builds.** Folders from 7cd3942, bdc92b8 and 69b247b, stopped in the middle of a ramp, gave the same `STATUS` and readings, and kept a removed batch's last sequence number. A folder that had had a `NEXT` opened in the build from before `NEXT`. The same source, built in another folder, opened data that was left by a crash.
- **Every temperature and gravity.** All 2,000,001 temperatures and 7,001 gravities came back exactly from `READINGS`.
- **Controllers.** IPv6, `localhost`, a second loopback address, 2,000 senders that left before their replies, empty datagrams, and what firmware might send: CRLF, a closing NUL, `%f`, `nan`, `-127`, `-0.00`, and two readings in one datagram.
- **The brewer.** 6,000 requests sent without waiting, a blank line between two requests, a byte order mark, decimal commas, months, and a space before a condition. No mistyped step was loaded.
