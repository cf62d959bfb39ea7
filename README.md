# livecast

livecast shows what a broadcaster's viewers would get when its live encoding runs short of machines, or the machines fail. You describe the channels, the machines and what goes wrong in a text file, called a *scenario*. The program simulates the broadcast, with no real video, and says what was published and why anything is missing.

Each channel is cut into *pieces* of a few seconds, and each piece is encoded at several picture *qualities*. A channel's lowest quality is its *basic* one, and the others are *optional*. The machines are called *workers*, and each of a worker's *slots* encodes one piece at a time. A *dispatcher* hands out the pieces, over a network that can delay, reorder, repeat and lose messages. Workers can fail, but the dispatcher can't.

Each quality publishes its own *sequence* of pieces, in order. A piece that isn't back by its deadline is published as a *gap*. When the workers can't carry everything, the dispatcher *suspends* optional qualities, which means that it leaves their pieces out for a while.

## Running it

Build the program, and give it a scenario:

    stet build
    tmp/main scenarios/crash.txt

This is scenarios/crash.txt:

    # One channel loses its larger worker for twelve seconds.
    broadcast length 1m steady 6s

    channel nyheter deadline 5s
      quality 360p  cost 500ms
      quality 720p  cost 1.4s
      quality 1080p cost 4s piece 6s

    worker oslo slots 2
    worker bergen

    crash oslo from 18.2s until 30.2s

It prints:

                   0:00      0:10      0:20      0:30      0:40      0:50
    nyheter 360p   ████████████████████████████████████████████████████████████
    nyheter 720p   ██████████████████························██████████████████
    nyheter 1080p  ████████████XXXXXX························██████████████████
                   (█ published, · suspended, X gap)

    oslo           ──────────────────XXXXXXXXXXXXX─────────────────────────────
    bergen         ────────────────────────────────────────────────────────────
                   (─ well, X crashed, / cut off, s slow, ~ lagging)

    nyheter (priority 1)
      360p (basic): 30 of 30 published
        #0-29  0:00-1:00  published
      720p (optional): 18 of 30 published
        #0-8    0:00-0:18  published
        #9-15   0:18-0:32  suspended: needs 1.15 slots in all, but there are 1.00 with oslo silent
        #16-18  0:32-0:38  suspended: waiting for capacity to stay steady for 6s
        #19-20  0:38-0:42  suspended: waiting for a boundary that all of the channel's qualities share
        #21-29  0:42-1:00  published
      1080p (optional): 5 of 10 published
        #0-1  0:00-0:12  published
        #2    0:12-0:18  GAP: sent to oslo; oslo went silent; no available worker could finish it in time
        #3-5  0:18-0:36  suspended: needs 1.90 slots in all, but there are 1.00 with oslo silent
        #6    0:36-0:42  suspended: waiting for capacity to stay steady for 6s
        #7-9  0:42-1:00  published

The chart shows the real faults, and the listing below it gives the reasons that the dispatcher knew. It can't see a crash, so it calls a worker *silent* when its reports stop coming.

Add `--trace` to see first what happens to each piece, or `--seed 3` to try other luck. The same scenario and seed always give the same output. The name `-` reads the scenario from standard input. For a larger scenario, try scenarios/evening.txt. The exit code is 0 even if there were gaps, 2 for a bad scenario or option, and 3 if output was lost.

An hour of 30 channels in four qualities takes two or three seconds to simulate, and a week of programmes with hourly maintenance takes about half a minute.

## Writing a scenario

Each line has a keyword, usually a name, and then named values in any order. Values in brackets may be left out, and are shown with their defaults. A `#` starts a comment.

| Line | Meaning |
|-|-|
| `broadcast length 2m [steady 10s] [seed 1]` | A suspended quality returns only after the workers could have carried it for `steady`. |
| `network [delay 10ms..30ms] [loss 0%] [repeat 0%]` | This says what happens to each message. The line is optional. |
| `channel NAME deadline 4s [priority 1] [piece 2s] [from 0s] [until …]` | A piece is due `deadline` after its recording ends. Priority 1 is the most important. The channel is on air until the broadcast ends, unless `until` is sooner. |
| `quality NAME cost 1s [piece …]` | It belongs to the channel above, whose piece length is its default. List the qualities from low to high. `cost` is the time to encode a piece at a speed of 100%, and may be a range such as `800ms..1.2s`. |
| `worker NAME [slots 1] [speed 100%]` | The speed is that of each slot. |
| `crash WORKER from 20s [until …]` | The worker stops, and restarts with no memory. |
| `cut WORKER from 20s [until …]` | It keeps working, but no message reaches it or leaves it. |
| `slow WORKER speed 30% from 20s [until …]` | It runs at that speed, which has to be below its own. |
| `lag WORKER by 2s from 20s [until …]` | Its reports take that much longer. |
| `maintenance WORKER from 20s [until …]` | It stops as in a crash, but the dispatcher knows in advance. |
| `pause CHANNEL quality NAME from 20s [until …]` | The operator leaves out an optional quality, which has to be above this line. |

An `until` must be later than its `from`, and a fault, maintenance or pause without one never ends. A worker's periods of maintenance act as one if they overlap or touch, and so do a quality's pauses. A channel must start before the broadcast ends.

## What the dispatcher does

The dispatcher shares a clock with the workers, and makes its decisions in a *turn* every 50ms. It takes a worker to be *well* unless the worker is silent, slowed or reporting late. NOTES.md has the finer rules.

### Who goes first

Pieces wait for slots in a *line*. Basic pieces go before optional ones, and throw them out of their slots if need be. Usually the earliest deadline goes first. But the dispatcher also makes a *forecast* of when each waiting piece would be back. If one would be late behind less important ones, though it could be in time by going first, the least important go to the back. A basic piece matters as much as its channel's priority, and of two optional pieces, the one whose quality would be suspended last matters more.

A piece that's running late is sent to another worker. A basic piece that's merely at risk gets a *duplicate*, which is a further copy on another worker. A basic piece is sent on any chance, so its copy may be *doubtful*, meaning that it would be late with bad luck. The piece then stays in line for a slot that's sure to be in time.

### Suspending a quality

A quality's *load* is the slots that it keeps busy on average, and *capacity* is the slots that can be counted on. Both are given as slots that run at 100%. Optional qualities have a *rank*: the least important channel's are given up first, and among equals the costliest, from the top of its channel. A quality is suspended when capacity is less than its own load and that of all above it, which the listing calls "slots in all", or when the workers that are fast enough have no room for it.

A quality can seem to fit and still miss a piece only for want of a slot. That's *crowding*, and it gets the lowest-ranked quality on air suspended too.

A suspended quality returns once capacity has been enough for `steady`, and only at a *shared boundary*, where all of its channel's qualities start a piece. With pieces of 2s and 6s, that's every 6s.

A *try* is one stretch on air, and it's *empty* if every piece was missed only for want of a slot, with every worker well. After three empty tries in a row, the quality is *set aside*. It stays off the air until some channel ends, and others get its room.

### The schedule

The dispatcher knows when channels are on air and when workers have maintenance. It acts one *notice* ahead, which is the longest `deadline` of any channel.

A channel's piece #0 starts at its `from`, and its shared boundaries count from there, though printed times are the broadcast's. Its last pieces are the last to start before it ends, and have their full length. The channel *counts* as load from the notice before `from`. If it ends before the broadcast does, it stops counting once its last deadline has passed. Every count of empty tries then goes back to zero, and a quality that was set aside may return.

A worker is no capacity from the notice before its maintenance. It gets work until the start, but a piece that's due later only if it's sure to be back by then. It's trusted again as soon as a report from after the end arrives, and becomes silent if none does. A gap's reason ends with `(oslo under maintenance)` if that overlaps the time from the piece's recording to its deadline.

Run scenarios/schedule.txt to see a channel come and go, and a worker have maintenance.

### Pauses

Each piece that starts at or after a pause's `from`, and before its `until`, reads `suspended: paused by the operator`, whatever other reason there may be. The channel's other qualities carry on. The pause brings no wait for `steady`, so the quality can be back at the first shared boundary from `until` on.

During the pause, with no notice, the quality is no load for any other, and isn't the one that's given up for crowding. Those that now fit return by the usual rules. But one of those keeps no other out if the pause will end before it can have a piece tried.

## Limits

**Scenarios and output**
- Times are whole milliseconds up to 365 days, speeds go up to 100000%, and a worker has up to 10000 slots.
- A `#` starts a comment even inside a name. `worker enc#1 slots 4` is silently read as a worker `enc` with one slot.
- Printed times have no hours, so two hours read `120:00`.
- Adding a quality changes the costs that are drawn for the others, even with the same seed. Use exact costs to compare two such scenarios.
- The chart ends with the broadcast, so it hides a later fault that costs the last pieces.
- The reasons give only what the dispatcher knew, so a fault just before a deadline isn't named. Nor is a shortage that's over before a channel starts, though its first pieces may still wait for steady capacity.

**Slots**
- What's thrown out of a slot doesn't go by a channel's higher or lower quality. The order of the `worker` lines can therefore cost a lower quality most of its pieces.
- Basic pieces throw out optional work even with seconds to spare. A costly quality can lose nearly everything on half-idle workers.
- A basic piece's only copy isn't interrupted while it's on time. One that takes 5s on the only slot can leave gaps in a more important channel with a deadline of 2s.
- A basic piece may get no duplicate because another worker would have time to encode it again. If that worker turns out to be busy, the piece can be lost while slower ones stand idle.
- Optional work decides between equal workers, where a duplicate goes and when a worker next reports. So it may, rarely, cost or save a basic piece.
- The forecast only orders the line, and doesn't foresee duplicates, faults or pieces that are still being recorded. A less important piece that's ready a moment sooner gets the slot.
- The forecast goes by average costs, so a costlier piece can make the next one late. A piece that would be late on average even by going first makes none give way.
- The forecast allows 50ms a piece for noticing messages, and tries no other orders. So a piece may give way, and be lost, although that wasn't needed or wasn't enough.

**Suspensions**
- A slowdown of 1% makes a worker unwell, so its basic pieces are duplicated. The duplicates can cost an optional quality most of its pieces.
- A quality that's in time on average but often runs late is never suspended for it. Its gaps say that the worker ran late, though the worker is well.
- Slow workers on a slow network count for less than they can do. Two slots at 25% with a delay of 200ms can be refused a quality that they could carry.
- If a channel's piece lengths rarely meet, a short fault or pause suspends a quality for a long time. Pieces of 2s and 2002ms share a boundary only every 33 minutes.
- A worker that's down for good, even a spare one, keeps any quality from being set aside.
- A worker that's down for good still counts in what would fit with every worker well. A quality that fits only with it never runs, and can keep a cheaper one out.

**Schedules and pauses**
- One long deadline lengthens every notice, even after its channel has ended. Beside a deadline of 90s, a second of maintenance can suspend a quality for over 100s.
- A basic piece that's due after maintenance starts isn't tried unless it's sure to be back by then, even if no other worker can take it.
- A paused quality's cost still bears on the order in which others are given up, and its piece length still sets its channel's shared boundaries.
- A shortage during a pause brings its usual wait, so the quality may return well after `until`.
- A pause that makes room for one quality can get a lower one suspended. The dispatcher counts on no later pause, channel, maintenance or fault, so the first may then not get on air after all.

## What's proved

The compiler proves these rules for every turn and every report. They're about what the dispatcher has heard and ordered, since it can't see the workers themselves. They assume that each call returns, and overflow and indexes are checked at run time.

**Publishing**
- What has been published never changes or shrinks.
- A turn holds back no piece whose deadline has passed, and no piece is called a gap before its deadline.
- A piece whose report arrives in time is accepted, and never becomes a gap. A late one is never accepted.

**Slots**
- A basic piece is left waiting only if every slot that could finish it in time holds a basic piece that's on time. This leaves out workers that are silent or stopped, whose maintenance rules the piece out, or that had it when the turn began.
- An optional piece is never sent to a slot that holds a piece whose deadline is still ahead, unless maintenance has stopped that one.
- A turn never throws out a basic piece's last copy that's on time, or its last that's sure to be and isn't overdue, unless maintenance has stopped it.
- The dispatcher's record of the slots gains just the pieces that it sends, and never has two in one slot.
- A basic piece with one copy on time asks for a duplicate if other workers are taking work, but none would be sure to finish it should that copy fail.

**Maintenance**
- No piece is sent to a worker from the start of its maintenance until a report from after the end has arrived.
- A piece that's due after the start is sent only if it's sure to be back by then, going by the worker's last report.
- After a turn, no piece is still taken to be with a worker whose maintenance started between its order and its deadline.

**Suspensions and pauses**
- A basic quality is never suspended, paused or set aside.
- If a turn finds less capacity in all than an optional quality needs while its channel counts, every later piece that starts within `steady` is left out, provided that the clock doesn't go back. What it needs includes nothing for another quality that's paused.
- A quality returns only at a shared boundary. It does return at the first one that's `steady` after its last shortage, unless it's set aside or paused, and no piece is left out for any other reason.
- A quality is set aside just when three of its tries in a row were found empty since the count was last reset. Its pieces are then left out until a channel stops counting, and for `steady` after that.
- While a channel doesn't count, no shortage is found for its qualities, and its gaps aren't given as the reason to suspend another.
- A piece is marked as paused just when it starts in a pause of its quality. It's then never sent to a worker, and is never a gap.

**Messages**
- A worker ignores an order that's no newer than the last one it remembers for that slot.
- An overtaken or repeated report changes nothing that the dispatcher believes of a worker or its slots, except that the finished pieces in it still count.

## What's only tested

No proof says that an optional piece or a duplicate is ever sent, that priorities are followed, or that a quality is suspended only for a real shortage. The following are tested on examples, and on random broadcasts with faults, lost messages, schedules and pauses.

- A *witness* in the tests overhears the messages and keeps its own account of the slots. It checks what the dispatcher takes from a report, and each step in a gap's reason. It also checks that no duplicate keeps a basic piece waiting, and that a piece with only doubtful copies gets a sure one.
- A *slow model* works out which pieces should be left out, and why. That checks how much a quality needs, which workers have room for it, crowding, what makes up a try, when a channel counts, and who gets the room of a quality that's paused or set aside. The wait for steady capacity is also checked against the real faults.
- With no fault and plenty of room, every piece is published but the paused ones.
- If each worker could do everything alone, one worker's fault or maintenance costs no basic piece. Beside a worker with a single slot, a lag costs three at most.
- With no fault and no lost message, maintenance destroys no work that's still wanted.
- On one slot, an overload spares the most important channel, and the piece that matters more goes first when not all can be in time.
- Optional qualities seldom cost a basic piece. Calm runs are compared with the same runs without them.
- A channel changes nothing before its notice, and a pause that brings no quality on air suspends none for lack of capacity.
- The chart and the listing are read back, and scripts check that the running time grows in step with the broadcast's length.

The order of the line, the choice of a slot, the workers, the scenario reader and the simulation are tested mostly on examples.

## The code

Run `stet test` for the tests, and `stet prove` for the proofs. These are the modules in src/.

| Part | Modules |
|-|-|
| The command and its output | main, chart, listing, wording |
| Reading a scenario | parse, fields, scenario |
| The simulated world | simulation, network, faults |
| A worker's rules | worker, messages |
| The dispatcher's turn | dispatcher, dispatcher_orders, reasons |
| What it believes of a worker | contact, pace |
| Who gets which slot | jobs (a piece's copies), line (who goes first), slots (which one it takes) |
| What's suspended | governor, with demand (load and rank), fleet (capacity), shares and guests (who has room), and crowding |
| What's published | sequence, with boundaries, and tries (setting aside) |
| Time | timing (a piece's times), periods (maintenance and pauses), timetable (when channels count) |
| The terms of the claims, and their proofs | dispatcher_terms, job_terms, dispatcher_proof, boundaries_proof |

A module's own tests are in the .tests file of the same name, and main.tests runs the cases in test/cases/. The other .tests files check whole runs, by subject, with the help of broadcasts, witness and slow_model. The scripts in test/ run the built program.
