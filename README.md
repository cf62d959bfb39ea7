# livecast

Simulates a broadcaster's live encoding, with no real video. A dispatcher hands short pieces of each channel to workers, over a network that delays, reorders, repeats and loses messages. It assigns by deadline, reassigns late pieces, duplicates risky basic ones, and suspends costly qualities until capacity is steady again. A quality that only publishes gaps for want of a slot, in three tries in a row with every worker well, is set aside until a channel ends, and others get its room. The dispatcher knows in advance when channels are on air and when workers have maintenance, and the operator can pause an optional quality. The output is each channel's published sequence, with the reason for every gap and reduction.

## Running it

    stet build
    tmp/main scenarios/crash.txt
    tmp/main scenarios/evening.txt --seed 3 --trace

`--trace` first prints what happens to each piece, and `--seed` picks other luck. The same scenario and seed always give the same output. `-` reads the scenario from standard input. The exit code is 0 even if there were gaps, 2 for a bad scenario or option, and 3 if output was lost.

This is scenarios/crash.txt:

    # One channel loses its larger worker for twelve seconds.
    broadcast length 1m steady 6s

    channel nyheter deadline 5s
      quality 360p  cost 500ms
      quality 720p  cost 1.4s
      quality 1080p cost 4s piece 6s

    worker oslo slots 2
    worker bergen

    crash oslo from 18.2s until 30.2s

It prints:

                   0:00      0:10      0:20      0:30      0:40      0:50
    nyheter 360p   ████████████████████████████████████████████████████████████
    nyheter 720p   ██████████████████························██████████████████
    nyheter 1080p  ████████████XXXXXX························██████████████████
                   (█ published, · suspended, X gap)

    oslo           ──────────────────XXXXXXXXXXXXX─────────────────────────────
    bergen         ────────────────────────────────────────────────────────────
                   (─ well, X crashed, / cut off, s slow, ~ lagging)

    nyheter (priority 1)
      360p (basic): 30 of 30 published
        #0-29  0:00-1:00  published
      720p (optional): 18 of 30 published
        #0-8    0:00-0:18  published
        #9-15   0:18-0:32  suspended: needs 1.15 slots in all, but there are 1.00 with oslo silent
        #16-18  0:32-0:38  suspended: waiting for capacity to stay steady for 6s
        #19-20  0:38-0:42  suspended: waiting for a boundary that all of the channel's qualities share
        #21-29  0:42-1:00  published
      1080p (optional): 5 of 10 published
        #0-1  0:00-0:12  published
        #2    0:12-0:18  GAP: sent to oslo; oslo went silent; no available worker could finish it in time
        #3-5  0:18-0:36  suspended: needs 1.90 slots in all, but there are 1.00 with oslo silent
        #6    0:36-0:42  suspended: waiting for capacity to stay steady for 6s
        #7-9  0:42-1:00  published

The chart shows the real faults. The explanations give what the dispatcher knew, so a crash is only "silent" there, and a fault just before a deadline isn't named at all. "Slots in all" counts that quality and all that rank above it, in slots that run at 100%.

## Scenarios

Each line has a keyword, for most a name, and then named values in any order. Values in brackets may be left out, and are shown with their defaults. `#` starts a comment.

| Line | Meaning |
|-|-|
| `broadcast length 2m [steady 10s] [seed 1]` | Capacity has to suffice for `steady` before a quality returns. |
| `network [delay 10ms..30ms] [loss 0%] [repeat 0%]` | What happens to each message. The line is optional. |
| `channel NAME deadline 4s [priority 1] [piece 2s] [from 0s] [until …]` | A piece is due `deadline` after its recording ends. Priority 1 is the most important. An `until` that's missing or past the broadcast's end means that end. |
| `quality NAME cost 1s [piece …]` | Belongs to the channel above, whose piece length is its default. The first is the basic quality, and the rest are optional, from low to high. `cost` is the time for one piece at 100%, and may be a range such as `800ms..1.2s`. |
| `worker NAME [slots 1] [speed 100%]` | Each slot encodes one piece at a time. |
| `crash WORKER from 20s [until …]` | It stops, and restarts with no memory. A fault with no `until` never ends. |
| `cut WORKER from 20s [until …]` | It keeps working, but no message reaches it or leaves it. |
| `slow WORKER speed 30% from 20s [until …]` | It runs at that speed. |
| `lag WORKER by 2s from 20s [until …]` | Its reports take that much longer. |
| `maintenance WORKER from 20s [until …]` | It stops as in a crash, but the dispatcher knows in advance. Periods that overlap or touch act as one. |
| `pause CHANNEL quality NAME from 20s [until …]` | Leaves out an optional quality, which has to be above this line. A pause with no `until` never ends, and those of one quality that overlap or touch act as one. |

An `until` must be later than its `from`, and a channel must start before the broadcast ends. Times are whole milliseconds up to 365 days, speeds go up to 100000%, and a worker has up to 10000 slots. An hour of 30 channels in four qualities takes two or three seconds to simulate. A day of 96 programmes with hourly maintenance takes about five, and a week about seven times that.

## Who goes first

Basic pieces go before optional ones, and usually the earliest deadline goes first. But before it hands out a slot, the dispatcher forecasts when each waiting piece would be back, going by average costs and the pieces that are waiting or running then. **If a piece would be late behind less important ones, though it could be in time by going first, the least important go to the back of the line,** and it forecasts again. A basic piece matters as much as its channel's priority. Of two optional pieces, the one whose quality would be given up last matters more, and the other's gaps have their usual effects.

A basic piece is sent on any chance, so its copy may be *doubtful*: late with bad luck, as on a worker that reports late. Such a piece keeps its place in the line for a slot that's sure to be in time. Once it has one, it's the doubtful copy that can be thrown out.

## The schedule

The dispatcher acts on the schedule one *notice* ahead, which is the longest `deadline` of any channel.

**A channel's** piece #0 starts at its `from`, and its shared boundaries count from there. Each quality's last piece is the last to start before `until`, at full length. Printed times are still the broadcast's. The channel *counts* as load from the notice before `from`. If it ends before the broadcast does, it stops counting once its last deadline has passed. Every count of empty tries then goes back to zero, and a quality that was set aside may return after `steady`.

**A worker** is no capacity from the notice before its maintenance. It still gets work until the start, but a piece that's due later only if it's sure to be back by then. If a fault or a lost message leaves one there anyway, it's reassigned. The worker is back once a report from after the end arrives, and is then trusted at once. If none comes, it becomes silent. A gap's explanation ends with `(oslo under maintenance)` if the period overlaps the time from its recording's end to its deadline.

This is scenarios/schedule.txt:

    # Regional news is on for ten seconds, and later the larger worker has maintenance.
    broadcast length 1m steady 4s

    channel nyheter priority 2 deadline 4s
      quality 360p cost 500ms
      quality 720p cost 2.4s

    channel distrikt deadline 3s from 9s until 19s
      quality 360p cost 500ms
      quality 720p cost 2s

    worker oslo slots 2
    worker bergen

    maintenance oslo from 41s until 47s

It prints:

                   0:00      0:10      0:20      0:30      0:40      0:50
    nyheter 360p   ████████████████████████████████████████████████████████████
    nyheter 720p   ████······················██████████················████████
    distrikt 360p  _________██████████_________________________________________
    distrikt 720p  _________██████████_________________________________________
                   (█ published, · suspended, X gap, _ off air)

    oslo           ─────────────────────────────────────────mmmmmm─────────────
    bergen         ────────────────────────────────────────────────────────────
                   (─ well, X crashed, / cut off, s slow, ~ lagging, m maintenance)

    nyheter (priority 2)
      360p (basic): 30 of 30 published
        #0-29  0:00-1:00  published
      720p (optional): 11 of 30 published
        #0-1    0:00-0:04  published
        #2-10   0:04-0:22  suspended: needs 3.17 slots in all, but there are 3.00 even with every worker well
        #11-12  0:22-0:26  suspended: waiting for capacity to stay steady for 4s
        #13-17  0:26-0:36  published
        #18-23  0:36-0:48  suspended: needs 1.70 slots in all, but there are 1.00 with oslo under maintenance
        #24-25  0:48-0:52  suspended: waiting for capacity to stay steady for 4s
        #26-29  0:52-1:00  published

    distrikt (priority 1)
      360p (basic): 5 of 5 published
        #0-4  0:09-0:19  published
      720p (optional): 5 of 5 published
        #0-4  0:09-0:19  published

## Pausing a quality

    pause nyheter quality 720p from 10s until 20s

Each piece that starts at or after `from`, and before `until`, reads `suspended: paused by the operator`, whatever other reason there may be, and the chart shows `·`. A piece that started earlier is still tried, so a pause in which no piece starts leaves nothing out. The channel's other qualities carry on, including higher ones.

From `from` to `until`, with no notice, the quality is no load for any other, and isn't the one that's given up for crowding. Those that now fit return by the usual rules, and may be suspended again when the pause ends.

A quality that fits only because of a pause keeps no other out if the pause ends too soon for it to return and have a piece tried. It's still explained as usual, so it may read as waiting for steady capacity. The dispatcher goes by the pauses in force, and assumes that nothing more goes wrong. So a fault or maintenance can still keep such a quality off the air after it has kept another out.

A pause brings no wait for `steady` of its own, so the quality is back with its first piece that starts at or after `until`. But as after any suspension, that has to be at a boundary that all of the channel's qualities share, or it waits for the next. And if it would have been short of capacity during the pause, or a quality of higher rank was given up for crowding, it still waits `steady` from then.

## Limits

**Scenarios and output**
- A `#` starts a comment even inside a name. `worker enc#1 slots 4` is silently read as a worker `enc` with one slot.
- Printed times have no hours, so two hours read `120:00`.
- Adding a quality changes the costs that are drawn for the others, even with the same seed. Use exact costs to compare two such scenarios.
- The chart ends with the broadcast, so it hides a later fault that costs the last pieces.
- The reasons give only what the dispatcher knew, so a fault just before a deadline isn't named. Nor is a shortage that's over before a channel starts, though its first pieces may still wait for steady capacity.

**Slots**
- What's thrown out of a slot doesn't go by a channel's higher or lower quality. The order of the `worker` lines can therefore cost a lower quality most of its pieces.
- Basic pieces throw out optional work even with seconds to spare. A costly quality can lose nearly everything while half of the slots' time goes unused.
- A basic piece's only copy isn't interrupted while it's on time. One that takes 5s on the only slot can leave gaps in a more important channel with a deadline of 2s.
- A basic piece gets no duplicate if another worker would have time for a second try. If that worker turns out to be busy, the piece can be lost while slower ones stand idle.
- Optional work decides between equal workers, where a duplicate goes and when a worker next reports. So it may, rarely, cost or save a basic piece.
- The forecast only orders the line, and doesn't foresee duplicates, faults or pieces that are still being recorded. A less important piece that's ready a moment sooner gets the slot.
- The forecast goes by average costs, so a costlier piece can make the next one late. A piece that would be late on average even by going first makes none give way.
- The forecast allows 50ms a piece for noticing messages, and tries no other orders. So a piece may give way, and be lost, although that wasn't needed or wasn't enough.

**Suspensions**
- A slowdown of 1% makes a worker unwell, so its basic pieces are duplicated. The duplicates can cost an optional quality most of its pieces.
- A quality that's in time on average but often runs late is never suspended for it. Its gaps say that the worker ran late, though the worker is well.
- Slow workers on a slow network count for less than they can do. Two slots at 25% with a delay of 200ms can be refused a quality that they could carry.
- If a channel's piece lengths rarely meet, a short fault or pause suspends a quality for a long time. Pieces of 2s and 2002ms share a boundary only every 33 minutes.
- A worker that's down for good, even a spare one, keeps any quality from being set aside.
- Such a worker also still counts in what would fit with every worker well. A quality that fits only with it never runs, and can keep a cheaper one out.

**Schedules and pauses**
- One long deadline lengthens every notice, even after its channel has ended. Beside a deadline of 90s, a second of maintenance can suspend a quality for over 100s.
- A basic piece that's due after maintenance starts isn't tried unless it's sure to be back by then, even if no other worker can take it.
- A paused quality's cost still bears on the order in which others are given up, and its piece length still sets its channel's shared boundaries.
- A shortage during a pause brings its usual wait, so the quality may return well after `until`.
- A pause that makes room for one quality can get a lower one suspended. The dispatcher counts on no later pause, channel, maintenance or fault, so the first may then not get on air after all.

## What's proved

The dispatcher makes its decisions in a *turn* every 50ms. Its rules are proved for every turn that it takes and every report that it gets (src/dispatcher.stet, with the terms in src/dispatcher_terms.stet). They're about what it has heard and ordered, since it can't see the workers themselves. None of them says that an optional piece is ever sent, that a duplicate is, or that priorities are followed. Those are only tested.

**Publishing**
- What has been published never changes or shrinks.
- A turn holds back no piece whose deadline has passed, and no piece is called a gap before its deadline.
- A finished piece whose report arrives in time is accepted, and never becomes a gap. A late one is never accepted.

**Slots**
- After a turn, a basic piece is left waiting only if every slot that could finish it in time holds a basic piece that's on time. That none of those is a mere duplicate is only tested, and a doubtful copy counts as one only from the turn after its piece got a sure one. Workers that are silent or stopped don't count, and nor do those whose maintenance rules the piece out, or that had it when the turn began.
- An optional piece is never sent to a slot that holds a piece whose deadline is still ahead, unless maintenance has stopped that one.
- A turn never throws out a basic piece's last copy that's on time, unless maintenance has stopped it. Nor does it throw out the last that's sure to be in time, going by the latest reports, and isn't overdue. That a piece with only doubtful copies gets a sure one is only tested.
- A turn adds each piece that it sends to its record of the slots, and adds nothing else. The record never has two pieces in one slot.
- A basic piece with one copy on time asks for a duplicate if other workers are taking work, but none of them would be sure to finish a second try by the deadline and before its own maintenance. That it then gets one is only tested.

**Maintenance**
- No piece is sent to a worker from the start of its maintenance until a report from after the end has arrived.
- A piece that's due after the start is sent only if it's sure to be back by then, going by the worker's last reported speed and lag.
- After a turn, no piece is still taken to be with a worker whose maintenance started between its order and its deadline.

**Suspensions**

How much a quality needs is only tested, and so is that it's suspended only for a real shortage.
- A basic quality is never suspended, paused or set aside.
- If a turn finds less capacity in all than an optional quality needs while its channel counts, every later piece of it that starts within `steady` is left out, provided that the clock doesn't go back. Capacity is the slots of the workers that aren't silent, lagging, or under maintenance or its notice, at the speed that they last reported.
- A suspended quality returns only at a boundary that all of its channel's qualities share, counted from the channel's start. It does return at the first one that comes `steady` after it was last suspended for a shortage, unless it's set aside or paused. That goes for the end of a pause too.
- A quality is set aside just when three of its tries in a row were empty since the count was last reset. A *try* is one stretch on air. It's *empty* if each of its pieces was missed only for want of a slot, with every worker well and clear of maintenance and its notice. Only the counting is proved (src/tries.stet). Finding where a try ends, why a piece was missed and whether the workers were well is only tested.
- A quality that's set aside stays so, and its pieces are left out, until a channel stops counting. Those that start within `steady` of that are left out too.
- While a channel doesn't count, no shortage is found for its qualities, and its gaps aren't given as the reason to suspend another. When a channel counts, and how long the notice is, are only tested.

**Pauses**
- A piece is marked as paused just when it starts in a pause of its quality. It's then never sent to a worker, and is never a gap.
- A piece that isn't paused is left out only for a shortage and the wait for `steady` after it, for being set aside, or to wait for a shared boundary just after another that was left out.
- The capacity that a quality is found to need includes nothing for another that's paused at that turn. That a paused one also takes no room on the workers that are fast enough, and has no part in crowding, is only tested.

These don't say that a pause is harmless to other qualities. One that brings a quality on air can get another of lower rank suspended, and the paused quality's cost still bears on the order in which others are given up. That a shorter pause suspends none is only tested.

**Messages**
- A worker ignores an order that's no newer than the last one it remembers for that slot.
- An overtaken or repeated report changes nothing that the dispatcher believes of a worker or of what's in its slots, except that the finished pieces in it still count.

## What's only tested

The proofs stop at these, which are tested on examples and on random broadcasts with every kind of fault, with lost messages, with schedules and with pauses:
- **What the dispatcher takes from a new report,** which is the worker's speed and lag, when a piece will finish and whether it was lost. A witness (src/witness.tests) overhears the messages and keeps its own account of the slots, and the slot rule is checked against that on every worker.
- **How much a quality needs, and its suspension when the workers are too slow or have no room, or when it's crowded out.** Each piece is compared with a slow model. The wait for steady capacity is also checked against the real crashes, cuts and slowdowns, once they've lasted long enough to be known.
- **What makes up a try, and that a quality that's set aside is no load for the others.** On crowded broadcasts, the tries are read back from what was published, and each piece is compared with the slow model.
- **That a channel takes no room before its notice, or once it has stopped counting.** Each piece is compared with the slow model, and adding a channel has to leave all that happens before its notice as it was.
- **That others get a paused quality's room, and that a pause causes no shortage of its own.** Each piece is compared with the slow model. If the scenario's last quality is paused throughout, changing its cost has to change nothing. With plenty of slots, only the paused pieces may be missing. With few, pauses that bring no quality on air may suspend none for lack of capacity.
- **That with no fault and no lost message, maintenance destroys no work that's still wanted.** This is checked against the real periods.
- **The reasons.** Each step of a story is checked against the messages, and each suspension's reason against the model. Their words are tested on examples, and the listing and the chart are read back.
- **That one worker's fault or maintenance costs no basic piece, if each worker could do everything alone.** With smaller workers it can, even while slots stand idle. A lag beside a worker with a single slot is tried too, and may cost three pieces at most.
- **That a doubtful copy never keeps a basic piece from a sure one.** The witness checks each turn, including under lags that leave pieces a slim chance.
- **That everything is published when there's no fault and plenty of room.** If costs and delays are exact too, a quality with a close deadline is either whole or suspended.
- **That an overload spares the most important channel.** This is tried with one useful slot, and pieces of one cost.
- **That the piece that matters more gets the slot when not all can be in time.** Up to four basic or optional pieces are drawn that are ready together on one slot. Several slots are tried on examples.
- **That the running time grows in step with the length.** Scripts compare a week with a day, and long with short runs for each kind of line that has times.
- **That optional qualities seldom cost a basic piece.** Calm runs, with equal and unequal speeds, are compared with the same runs without them. That isn't a guarantee, though a search of 40,000 runs found no exception.

The order in which pieces are served, which slot each prefers, when one is duplicated, the workers' encoding and reports, the scenario reader and the simulation are tested mostly on examples. Overflow and indexes are checked at run time, and the claims about a call assume that it returns.

## The code

| Part | Files in src/ |
|-|-|
| The input | scenario, periods, parse, fields |
| A worker's rules | worker, messages |
| The dispatcher's rules | dispatcher, with contact and pace (what it believes), schedule and forecast (slots), governor and guests (capacity), timetable (when channels count), sequence (publishing), tries (setting aside) and reasons |
| Its claims' terms, and their proof | dispatcher_terms, dispatcher_proof |
| The simulated world | simulation, network, faults |
| The command | main, chart, listing, wording |
