# Reviews

The five bugs below have been fixed, except for the last example of the second review's bug 3, where the `worker` lines are swapped. There a duplicate throws out a piece that's already running, which README.md lists as a limit. The points for the owner to decide still stand, except that the first review's 2 and 3 are now rules.

## 2027-01-08, at 1c461b2

### What I tried
- 12,000 random scenarios with faults, lost messages, schedules and pauses, whose listing and trace a separate script read back. It checked the count and order of pieces, when gaps are published, which pieces are paused, returns at shared boundaries and sending during maintenance. Splitting and reordering the pauses and maintenance had to change nothing. All held, and none panicked.
- 20,000 scenarios with no fault, of which each that had no gap was run again with one pause, to see what else is lost. That found bug 1.
- Values at their limits, names that are keywords or aren't ASCII, a BOM and CRLF, a file that's cut short, doubled or linked, and the output as input. I found no bug there.
- Large inputs, which found bug 2. An hour of 30 channels also takes 32s on a worker with 10,000 slots, and 89s when overloaded with deadlines of 10m.

### Bugs

**1. A short pause suspends another channel's quality, and nothing gets its room.**

    broadcast length 1m
    channel news deadline 3s
    quality 360p cost 400ms
    quality 720p cost 1.4s
    quality 1080p cost 1.8s
    channel kids priority 2 deadline 3s
    quality 360p cost 600ms
    quality 720p cost 800ms
    worker oslo slots 2
    pause news quality 720p from 20.5s until 21.5s

*The right answer* is that kids 720p publishes 30 of 30, as it does without the last line. The ticket says that "a pause is no shortage" and that "a pause in which no piece starts leaves nothing out". README.md says that a pause "causes no shortage of its own". No worker fails here, and no quality gains a piece.

*The program* publishes 24 of 30. News 720p is whole, and news 1080p is suspended throughout, in both runs.

    #10     0:20-0:22  suspended: needs 2.18 slots in all, but there are 2.00 even with every worker well
    #11-15  0:22-0:32  suspended: waiting for capacity to stay steady for 10s

It isn't only pauses with no piece in them. With `from 20s until 30s`, kids 720p is off from 0:18 to 0:40, and news 1080p still publishes nothing. So the operator frees room, and viewers of another channel lose 22 seconds of a quality for it. A longer pause that really lets a quality of higher rank on air is another matter, and may fairly keep a lower one out.

**2. A schedule of several days takes time by the square of its length.**

Take test/day.sh's scenario for seven days: `length 168h`, programmes 0 to 671, and maintenance for hours 0 to 167. That's 3,707 lines, well within the limits, with the same load at every hour.

*The right answer* is at most about seven times a day's 22s. One channel alone for a week takes 12s.

*The program* took 878s, with no gap in its output. Two days took 77s, and three 159s.

### For the owner to decide
README.md or NOTES.md allows each of these. I tried them all, and each could hurt a user.

1. **A paused quality's cost still decides between others.** Channel a has 360p at 200ms, 720p paused from 0s, and 1080p at 3s in pieces of 6s. Channel b has 360p at 200ms and 720p at 1.6s. Both have deadlines of 8s, on 3 slots at 60%. If the paused quality costs 800ms, a's 1080p is whole and b's 720p never runs. If it costs 1.8s, it's the reverse, so the cheaper is given up. NOTES.md says that a pause changes no rank, but the ticket says that a paused quality is no load for another.
2. **The return from a pause can be much later than the ticket says** (NOTES.md's first question). With pieces of 2s and 2002ms, a pause from 10s until 12s keeps the quality off for the rest of a 10-minute broadcast. A quality that's paused for good still sets the boundaries: with its pieces of 6s, another that's paused until 20s is back at 24s.
3. **A shortage during a pause delays the return** (its second question). If the only worker has maintenance from 22s until 22.1s, a quality that's paused from 10s until 24s is back at 34s. It also happens with no fault or maintenance, when a quality that the pause let in crowds a third.
4. **One long deadline lengthens every notice, even after its channel has ended.** Beside a channel with `deadline 90s until 2s`, a second of maintenance on the only worker at 100s suspends a cheap 720p from 0:08 to 1:52.
5. **A basic piece isn't tried before maintenance unless it's sure to be back,** even if nobody else can take it. With `cost 500ms..3s`, a deadline of 4s and maintenance from 4.9s until 10s, piece #0 is a gap while the only worker stands idle. Without that line it's back at 3.22s.
6. **A worker that's under maintenance for good still counts in "with every worker well".** A quality that fits only with that worker never runs, and keeps a cheap one of lower rank out for the whole broadcast, though there's room for it.
7. **Basic pieces throw out optional work even with seconds to spare.** Three channels with basic costs of 200ms and deadlines of 6s share 3 slots. The only optional quality costs 2s, and publishes 1 of 30 pieces, with 11 gaps, though all the work would fill under half of the slots.
8. **README.md's other two limits are as it says.** A long basic piece leaves gaps in a more important channel, and slow workers on a slow network are refused a quality that they could carry.

## 2027-01-08, second review, at 767c42f

The first review checked single runs against the rules, and looked hardest at pauses. This one asks whether the outcome is sensible. The program hasn't changed, so that review's bugs still stand.

### What I tried
- 18,000 random scenarios, each compared with close variants: more or faster workers, a later deadline, the lines reordered, fewer channels or qualities, a passing fault or channel, and a spare worker that's unwell. That found bugs 2 and 3. Basic qualities always recovered from a passing fault, and pausing every optional quality never saved a basic one more than two pieces.
- 7,559 scenarios in which each worker alone published everything, run with each kind of fault. A lag cost more than three pieces in 15 runs, and a slowdown in one. Crashes and cuts never cost more than three, and maintenance cost none.
- Channels whose pieces are due at nearly the same time, by hand. That found bug 1.
- 4,000 scenarios with no pause, against the program from before pauses (10fdf22). The output and the trace were the same. The 22 given cases pass.
- Odd times, extreme seeds, bad options, a folder as input and a full disk. I found no bug there.
- An hour of 30 channels with 1,440 crashes, heavy loss, a lag of 30m or 500 workers takes under 10s. 120 channels take 19s, and 240 take 67s.

### Bugs

**1. The most important channel loses every piece to the least important.**

    broadcast length 1m
    channel news priority 1 deadline 3s piece 4s
    quality 360p cost 1.6s
    channel shop priority 9 deadline 2.9s piece 4s
    quality 360p cost 1.6s
    worker oslo

*The right answer* is that news publishes 15 of 15. Both pieces are ready at the same moment, the slot is free, and only one of them can be in time, which is what priorities are for. README.md says that "an overload spares the most important channel", tried "with one useful slot, and pieces of one cost", as here. Its limit about a long piece that's already running doesn't apply. NOTES.md does say that the earliest deadline goes first, but no owner would want this from it.

*The program* publishes 0 of 15 for news, and 15 of 15 for shop.

    #0-14  0:00-1:00  GAP: waited for a slot; no available worker could finish it in time

If shop's deadline is 3s, news is whole. It's also whole if a third channel is added, like shop but with a deadline of 3s, so more load helps it. A crash can bring the bug on too: with shop's deadline at 2s and a second worker that crashes at 10s, news publishes nothing from 0:08.

**2. A worker that reports late keeps a basic quality off the air, though the other worker could do everything.**

    broadcast length 10m
    channel news deadline 3s piece 1s
    quality 360p cost 400ms
    channel kids priority 2 deadline 3s
    quality 360p cost 1s
    worker oslo
    worker bergen slots 2
    lag bergen by 2s from 10s

*The right answer* is that kids publishes all 300, or very nearly. Either worker alone publishes everything, and so does this scenario with `crash bergen from 10s` in place of the lag. README.md says that one worker's fault "costs no basic piece, if each worker could do everything alone". NOTES.md gives a lagging worker the "pieces that it can return in time". Bergen can't return one of these, since 1s of work, 2s of lag and the network come to more than 3s.

*The program* publishes 7 of 300 for kids. It sends piece after piece to bergen, and throws out the copy on oslo that could be in time.

    GAP: sent to bergen; duplicated on oslo; gave up its slot on oslo to a basic piece; duplicated on oslo; gave up its slot on oslo to a basic piece; its deadline passed

With that exact cost, it takes a lag within about 50ms of 2s. With a range it's easier to hit: in one minute with `cost 600ms..1.1s`, lags of 2s, 2.2s and 2.4s leave 23, 11 and 7 of 30 pieces, and a crash leaves all 30.

**3. Adding a healthy worker takes a whole quality off the air, in favour of a higher one that hardly runs.**

    broadcast length 1h
    channel news deadline 4s piece 4s
    quality 360p cost 700ms
    quality 720p cost 1.5s
    quality 1080p cost 2.5s
    worker oslo
    worker bergen speed 50%

*The right answer* is that 720p publishes 900 of 900, or nearly, as it does without bergen. It's also whole with bergen if 1080p is paused. SPEC.md gives up the higher qualities when capacity is short, and NOTES.md gives them up "from the top of its channel". NOTES.md's rules allow each step, but no owner would want the result: with no fault, more capacity yields a sixth as many optional pieces.

*The program* publishes 37 of 900 for 720p, and 109 of 900 for 1080p. At each return, 1080p gets oslo and 720p has two gaps. Then both are suspended, with `news 720p missed a piece for want of a slot`, and it starts again after a longer wait.

The order of the `worker` lines can do the same. Take 2m of that channel with costs of 2s, 2.2s and 3s. With `worker a` above `worker b slots 2`, 720p publishes 30 of 30. With the two lines swapped, it publishes 3, and 1080p publishes 9.

### For the owner to decide
README.md or NOTES.md allows each of these. I tried them all, and each could hurt a user.

1. **A slowdown of 1% can cost most of a quality.** A channel has pieces of 1s, a deadline of 5s, and costs of 500ms and 1.3s, on one slot at 150% and one at 100%. With `slow … speed 99% from 0s` on the second, 720p publishes 36 of 300, since that worker is unwell and its basic pieces are duplicated. If its own `speed` is 99%, 720p is whole.
2. **A quality that often runs late is never suspended.** With `cost 2s..5.5s`, a deadline of 4s and 20 slots, 60 of 150 pieces are gaps, scattered over the whole broadcast. They read `oslo ran late`, though oslo is well.
3. **A spare worker that's down for good stops any quality from being set aside.** Take costs of 1.6s and 1.5s, a deadline of 3s, a delay of 20ms and two single slots. The optional quality is set aside after 6 gaps. Add a third worker that's crashed or under maintenance from 0s, and it keeps returning, with 18 gaps in 10m and nothing published.
4. **A suspension's cause may never be named.** If a channel starts at 20s with a deadline of 4s, and its only worker is crashed from 14s until 18s, the first four optional pieces just read `waiting for capacity to stay steady for 10s`.
5. **The chart hides a fault after the broadcast's end, which can still cost its last pieces.** In a broadcast of 20s, `crash w from 20s` leaves a gap, and the chart shows the worker well throughout.
6. **A `#` in a worker's name silently drops the rest of its line.** `worker enc#1 slots 4` is read as a worker `enc` with one slot, and a quality is suspended for want of the other three.
