# Reviews

## 2027-01-08, at 1c461b2

### What I tried
- 12,000 random scenarios with faults, lost messages, schedules and pauses, whose listing and trace a separate script read back. It checked the count and order of pieces, when gaps are published, which pieces are paused, returns at shared boundaries and sending during maintenance. Splitting and reordering the pauses and maintenance had to change nothing. All held, and none panicked.
- 20,000 scenarios with no fault, of which each that had no gap was run again with one pause, to see what else is lost. That found bug 1.
- Values at their limits, names that are keywords or aren't ASCII, a BOM and CRLF, a file that's cut short, doubled or linked, and the output as input. I found no bug there.
- Large inputs, which found bug 2. An hour of 30 channels also takes 32s on a worker with 10,000 slots, and 89s when overloaded with deadlines of 10m.

### Bugs

**1. A short pause suspends another channel's quality, and nothing gets its room.**

    broadcast length 1m
    channel news deadline 3s
    quality 360p cost 400ms
    quality 720p cost 1.4s
    quality 1080p cost 1.8s
    channel kids priority 2 deadline 3s
    quality 360p cost 600ms
    quality 720p cost 800ms
    worker oslo slots 2
    pause news quality 720p from 20.5s until 21.5s

*The right answer* is that kids 720p publishes 30 of 30, as it does without the last line. The ticket says that "a pause is no shortage" and that "a pause in which no piece starts leaves nothing out". README.md says that a pause "causes no shortage of its own". No worker fails here, and no quality gains a piece.

*The program* publishes 24 of 30. News 720p is whole, and news 1080p is suspended throughout, in both runs.

    #10     0:20-0:22  suspended: needs 2.18 slots in all, but there are 2.00 even with every worker well
    #11-15  0:22-0:32  suspended: waiting for capacity to stay steady for 10s

It isn't only pauses with no piece in them. With `from 20s until 30s`, kids 720p is off from 0:18 to 0:40, and news 1080p still publishes nothing. So the operator frees room, and viewers of another channel lose 22 seconds of a quality for it. A longer pause that really lets a quality of higher rank on air is another matter, and may fairly keep a lower one out.

**2. A schedule of several days takes time by the square of its length.**

Take test/day.sh's scenario for seven days: `length 168h`, programmes 0 to 671, and maintenance for hours 0 to 167. That's 3,707 lines, well within the limits, with the same load at every hour.

*The right answer* is at most about seven times a day's 22s. One channel alone for a week takes 12s.

*The program* took 878s, with no gap in its output. Two days took 77s, and three 159s.

### For the owner to decide
README.md or NOTES.md allows each of these. I tried them all, and each could hurt a user.

1. **A paused quality's cost still decides between others.** Channel a has 360p at 200ms, 720p paused from 0s, and 1080p at 3s in pieces of 6s. Channel b has 360p at 200ms and 720p at 1.6s. Both have deadlines of 8s, on 3 slots at 60%. If the paused quality costs 800ms, a's 1080p is whole and b's 720p never runs. If it costs 1.8s, it's the reverse, so the cheaper is given up. NOTES.md says that a pause changes no rank, but the ticket says that a paused quality is no load for another.
2. **The return from a pause can be much later than the ticket says** (NOTES.md's first question). With pieces of 2s and 2002ms, a pause from 10s until 12s keeps the quality off for the rest of a 10-minute broadcast. A quality that's paused for good still sets the boundaries: with its pieces of 6s, another that's paused until 20s is back at 24s.
3. **A shortage during a pause delays the return** (its second question). If the only worker has maintenance from 22s until 22.1s, a quality that's paused from 10s until 24s is back at 34s. It also happens with no fault or maintenance, when a quality that the pause let in crowds a third.
4. **One long deadline lengthens every notice, even after its channel has ended.** Beside a channel with `deadline 90s until 2s`, a second of maintenance on the only worker at 100s suspends a cheap 720p from 0:08 to 1:52.
5. **A basic piece isn't tried before maintenance unless it's sure to be back,** even if nobody else can take it. With `cost 500ms..3s`, a deadline of 4s and maintenance from 4.9s until 10s, piece #0 is a gap while the only worker stands idle. Without that line it's back at 3.22s.
6. **A worker that's under maintenance for good still counts in "with every worker well".** A quality that fits only with that worker never runs, and keeps a cheap one of lower rank out for the whole broadcast, though there's room for it.
7. **Basic pieces throw out optional work even with seconds to spare.** Three channels with basic costs of 200ms and deadlines of 6s share 3 slots. The only optional quality costs 2s, and publishes 1 of 30 pieces, with 11 gaps, though all the work would fill under half of the slots.
8. **README.md's other two limits are as it says.** A long basic piece leaves gaps in a more important channel, and slow workers on a slow network are refused a quality that they could carry.
