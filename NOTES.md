# Notes

README.md explains the terms that are used here.

## Rules that must always hold
1. What has been published never changes. A sequence only grows, in order, and skips no piece.
2. Viewers never wait for a late piece. It's published as a gap once its deadline has passed, and a piece that came back in time is never a gap.
3. Every gap and every reduction is explained.
4. A delayed or repeated message never undoes a newer one.
5. An optional quality never takes or keeps a slot that a waiting basic piece needs.
6. When only one of two waiting pieces of the same kind can be in time on the only slot, the one that matters more gets it.
7. A basic piece's doubtful copy never costs it a copy that's sure to be in time.
8. No piece is sent to a worker that's stopped for maintenance. With no fault and no lost message, maintenance never destroys work that's still wanted.
9. Whatever kept a quality off the air, and whatever made room for it, it returns only after capacity has been steady, and only at a boundary shared by all of its channel's qualities.
10. An optional quality is set aside after three empty tries in a row, and never otherwise. It then doesn't return until a channel stops counting. A basic quality is never set aside.
11. A quality takes no room from another while it's set aside or paused, or while its channel doesn't count.
12. A paused piece is never sent to a worker, and is never called a gap.
13. A pause that's too short to bring any quality on air suspends no other for lack of capacity.

## Other rules that a user would notice
**Time**
- The shared clock moves 10ms at a time. A gap is published at the first turn after its deadline, so up to 50ms after it.
- A piece's cost is drawn once from its range, and is the same on every worker. The dispatcher knows only the range.

**Workers**
- A worker reports every 250ms, and whenever it finishes a piece.
- It's silent once no new report has come for 1s plus the network's longest delay, and then it gets no work.
- If its reports are over 1s later than the network explains, it doesn't count as capacity. It still gets pieces that it can return in time.

**Slots**
- Duplicates go after the basic pieces in the line, and before the optional ones. Priority breaks a tie between deadlines. An optional piece goes by its deadline less its average cost.
- Pieces of a quality that capacity doesn't reach go after the others of their kind, by priority. If a basic quality has no room on the workers that are fast enough for it, every basic one that's no more important goes there too. A piece that's unlikely to make it gives way to one that's likely to.
- A basic piece prefers a worker that's sure to be in time, and then one that hasn't been unwell within the last `steady`. Of those it takes the slowest that leaves time for a second try, or else the fastest. Only among such equals does it look at what it would interrupt: nothing, then a late piece, an optional one or a duplicate, from the least important channel, with the least work done.
- But it leaves an optional piece or a duplicate alone if it can take a free slot that's sure to be in time, on a worker that has been well, and still leave as many such slots as there are channels that count, none of them slower.
- A duplicate or an optional piece prefers a free slot that's sure to be in time, on a worker that has been well, and then the worker with the most free slots.
- A basic piece is sent if it has any chance. A duplicate or an optional piece is sent only if it would be in time on average.
- A piece is reassigned if its worker is silent, reports that it will be late, or turns out not to have it. The first copy back counts.
- A basic piece gets one duplicate on another worker if it's *overdue* (later than bad luck explains), if no other worker, busy or not, would have time for a second try, or if its worker was unwell within the last `steady`. A silent worker doesn't count as one that would have time.
- A basic piece that has a doubtful copy, and none that's sure and isn't overdue, waits in line as if it had no copy. The sure one that it gets reads `duplicated`, and may be its third. From the next turn, the others count as duplicates.
- A duplicate may take an optional piece's slot, and a waiting basic piece may take either's. Optional work that's thrown out starts again if there's time.

**Suspensions**
- A quality needs capacity for itself and all that rank above it, counting the messages' round trip, plus 10%. That has to hold of all the slots together, and also of the workers that are fast enough for its deadline, each at its own speed and lag. For an optional quality, being fast enough allows for the wait until the dispatcher's next turn.
- Duplicates aren't counted as load.
- The total capacity is cautious: a worker's speed also scales the time that its messages take.
- A quality that wouldn't fit even with every worker well stays suspended, and doesn't keep others out.
- Pieces that were recorded before a suspension are still tried.
- When a quality is given up for crowding, those that rank below it and are suspended start their wait again. If it's given up again within 8 times `steady`, its wait doubles, up to 9 times `steady`.

**Setting a quality aside**
- A try starts where its first piece does, so a quality that's suspended before its first piece hasn't had one. It ends when the quality is next suspended, or a pause leaves out a piece.
- For a try to be empty, the dispatcher has to take every worker to be well, and clear of maintenance and its notice, at each turn from the try's start until its last gap is published.
- The quality is set aside once the third empty try has ended and been published. Each piece that's recorded after that reads `suspended: it published nothing in three tries, with every worker well`. While all the slots together fall short of it, or no worker is fast enough, that reason is given instead.
- With a short `steady`, it may have returned before that last gap was published. It's still set aside. The pieces that were recorded meanwhile are tried, but their gaps suspend no other quality.
- A quality that gets its room may keep out one that ranks lower still.

**When a channel stops counting**
- Its gaps suspend no other quality. One that was given up for them waits only `steady` from then, even if its wait had doubled.
- A try that's under way counts as the first of the new count.
- A quality that was set aside waits only `steady` from that channel's last deadline, even if its wait had doubled. Its pieces that started before that deadline are explained as if it were still set aside.

**Maintenance**
- From the notice on, suspensions call the worker `under maintenance`, whatever else is wrong with it.
- The worker is counted on for a second try only if it could be sent the piece then, however short the maintenance is.
- A piece that it still holds at the start, and that's due later, is reassigned with the step `oslo stopped for maintenance`.
- Its silence is counted from the end of the maintenance.
- Maintenance isn't being unwell, but a fault during the notice is, and so is silence after the end.
- A gap names maintenance that overlaps its time, and not one that merely touches it. Several workers are named in the order of their lines.

**Pauses**
- A paused quality's gaps suspend no other quality.
- Whether a quality that fits only because of pauses could have a piece tried goes by its waits so far and its own channel's end. If a shortage then puts its return off too far, it gives the room back at once. It's still explained as usual, so it may read as waiting for steady capacity. Once it has had a piece tried, it keeps its room for as long as it fits.
- A pause suspends its quality only from the first piece that it leaves out. Until then, the quality starts no wait when one of higher rank is given up for crowding, and needs no shared boundary to carry on.
