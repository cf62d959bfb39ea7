# Notes

## Open questions about the spec
- Should a basic piece or a duplicate throw out a channel's higher quality before its lower one? Today it goes by the channel's priority, the work done and which workers it can use. So the order of the `worker` lines can still cost a lower quality most of its pieces (REVIEWS.md, second review, bug 3).

## Rules that must always hold
1. What has been published never changes. A sequence only grows, in order, and skips no piece.
2. Viewers never wait for a late piece. It's published as a gap once its deadline has passed, and a piece that came back in time is never a gap.
3. An optional quality never takes or keeps a slot that a waiting basic piece needs.
4. Whatever the schedule, a suspended or paused quality returns only after capacity has been steady, and only at a boundary shared by all of its channel's qualities. A shortage during a pause brings its wait too.
5. A delayed or repeated message never undoes a newer one.
6. Every gap and every reduction is explained.
7. A quality is set aside after three empty tries in a row, and never otherwise. A basic quality never is.
8. A quality that's set aside takes no room from another, and doesn't return until a channel stops counting.
9. A quality that gets in because another was set aside still waits for steady capacity and a shared boundary.
10. No piece is sent to a worker that's stopped for maintenance. With no fault and no lost message, maintenance never destroys work that's still wanted.
11. A channel takes no room from another before its notice, or once it has stopped counting.
12. A paused piece is never sent to a worker, and is never called a gap.
13. A quality counts as no load for another while it's paused.
14. When only one of two waiting pieces of the same kind can be in time on the only slot, the one that matters more gets it.
15. A basic piece's doubtful copy never costs it a copy that's sure to be in time.
16. A pause that's too short to bring any quality on air suspends no other for lack of capacity.

## Other rules that a user would notice
**Sequences**
- Each quality has its own sequence. A missed piece is a gap in its own quality, and doesn't hold back the others.
- A shared boundary is a time at which all of the channel's qualities start a piece, however rare that is. With pieces of 2s, 2s and 6s, that's every 6s.

**Time**
- All nodes share a clock that moves 10ms at a time. The dispatcher decides every 50ms, so a gap is published up to 50ms after its deadline.
- A quality's last piece has its full length, even if that runs past the end of its channel or of the broadcast.
- A piece's cost is drawn once from its range, and is the same on every worker. The dispatcher knows only the range.

**Workers**
- Only workers and the network fail. The dispatcher can't.
- A worker reports every 250ms, and whenever it finishes a piece.
- It's silent once no new report has come for 1s plus the network's longest delay, and then it gets no work.
- If its reports are over 1s later than the network explains, it doesn't count as capacity. It still gets pieces that it can return in time.

**Slots**
- Basic pieces go first, then duplicates, and then optional pieces. Within each, the earliest deadline goes first, and priority breaks a tie. For an optional piece, that's its deadline less its average cost.
- Pieces of a quality that capacity doesn't reach go after the others of their kind, by priority. If a basic quality has no room on the workers that are fast enough for it, every basic one that's no more important goes there too. A piece that's unlikely to make it gives way to one that's likely to.
- That order gives way to importance when pieces can't all be in time, as README.md says under "Who goes first".
- A basic piece prefers a worker that's sure to be in time, and then one that hasn't been unwell within the last `steady`. Of those it takes the slowest that leaves time for a second try, or else the fastest. Only among such equals does it look at what it would interrupt: nothing, then a late piece, an optional one or a duplicate, from the least important channel, with the least work done.
- But it leaves an optional piece or a duplicate alone if it can take a free slot that's sure to be in time, on a worker that has been well, and still leave as many such slots as there are channels that count, none of them slower.
- Optional work decides between equal workers, where a duplicate goes, and when a worker next reports. So it may, rarely, cost or save a basic piece by way of which worker that gets.
- A duplicate or an optional piece prefers a free slot that's sure to be in time, on a worker that has been well, and then the worker with the most free slots.
- A basic piece is sent if it has any chance. A duplicate or an optional piece is sent only if it would be in time on average.
- A piece is reassigned if its worker is silent, reports that it will be late, or turns out not to have it. The first copy back counts.
- A basic piece gets one duplicate on another worker if it's overdue, if no other worker, busy or not, would have time for a second try, or if its worker was unwell within the last `steady`. A silent worker doesn't count as one that would have time. If the one that would turns out to be busy, the piece can be lost while slower ones stand idle.
- A copy is *doubtful* if it has a chance, but would be late with bad luck. A basic piece that has one, and no copy that's sure and isn't overdue, waits in line as if it had none, but only for a slot that's sure to be in time. That reads `duplicated`, and may be its third copy. From the next turn, the sure copy is the one that's protected, and the others count as duplicates.
- A waiting basic piece throws out optional work at once. That work starts again if there's time.
- A duplicate may take an optional piece's slot, and a waiting basic piece may take a duplicate's. The only copy of a basic piece that's on time is never interrupted, even for a more important channel.

**Suspensions**
- A quality needs capacity for itself and all that rank above it, counting the messages' round trip, plus 10%. That has to hold of all the slots together, and also of the workers that are fast enough for its deadline, each at its own speed and lag. For an optional quality, being fast enough allows for the wait until the dispatcher's next turn. A basic quality is never suspended.
- Duplicates aren't counted as load.
- The total capacity is cautious: a worker's speed also scales the time that its messages take.
- The least important channel gives up qualities first, and among equals the costliest, from the top of its channel. A quality that wouldn't fit even with every worker well stays suspended, and doesn't keep others out.
- Pieces that were recorded before a suspension are still tried.
- If an optional piece is missed only for want of a slot, the lowest-ranked quality on air is suspended too, and those below it start their wait again. If that quality is given up again within 8 times `steady`, its wait doubles, up to 9 times `steady`.

**Setting a quality aside**
- A *try* is an optional quality's stretch on air, from the start or a return until it's next suspended, or a pause leaves out a piece. It starts where its first piece does, so a quality that's suspended before its first piece hasn't had one.
- A try is *empty* if every piece of it was missed only for want of a slot, and the dispatcher took every worker to be well, and clear of maintenance and its notice, at each turn from the try's start until its last gap was published. Any other try sets the count back to zero.
- Once the third empty try in a row has ended and been published, the quality is *set aside* until a channel stops counting. Each piece that's recorded after that reads `suspended: it published nothing in three tries, with every worker well`. While all the slots together fall short of it, or no worker is fast enough, that reason is given instead.
- With a short `steady`, it may have returned before that last gap was published. It's still set aside. The pieces that were recorded meanwhile are tried, but their gaps suspend no other quality.
- It then counts as no load for any other quality, like one that wouldn't fit with every worker well. Those that now fit return by the usual rules, and any wait that had begun runs its course. One that gets in may keep out a quality that ranks below it.

**Channels that come and go**
- The *notice* is the longest `deadline` of any channel.
- A channel's piece #0 starts at its `from`, and its shared boundaries count from there. Each quality's last piece is the last to start before `until`, or before the broadcast's end if that's sooner.
- A channel *counts* from the notice before its `from`. If its `until` is before the broadcast's end, it stops counting once the last deadline of any of its qualities has passed.
- What a quality needs, whether it would fit with every worker well, and which is given up for crowding all go by the channels that count. A quality can be suspended during its channel's notice, and not before.
- Once a channel has stopped counting, its gaps suspend no other quality. One that was given up for them waits only `steady` from then, even if its wait had doubled.
- When a channel stops counting, every count of empty tries goes back to zero. A try that's under way counts as the first.
- A quality that was set aside then waits `steady` from that channel's last deadline, even if its wait had doubled, and returns by the usual rules. Its pieces that started before that deadline are explained as if it were still set aside.
- Any other doubled wait runs its course when a channel stops counting.

**Maintenance**
- It stops a worker as a crash does. Periods that overlap or touch act as one.
- From the notice before it starts, the worker is no capacity, and suspensions call it `under maintenance`, whatever else is wrong with it.
- Until it starts, the worker still gets work, but a piece that's due after the start only if it's sure to be back by the start. The worker is counted on for a second try only on the same terms, however short the maintenance is.
- A piece that it still holds at the start, and that's due later, is reassigned with the step `oslo stopped for maintenance`.
- It stays under maintenance, with no work, until a report that it sent after the end arrives. Silence is counted from the end, so one that doesn't come back becomes silent.
- Maintenance isn't being unwell, so the worker is neither avoided nor duplicated afterwards. A fault during the notice still counts, and so does silence after the end.
- A gap's explanation ends with ` (oslo under maintenance)` if the period overlaps the time from its recording's end to its deadline, and doesn't merely touch it. Several go in the workers' order.

**Pauses**
- A piece is *paused* if it starts at or after a pause's `from`, and before its `until`. It reads `suspended: paused by the operator`, whatever other reason there may be. Pauses of one quality that overlap or touch act as one.
- From `from` to `until`, with no notice, the quality is no load for any other, isn't the one that's given up for crowding, and its gaps suspend no other quality. Doubled waits run their course, its own and those for its earlier gaps.
- A quality that fits only because of pauses keeps no other out unless it could have a piece recorded and tried before they end, and before its own channel does. That goes by its waits so far and the pauses in force, and not by pauses, channels or maintenance that are still to come. If a shortage then puts its return off too far, it gives the room back at once.
- Once it has had a piece tried, it keeps its room for as long as it fits.
- A pause changes neither the qualities' ranks nor the channel's shared boundaries.
- A paused quality is still short of whatever it would lack on air, and waits `steady` after that as usual. The pause itself brings no such wait.
- Once a piece has been left out, the quality is suspended like any other until it returns, at a shared boundary. So it starts a wait if one of higher rank is given up for crowding. A pause in which no piece starts brings no wait for a boundary.
- A pause doesn't reset the count of empty tries, or bring back a quality that's set aside.
