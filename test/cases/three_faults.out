           0:00      0:10      0:20      0:30      0:40      0:50
news 360p  ████████████████████████████████████████████████████████████
news 720p  ████XX··········████XX··········████████XX··········████████
           (█ published, · suspended, X gap)

oslo       ────────────────────────────────────────────────────────────
bergen     ──────sssssss─────────~~~~~~~─────────────///////───────────
           (─ well, X crashed, / cut off, s slow, ~ lagging)

news (priority 1)
  360p (basic): 30 of 30 published
    #0-29  0:00-1:00  published
  720p (optional): 12 of 30 published
    #0-1    0:00-0:04  published
    #2      0:04-0:06  GAP: sent to bergen; bergen ran late; sent to oslo; gave up its slot on oslo to a basic piece; no available worker could finish it in time
    #3-6    0:06-0:14  suspended: needs 1.15 slots in all, but there are 1.10 with bergen slowed to 10%
    #7      0:14-0:16  suspended: waiting for capacity to stay steady for 2s
    #8-9    0:16-0:20  published
    #10     0:20-0:22  GAP: sent to bergen; bergen went silent; sent to oslo; gave up its slot on oslo to a basic piece; no available worker could finish it in time
    #11     0:22-0:24  suspended: needs 1.15 slots in all, but there are 1.00 with bergen silent
    #12-14  0:24-0:30  suspended: needs 1.15 slots in all, but there are 1.00 with bergen reporting late
    #15     0:30-0:32  suspended: waiting for capacity to stay steady for 2s
    #16-19  0:32-0:40  published
    #20     0:40-0:42  GAP: sent to bergen; bergen went silent; sent to oslo; gave up its slot on oslo to a basic piece; no available worker could finish it in time
    #21-24  0:42-0:50  suspended: needs 1.15 slots in all, but there are 1.00 with bergen silent
    #25     0:50-0:52  suspended: waiting for capacity to stay steady for 2s
    #26-29  0:52-1:00  published
