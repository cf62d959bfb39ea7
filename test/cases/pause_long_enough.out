            0:00      0:10      0:20      0:30      0:40      0:50
news 360p   ████████████████████████████████████████████████████████████
news 720p   ████████████······························██████████████████
news 1080p  ······················██████████████████····················
kids 360p   ████████████████████████████████████████████████████████████
kids 720p   ██████████··········································████████
            (█ published, · suspended, X gap)

oslo        ────────────────────────────────────────────────────────────
            (─ well, X crashed, / cut off, s slow, ~ lagging)

news (priority 1)
  360p (basic): 30 of 30 published
    #0-29  0:00-1:00  published
  720p (optional): 15 of 30 published
    #0-5    0:00-0:12  published
    #6-20   0:12-0:42  suspended: paused by the operator
    #21-29  0:42-1:00  published
  1080p (optional): 9 of 30 published
    #0-5    0:00-0:12  suspended: needs 2.35 slots in all, but there are 2.00 even with every worker well
    #6-10   0:12-0:22  suspended: waiting for capacity to stay steady for 10s
    #11-19  0:22-0:40  published
    #20-29  0:40-1:00  suspended: needs 2.35 slots in all, but there are 2.00 even with every worker well

kids (priority 2)
  360p (basic): 30 of 30 published
    #0-29  0:00-1:00  published
  720p (optional): 9 of 30 published
    #0-4    0:00-0:10  published
    #5-20   0:10-0:42  suspended: needs 2.02 slots in all, but there are 2.00 even with every worker well
    #21-25  0:42-0:52  suspended: waiting for capacity to stay steady for 10s
    #26-29  0:52-1:00  published
