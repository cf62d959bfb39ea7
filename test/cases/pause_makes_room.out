              0:00      0:10      0:20      0:30      0:40      0:50
sport 360p    ████████████████████████████████████████████████████████████
sport 1080p   ████████████······························██████████████████
nyheter 360p  ████████████████████████████████████████████████████████████
nyheter 720p  ················████████████████████████····················
              (█ published, · suspended, X gap)

oslo          ────────────────────────────────────────────────────────────
              (─ well, X crashed, / cut off, s slow, ~ lagging)

sport (priority 1)
  360p (basic): 30 of 30 published
    #0-29  0:00-1:00  published
  1080p (optional): 15 of 30 published
    #0-5    0:00-0:12  published
    #6-20   0:12-0:42  suspended: paused by the operator
    #21-29  0:42-1:00  published

nyheter (priority 2)
  360p (basic): 30 of 30 published
    #0-29  0:00-1:00  published
  720p (optional): 12 of 30 published
    #0-5    0:00-0:12  suspended: needs 2.13 slots in all, but there are 2.00 even with every worker well
    #6-7    0:12-0:16  suspended: waiting for capacity to stay steady for 4s
    #8-19   0:16-0:40  published
    #20-29  0:40-1:00  suspended: needs 2.13 slots in all, but there are 2.00 even with every worker well
