            0:00      0:10      0:20      0:30      0:40      0:50
news 360p   ████████████████████████████████████████████████████████████
news 720p   ████████████████████████████████████████████████████████████
news 1080p  ····························································
kids 360p   ████████████████████████████████████████████████████████████
kids 720p   ████████████████████████████████████████████████████████████
            (█ published, · suspended, X gap)

oslo        ────────────────────────────────────────────────────────────
            (─ well, X crashed, / cut off, s slow, ~ lagging)

news (priority 1)
  360p (basic): 30 of 30 published
    #0-29  0:00-1:00  published
  720p (optional): 30 of 30 published
    #0-29  0:00-1:00  published
  1080p (optional): 0 of 30 published
    #0-29  0:00-1:00  suspended: needs 2.51 slots in all, but there are 2.00 even with every worker well

kids (priority 2)
  360p (basic): 30 of 30 published
    #0-29  0:00-1:00  published
  720p (optional): 30 of 30 published
    #0-29  0:00-1:00  published
