            0:00      0:10      0:20
news 360p   ██████████████████████████████
news 720p   ██████████··············██████
news 1080p  ██████████████████████████████
            (█ published, · suspended, X gap)

oslo        ──────────────────────────────
            (─ well, X crashed, / cut off, s slow, ~ lagging)

news (priority 1)
  360p (basic): 15 of 15 published
    #0-14  0:00-0:30  published
  720p (optional): 8 of 15 published
    #0-4    0:00-0:10  published
    #5-9    0:10-0:20  suspended: paused by the operator
    #10-11  0:20-0:24  suspended: waiting for a boundary that all of the channel's qualities share
    #12-14  0:24-0:30  published
  1080p (optional): 5 of 5 published
    #0-4  0:00-0:30  published
