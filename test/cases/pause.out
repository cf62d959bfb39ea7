               0:00      0:10      0:20      0:30
nyheter 360p   ████████████████████████████████████████
nyheter 720p   ██████████··········████████████████████
nyheter 1080p  ████████████████████████████████████████
               (█ published, · suspended, X gap)

oslo           ────────────────────────────────────────
               (─ well, X crashed, / cut off, s slow, ~ lagging)

nyheter (priority 1)
  360p (basic): 20 of 20 published
    #0-19  0:00-0:40  published
  720p (optional): 15 of 20 published
    #0-4    0:00-0:10  published
    #5-9    0:10-0:20  suspended: paused by the operator
    #10-19  0:20-0:40  published
  1080p (optional): 20 of 20 published
    #0-19  0:00-0:40  published
