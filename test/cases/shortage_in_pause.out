           0:00      0:10      0:20      0:30
news 360p  ████████████████████████████████████████
news 720p  ██████████················██████████████
           (█ published, · suspended, X gap)

oslo       ────────────────────────────────────────
bergen     ────────────XXXXXXX─────────────────────
old        ────────────────────────────────────────
           (─ well, X crashed, / cut off, s slow, ~ lagging)

news (priority 1)
  360p (basic): 20 of 20 published
    #0-19  0:00-0:40  published
  720p (optional): 12 of 20 published
    #0-4    0:00-0:10  published
    #5-9    0:10-0:20  suspended: paused by the operator
    #10-12  0:20-0:26  suspended: waiting for capacity to stay steady for 6s
    #13-19  0:26-0:40  published
