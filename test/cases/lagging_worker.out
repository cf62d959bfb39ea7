           0:00      0:10      0:20      0:30      0:40      0:50
news 360p  ████████████████████████████████████████████████████████████
kids 360p  ████████████████████████████████████████████████████████████
           (█ published, · suspended, X gap)

oslo       ────────────────────────────────────────────────────────────
bergen     ──────────~~~~~~~~~~~~~~~~~~~~~~~~~~~~~~~~~~~~~~~~~~~~~~~~~~
           (─ well, X crashed, / cut off, s slow, ~ lagging)

news (priority 1)
  360p (basic): 60 of 60 published
    #0-59  0:00-1:00  published

kids (priority 2)
  360p (basic): 30 of 30 published
    #0-29  0:00-1:00  published
