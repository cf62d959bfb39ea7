           0:00      0:10
news 360p  ████XX██████████████
           (█ published, · suspended, X gap)

oslo       ──────XX────────────
bergen     ──────XXXXX─────────
           (─ well, X crashed, / cut off, s slow, ~ lagging)

news (priority 1)
  360p (basic): 9 of 10 published
    #0-1  0:00-0:04  published
    #2    0:04-0:06  GAP: sent to oslo; duplicated on bergen; oslo went silent; oslo lost it or never got it; bergen went silent; no available worker could finish it in time
    #3-9  0:06-0:20  published
