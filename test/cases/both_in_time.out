           0:00      0:10      0:20      0:30      0:40      0:50
news 360p  ████████████████████████████████████████████████████████████
shop 360p  ████████████████████████████████████████████████████████████
           (█ published, · suspended, X gap)

oslo       ────────────────────────────────────────────────────────────
           (─ well, X crashed, / cut off, s slow, ~ lagging)

news (priority 1)
  360p (basic): 15 of 15 published
    #0-14  0:00-1:00  published

shop (priority 9)
  360p (basic): 15 of 15 published
    #0-14  0:00-1:00  published
