            0:00      0:10
sport 360p  ████████████████████
news 360p   _███████████████████
shop 360p   _XXXXXXXXXXXXXXXXXXX
            (█ published, · suspended, X gap, _ off air)

oslo        ────────────────────
            (─ well, X crashed, / cut off, s slow, ~ lagging)

sport (priority 2)
  360p (basic): 4 of 4 published
    #0-3  0:00-0:20  published

news (priority 1)
  360p (basic): 4 of 4 published
    #0-3  0:01-0:21  published

shop (priority 9)
  360p (basic): 0 of 4 published
    #0-3  0:01-0:21  GAP: waited for a slot; no available worker could finish it in time
