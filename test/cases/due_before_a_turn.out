           0:00
news 360p  XXXXXX
           (█ published, · suspended, X gap)

oslo       ──────
           (─ well, X crashed, / cut off, s slow, ~ lagging)

news (priority 1)
  360p (basic): 0 of 3 published
    #0  0:00-0:02.020      GAP: its deadline passed before it could be sent
    #1  0:02.020-0:04.040  GAP: no available worker could finish it in time
    #2  0:04.040-0:06.060  GAP: its deadline passed before it could be sent
