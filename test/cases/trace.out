0:02.000  news 360p #0  sent to oslo
0:02.540  news 360p #0  back from oslo
0:02.550  news 360p #0  published
0:04.000  news 360p #1  sent to oslo
0:04.650  news 360p #1  duplicated on bergen
0:05.100  news 360p #1  oslo went silent
0:05.190  news 360p #1  back from bergen
0:05.200  news 360p #1  published
0:06.000  news 360p #2  sent to bergen
0:06.540  news 360p #2  back from bergen
0:06.550  news 360p #2  published

           0:00
news 360p  ██████
           (█ published, · suspended, X gap)

oslo       ────XX
bergen     ──────
           (─ well, X crashed, / cut off, s slow, ~ lagging)

news (priority 1)
  360p (basic): 3 of 3 published
    #0-2  0:00-0:06  published
