            0:00      0:10      0:20      0:30      0:40      0:50
news 360p   ████████████████████████████████████████████████████████████
news 720p   ████████████████████████████████████████████████████████████
news 1080p  XXXXXXXXXX····················XXXXXXXXXX····················
            (█ published, · suspended, X gap)

oslo        ────────────────────────────────────────────────────────────
            (─ well, X crashed, / cut off, s slow, ~ lagging)

news (priority 1)
  360p (basic): 6 of 6 published
    #0-5  0:00-1:00  published
  720p (optional): 6 of 6 published
    #0-5  0:00-1:00  published
  1080p (optional): 0 of 6 published
    #0    0:00-0:10  GAP: waited for a slot; no available worker could finish it in time
    #1    0:10-0:20  suspended: news 1080p missed a piece for want of a slot
    #2    0:20-0:30  suspended: waiting for capacity to stay steady for 10s
    #3    0:30-0:40  GAP: waited for a slot; no available worker could finish it in time
    #4-5  0:40-1:00  suspended: news 1080p missed a piece for want of a slot
