            0:00
news 360p   ██████████
news 720p   ··········
news 1080p  ··········
            (█ published, · suspended, X gap)

oslo        ──────────
old         ──────────
            (─ well, X crashed, / cut off, s slow, ~ lagging)

news (priority 1)
  360p (basic): 5 of 5 published
    #0-4  0:00-0:10  published
  720p (optional): 0 of 5 published
    #0-4  0:00-0:10  suspended: the workers that are fast enough for it have no room
  1080p (optional): 0 of 1 published
    #0  0:00-0:10  suspended: no available worker is fast enough for its deadline
