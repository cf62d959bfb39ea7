               0:00      0:10      0:20      0:30      0:40      0:50
nyheter 360p   ████████████████████████████████████████████████████████████
nyheter 720p   ██████████████████························██████████████████
nyheter 1080p  ████████████XXXXXX························██████████████████
               (█ published, · suspended, X gap)

oslo           ──────────────────XXXXXXXXXXXXX─────────────────────────────
bergen         ────────────────────────────────────────────────────────────
               (─ well, X crashed, / cut off, s slow, ~ lagging)

nyheter (priority 1)
  360p (basic): 30 of 30 published
    #0-29  0:00-1:00  published
  720p (optional): 18 of 30 published
    #0-8    0:00-0:18  published
    #9-15   0:18-0:32  suspended: needs 1.15 slots in all, but there are 1.00 with oslo silent
    #16-18  0:32-0:38  suspended: waiting for capacity to stay steady for 6s
    #19-20  0:38-0:42  suspended: waiting for a boundary that all of the channel's qualities share
    #21-29  0:42-1:00  published
  1080p (optional): 5 of 10 published
    #0-1  0:00-0:12  published
    #2    0:12-0:18  GAP: sent to oslo; oslo went silent; no available worker could finish it in time
    #3-5  0:18-0:36  suspended: needs 1.90 slots in all, but there are 1.00 with oslo silent
    #6    0:36-0:42  suspended: waiting for capacity to stay steady for 6s
    #7-9  0:42-1:00  published
