              0:00      0:20      0:40      1:00      1:20      1:40
nyheter low   ████████████████████████████████████████████████████████████
nyheter high  XX····XX······XX··································██████████
sport low     █████████████████████████████████████████████_______________
              (█ published, · suspended, X gap, _ off air)

a             ────────────────────────────────────────────────────────────
b             ────────────────────────────────────────────────────────────
              (─ well, X crashed, / cut off, s slow, ~ lagging)

nyheter (priority 1)
  low (basic): 60 of 60 published
    #0-59  0:00-2:00  published
  high (optional): 5 of 30 published
    #0      0:00-0:04  GAP: waited for a slot; no available worker could finish it in time
    #1      0:04-0:08  suspended: nyheter high missed a piece for want of a slot
    #2      0:08-0:12  suspended: waiting for capacity to stay steady for 4s
    #3      0:12-0:16  GAP: waited for a slot; no available worker could finish it in time
    #4-5    0:16-0:24  suspended: nyheter high missed a piece for want of a slot
    #6      0:24-0:28  suspended: waiting for capacity to stay steady for 4s
    #7      0:28-0:32  GAP: waited for a slot; no available worker could finish it in time
    #8-23   0:32-1:36  suspended: it published nothing in three tries, with every worker well
    #24     1:36-1:40  suspended: waiting for capacity to stay steady for 4s
    #25-29  1:40-2:00  published

sport (priority 1)
  low (basic): 45 of 45 published
    #0-44  0:00-1:30  published
