              0:00      0:40      1:20      2:00      2:40      3:20
nyheter low   ████████████████████████████████████████████████████████████
nyheter high  X···X·····XX··········X····················XX···············
              (█ published, · suspended, X gap)

a             ────────────────────────────────────────────────────────────
b             ────s───────────────────────────────────────────────────────
              (─ well, X crashed, / cut off, s slow, ~ lagging)

nyheter (priority 1)
  low (basic): 120 of 120 published
    #0-119  0:00-4:00  published
  high (optional): 0 of 120 published
    #0-1     0:00-0:04  GAP: sent to b; gave up its slot on b to a basic piece; waited for a slot; no available worker could finish it in time
    #2       0:04-0:06  suspended: nyheter high missed a piece for want of a slot
    #3-7     0:06-0:16  suspended: waiting for capacity to stay steady for 10s
    #8-9     0:16-0:20  GAP: sent to b; gave up its slot on b to a basic piece; waited for a slot; no available worker could finish it in time
    #10-15   0:20-0:32  suspended: nyheter high missed a piece for want of a slot
    #16-20   0:32-0:42  suspended: waiting for capacity to stay steady for 10s
    #21-22   0:42-0:46  GAP: sent to b; gave up its slot on b to a basic piece; waited for a slot; no available worker could finish it in time
    #23-38   0:46-1:18  suspended: nyheter high missed a piece for want of a slot
    #39-43   1:18-1:28  suspended: waiting for capacity to stay steady for 10s
    #44-45   1:28-1:32  GAP: sent to b; gave up its slot on b to a basic piece; waited for a slot; no available worker could finish it in time
    #46-81   1:32-2:44  suspended: nyheter high missed a piece for want of a slot
    #82-86   2:44-2:54  suspended: waiting for capacity to stay steady for 10s
    #87-88   2:54-2:58  GAP: sent to b; gave up its slot on b to a basic piece; waited for a slot; no available worker could finish it in time
    #89      2:58-3:00  suspended: nyheter high missed a piece for want of a slot
    #90-119  3:00-4:00  suspended: it published nothing in three tries, with every worker well
