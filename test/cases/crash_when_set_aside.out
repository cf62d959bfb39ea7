              0:00      0:20      0:40      1:00      1:20      1:40
nyheter low   ████████████████████████████████████████████████████████████
nyheter high  XX······XX···········XX·····································
              (█ published, · suspended, X gap)

a             ────────────────────────────────────────────────────────────
b             ────────────────────────────────────────XXXXXX──────────────
              (─ well, X crashed, / cut off, s slow, ~ lagging)

nyheter (priority 1)
  low (basic): 60 of 60 published
    #0-59  0:00-2:00  published
  high (optional): 0 of 60 published
    #0-1    0:00-0:04  GAP: sent to b; gave up its slot on b to a basic piece; waited for a slot; no available worker could finish it in time
    #2      0:04-0:06  suspended: nyheter high missed a piece for want of a slot
    #3-7    0:06-0:16  suspended: waiting for capacity to stay steady for 10s
    #8-9    0:16-0:20  GAP: sent to b; gave up its slot on b to a basic piece; waited for a slot; no available worker could finish it in time
    #10-15  0:20-0:32  suspended: nyheter high missed a piece for want of a slot
    #16-20  0:32-0:42  suspended: waiting for capacity to stay steady for 10s
    #21-22  0:42-0:46  GAP: sent to b; gave up its slot on b to a basic piece; waited for a slot; no available worker could finish it in time
    #23     0:46-0:48  suspended: nyheter high missed a piece for want of a slot
    #24-39  0:48-1:20  suspended: it published nothing in three tries, with every worker well
    #40-44  1:20-1:30  suspended: needs 1.81 slots in all, but there are 1.00 with b silent
    #45-59  1:30-2:00  suspended: it published nothing in three tries, with every worker well
