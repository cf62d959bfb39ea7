              0:00      0:50      1:40      2:30      3:20      4:10
nyheter low   ████████████████████████████████████████████████████████████
nyheter high  X··X····XX··················································
              (█ published, · suspended, X gap)

a             ────────────────────────────────────────────────────────────
b             ────────────────────────────────────────────────────────────
              (─ well, X crashed, / cut off, s slow, ~ lagging)

nyheter (priority 1)
  low (basic): 150 of 150 published
    #0-149  0:00-5:00  published
  high (optional): 0 of 150 published
    #0-1     0:00-0:04  GAP: sent to b; gave up its slot on b to a basic piece; waited for a slot; no available worker could finish it in time
    #2       0:04-0:06  suspended: nyheter high missed a piece for want of a slot
    #3-7     0:06-0:16  suspended: waiting for capacity to stay steady for 10s
    #8-9     0:16-0:20  GAP: sent to b; gave up its slot on b to a basic piece; waited for a slot; no available worker could finish it in time
    #10-15   0:20-0:32  suspended: nyheter high missed a piece for want of a slot
    #16-20   0:32-0:42  suspended: waiting for capacity to stay steady for 10s
    #21-22   0:42-0:46  GAP: sent to b; gave up its slot on b to a basic piece; waited for a slot; no available worker could finish it in time
    #23      0:46-0:48  suspended: nyheter high missed a piece for want of a slot
    #24-149  0:48-5:00  suspended: it published nothing in three tries, with every worker well
