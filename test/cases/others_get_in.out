               0:00      0:30      1:00      1:30      2:00      2:30
nyheter 360p   ████████████████████████████████████████████████████████████
nyheter 720p   ████████████████████████████████████████████████████████████
nyheter 1080p  XXX···XXXX······XXXX········································
sport 360p     ████████████████████████████████████████████████████████████
sport 720p     ██·····█········██···············███████████████████████████
barn 360p      ████████████████████████████████████████████████████████████
barn 720p      ·························███████████████████████████████████
kultur 360p    ████████████████████████████████████████████████████████████
               (█ published, · suspended, X gap)

a              ────────────────────────────────────────────────────────────
b              ────────────────────────────────────────────────────────────
               (─ well, X crashed, / cut off, s slow, ~ lagging)

nyheter (priority 1)
  360p (basic): 90 of 90 published
    #0-89  0:00-3:00  published
  720p (optional): 90 of 90 published
    #0-89  0:00-3:00  published
  1080p (optional): 0 of 90 published
    #0-3    0:00-0:08  GAP: waited for a slot; sent to a; gave up its slot on a to a basic piece; waited for a slot; no available worker could finish it in time
    #4      0:08-0:10  suspended: nyheter 1080p missed a piece for want of a slot
    #5-9    0:10-0:20  suspended: waiting for capacity to stay steady for 10s
    #10-13  0:20-0:28  GAP: waited for a slot; sent to a; gave up its slot on a to a basic piece; waited for a slot; no available worker could finish it in time
    #14-19  0:28-0:40  suspended: nyheter 1080p missed a piece for want of a slot
    #20-24  0:40-0:50  suspended: waiting for capacity to stay steady for 10s
    #25-28  0:50-0:58  GAP: waited for a slot; sent to a; gave up its slot on a to a basic piece; waited for a slot; no available worker could finish it in time
    #29-30  0:58-1:02  suspended: nyheter 1080p missed a piece for want of a slot
    #31-89  1:02-3:00  suspended: it published nothing in three tries, with every worker well

sport (priority 2)
  360p (basic): 90 of 90 published
    #0-89  0:00-3:00  published
  720p (optional): 51 of 90 published
    #0-2    0:00-0:06  published
    #3-4    0:06-0:10  suspended: nyheter 1080p missed a piece for want of a slot
    #5-9    0:10-0:20  suspended: waiting for capacity to stay steady for 10s
    #10-12  0:20-0:26  published
    #13-18  0:26-0:38  suspended: nyheter 1080p missed a piece for want of a slot
    #19-23  0:38-0:48  suspended: waiting for capacity to stay steady for 10s
    #24-27  0:48-0:56  published
    #28-43  0:56-1:28  suspended: nyheter 1080p missed a piece for want of a slot
    #44-48  1:28-1:38  suspended: waiting for capacity to stay steady for 10s
    #49-89  1:38-3:00  published

barn (priority 3)
  360p (basic): 90 of 90 published
    #0-89  0:00-3:00  published
  720p (optional): 53 of 90 published
    #0-31   0:00-1:04  suspended: needs 4.53 slots in all, but there are 4.00 even with every worker well
    #32-36  1:04-1:14  suspended: waiting for capacity to stay steady for 10s
    #37-89  1:14-3:00  published

kultur (priority 3)
  360p (basic): 90 of 90 published
    #0-89  0:00-3:00  published
