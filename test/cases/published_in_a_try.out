              0:00      0:20      0:40      1:00      1:20      1:40
nyheter low   ████████████████████████████████████████████████████████████
nyheter high  ███XX··XX···X█·····XX·········█XX··········XX··········XX···
sport low     ████████████████████████████████████████████████████████████
              (█ published, · suspended, X gap)

a             ────────────────────────────────────────────────────────────
              (─ well, X crashed, / cut off, s slow, ~ lagging)

nyheter (priority 1)
  low (basic): 60 of 60 published
    #0-59  0:00-2:00  published
  high (optional): 5 of 60 published
    #0-2    0:00-0:06  published
    #3-4    0:06-0:10  GAP: waited for a slot; no available worker could finish it in time
    #5      0:10-0:12  suspended: nyheter high missed a piece for want of a slot
    #6      0:12-0:14  suspended: waiting for capacity to stay steady for 2s
    #7-8    0:14-0:18  GAP: waited for a slot; no available worker could finish it in time
    #9-10   0:18-0:22  suspended: nyheter high missed a piece for want of a slot
    #11     0:22-0:24  suspended: waiting for capacity to stay steady for 2s
    #12     0:24-0:26  GAP: waited for a slot; no available worker could finish it in time
    #13     0:26-0:28  published
    #14-17  0:28-0:36  suspended: nyheter high missed a piece for want of a slot
    #18     0:36-0:38  suspended: waiting for capacity to stay steady for 2s
    #19-20  0:38-0:42  GAP: waited for a slot; no available worker could finish it in time
    #21-28  0:42-0:58  suspended: nyheter high missed a piece for want of a slot
    #29     0:58-1:00  suspended: waiting for capacity to stay steady for 2s
    #30     1:00-1:02  published
    #31-32  1:02-1:06  GAP: waited for a slot; no available worker could finish it in time
    #33-41  1:06-1:24  suspended: nyheter high missed a piece for want of a slot
    #42     1:24-1:26  suspended: waiting for capacity to stay steady for 2s
    #43-44  1:26-1:30  GAP: waited for a slot; no available worker could finish it in time
    #45-53  1:30-1:48  suspended: nyheter high missed a piece for want of a slot
    #54     1:48-1:50  suspended: waiting for capacity to stay steady for 2s
    #55-56  1:50-1:54  GAP: waited for a slot; no available worker could finish it in time
    #57-59  1:54-2:00  suspended: nyheter high missed a piece for want of a slot

sport (priority 1)
  low (basic): 15 of 15 published
    #0-14  0:00-2:00  published
