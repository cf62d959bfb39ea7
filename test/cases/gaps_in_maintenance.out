              0:00      0:10      0:20
nyheter 360p  ██████XXXXXXXX████████████████
              (█ published, · suspended, X gap)

oslo          ────────mmmmmmmmmm────────────
              (─ well, X crashed, / cut off, s slow, ~ lagging, m maintenance)

nyheter (priority 1)
  360p (basic): 11 of 15 published
    #0-2   0:00-0:06  published
    #3-6   0:06-0:14  GAP: no available worker could finish it in time (oslo under maintenance)
    #7-14  0:14-0:30  published
