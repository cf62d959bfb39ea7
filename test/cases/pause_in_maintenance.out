               0:00      0:10      0:20      0:30      0:40      0:50
nyheter 360p   ████████████████████████████████████████████████████████████
nyheter 720p   ██████████····································██████████████
nyheter 1080p  ██████████████··················████████████████████████████
               (█ published, · suspended, X gap)

oslo           ────────────────────mmmmmmm─────────────────────────────────
bergen         ────────────────────────────────────────────────────────────
               (─ well, X crashed, / cut off, s slow, ~ lagging, m maintenance)

nyheter (priority 1)
  360p (basic): 30 of 30 published
    #0-29  0:00-1:00  published
  720p (optional): 12 of 30 published
    #0-4    0:00-0:10  published
    #5-22   0:10-0:46  suspended: paused by the operator
    #23-29  0:46-1:00  published
  1080p (optional): 21 of 30 published
    #0-6    0:00-0:14  published
    #7-13   0:14-0:28  suspended: needs 1.15 slots in all, but there are 1.00 with oslo under maintenance
    #14-15  0:28-0:32  suspended: waiting for capacity to stay steady for 4s
    #16-29  0:32-1:00  published
