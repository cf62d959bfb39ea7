                0:00      0:10      0:20      0:30      0:40      0:50
nyheter 360p    ████████████████████████████████████████████████████████████
nyheter 720p    ████████████████████████████████████████████████████████████
nyheter 1080p   ████████████····································████████████
distrikt 360p   _____________________███████████████________________________
distrikt 720p   _____________________███████████████________________________
distrikt 1080p  _____________________███████████████________________________
                (█ published, · suspended, X gap, _ off air)

oslo            ────────────────────────────────────────────────────────────
                (─ well, X crashed, / cut off, s slow, ~ lagging)

nyheter (priority 2)
  360p (basic): 30 of 30 published
    #0-29  0:00-1:00  published
  720p (optional): 30 of 30 published
    #0-29  0:00-1:00  published
  1080p (optional): 4 of 10 published
    #0-1  0:00-0:12  published
    #2-6  0:12-0:42  suspended: needs 3.55 slots in all, but there are 3.00 even with every worker well
    #7    0:42-0:48  suspended: waiting for capacity to stay steady for 6s
    #8-9  0:48-1:00  published

distrikt (priority 1)
  360p (basic): 7 of 7 published
    #0-6  0:21.500-0:35.500  published
  720p (optional): 7 of 7 published
    #0-6  0:21.500-0:35.500  published
  1080p (optional): 7 of 7 published
    #0-6  0:21.500-0:35.500  published
