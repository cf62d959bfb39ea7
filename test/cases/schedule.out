               0:00      0:10      0:20      0:30      0:40      0:50
nyheter 360p   ████████████████████████████████████████████████████████████
nyheter 720p   ████······················██████████················████████
distrikt 360p  _________██████████_________________________________________
distrikt 720p  _________██████████_________________________________________
               (█ published, · suspended, X gap, _ off air)

oslo           ─────────────────────────────────────────mmmmmm─────────────
bergen         ────────────────────────────────────────────────────────────
               (─ well, X crashed, / cut off, s slow, ~ lagging, m maintenance)

nyheter (priority 2)
  360p (basic): 30 of 30 published
    #0-29  0:00-1:00  published
  720p (optional): 11 of 30 published
    #0-1    0:00-0:04  published
    #2-10   0:04-0:22  suspended: needs 3.17 slots in all, but there are 3.00 even with every worker well
    #11-12  0:22-0:26  suspended: waiting for capacity to stay steady for 4s
    #13-17  0:26-0:36  published
    #18-23  0:36-0:48  suspended: needs 1.70 slots in all, but there are 1.00 with oslo under maintenance
    #24-25  0:48-0:52  suspended: waiting for capacity to stay steady for 4s
    #26-29  0:52-1:00  published

distrikt (priority 1)
  360p (basic): 5 of 5 published
    #0-4  0:09-0:19  published
  720p (optional): 5 of 5 published
    #0-4  0:09-0:19  published
