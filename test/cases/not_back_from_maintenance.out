             0:00      0:10      0:20      0:30      0:40      0:50
sport 360p   _______█████████████████████████████████████████████████████
sport 720p   _______██████████··························█████████████████
sport 1080p  _______██████······························█████████████████
             (█ published, · suspended, X gap, _ off air)

oslo         ──────────────────────mmmmmmmXXXXX──────────────────────────
bergen       ────────────────────────────────────────────────────────────
             (─ well, X crashed, / cut off, s slow, ~ lagging, m maintenance)

sport (priority 1)
  360p (basic): 27 of 27 published
    #0-26  0:07-1:01  published
  720p (optional): 14 of 27 published
    #0-4    0:07-0:17  published
    #5-10   0:17-0:29  suspended: needs 1.15 slots in all, but there are 1.00 with oslo under maintenance
    #11-13  0:29-0:35  suspended: needs 1.15 slots in all, but there are 1.00 with oslo silent
    #14-16  0:35-0:41  suspended: waiting for capacity to stay steady for 6s
    #17     0:41-0:43  suspended: waiting for a boundary that all of the channel's qualities share
    #18-26  0:43-1:01  published
  1080p (optional): 4 of 9 published
    #0    0:07-0:13  published
    #1-2  0:13-0:25  suspended: needs 1.90 slots in all, but there are 1.00 with oslo under maintenance
    #3-4  0:25-0:37  suspended: needs 1.90 slots in all, but there are 1.00 with oslo silent
    #5    0:37-0:43  suspended: waiting for capacity to stay steady for 6s
    #6-8  0:43-1:01  published
