                0:00      0:10      0:20      0:30      0:40      0:50
distrikt 360p   _____███████████████████████████████████████████████████████
distrikt 720p   _____██████████████████████████████████████████████·········
distrikt 1080p  _____████████████··················█████████████████████████
                (█ published, · suspended, X gap, _ off air)

oslo            ────────────────────────────────────────────────────────────
                (─ well, X crashed, / cut off, s slow, ~ lagging)

distrikt (priority 1)
  360p (basic): 28 of 28 published
    #0-27  0:05-1:01  published
  720p (optional): 23 of 28 published
    #0-22   0:05-0:51  published
    #23-27  0:51-1:01  suspended: paused by the operator
  1080p (optional): 7 of 10 published
    #0-1  0:05-0:17  published
    #2-4  0:17-0:35  suspended: paused by the operator
    #5-9  0:35-1:05  published
