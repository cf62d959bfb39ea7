           0:00      0:10      0:20      0:30
barn 360p  ████████████████________________________
barn 720p  ████████████████________________________
nrk3 360p  _______________________█████████████████
nrk3 720p  _______________________█████████████████
           (█ published, · suspended, X gap, _ off air)

oslo       ────────────────────────────────────────
           (─ well, X crashed, / cut off, s slow, ~ lagging)

barn (priority 1)
  360p (basic): 8 of 8 published
    #0-7  0:00-0:16  published
  720p (optional): 8 of 8 published
    #0-7  0:00-0:16  published

nrk3 (priority 1)
  360p (basic): 9 of 9 published
    #0-8  0:23-0:41  published
  720p (optional): 9 of 9 published
    #0-8  0:23-0:41  published
