# The old encoder has many slots, but each is too slow for these deadlines.
worker oslo
worker old speed 20% slots 20   # Values may come in any order.

channel news deadline 4s
  quality 360p  cost 1.2s
  quality 720p  cost 1200ms
  quality 1080p piece 10s cost 4.5s

network delay 20ms
broadcast length 10s
