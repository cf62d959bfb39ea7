# Regional news is on for ten seconds, and later the larger worker has maintenance.
broadcast length 1m steady 4s

channel nyheter priority 2 deadline 4s
  quality 360p cost 500ms
  quality 720p cost 2.4s

channel distrikt deadline 3s from 9s until 19s
  quality 360p cost 500ms
  quality 720p cost 2s

worker oslo slots 2
worker bergen

maintenance oslo from 41s until 47s
