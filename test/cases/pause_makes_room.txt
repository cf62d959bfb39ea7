broadcast length 1m steady 4s
network delay 20ms
channel sport priority 1 deadline 4s
quality 360p cost 400ms
quality 1080p cost 1.5s
channel nyheter priority 2 deadline 4s
quality 360p cost 400ms
quality 720p cost 1.2s
worker oslo slots 2
pause sport quality 1080p from 11s until 41s
