broadcast length 1m
network delay 20ms
channel news deadline 3s
quality 360p cost 400ms
quality 720p cost 1.4s
quality 1080p cost 1.8s
channel kids priority 2 deadline 3s
quality 360p cost 600ms
quality 720p cost 800ms
worker oslo slots 2
pause news quality 720p from 20s until 30s
