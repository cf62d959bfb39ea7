broadcast length 1m steady 6s
network delay 20ms
channel nyheter priority 2 deadline 5s
quality 360p cost 400ms
quality 720p cost 1.1s
quality 1080p cost 3.5s piece 6s
channel distrikt priority 1 deadline 3s from 21.5s until 34s
quality 360p cost 400ms
quality 720p cost 1.4s
quality 1080p cost 1.5s
worker oslo slots 3
