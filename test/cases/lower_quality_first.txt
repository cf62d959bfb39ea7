broadcast length 1m
network delay 20ms
channel news deadline 4s piece 10s
quality 360p cost 500ms
quality 720p cost 1.5s
quality 1080p cost 2.5s
worker oslo
