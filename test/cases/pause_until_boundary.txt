broadcast length 30s
network delay 20ms
channel news deadline 5s
quality 360p cost 400ms
quality 720p cost 1s
quality 1080p cost 3s piece 6s
worker oslo slots 4
pause news quality 720p from 10s until 20s
