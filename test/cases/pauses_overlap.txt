broadcast length 1m
network delay 20ms
channel distrikt deadline 5s from 5s
quality 360p cost 400ms
quality 720p cost 1s
quality 1080p cost 3s piece 6s
worker oslo slots 4
pause distrikt quality 1080p from 12s until 20s
pause distrikt quality 1080p until 30.5s from 16s
pause distrikt quality 720p from 25.5s until 26.5s
pause distrikt quality 720p from 50s
