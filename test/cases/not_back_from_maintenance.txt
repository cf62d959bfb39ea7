broadcast length 1m steady 6s
network delay 20ms
channel sport deadline 5s from 7s
quality 360p cost 500ms
quality 720p cost 1.4s
quality 1080p cost 4s piece 6s
worker oslo slots 2
worker bergen
maintenance oslo from 22.5s until 28.5s
crash oslo from 25s until 33.5s
