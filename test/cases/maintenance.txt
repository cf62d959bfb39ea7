broadcast length 1m steady 6s
network delay 20ms
channel nyheter deadline 5s
quality 360p cost 500ms
quality 720p cost 1.4s
quality 1080p cost 4s piece 6s
worker oslo slots 2
worker bergen
maintenance oslo from 18.2s until 30.2s
