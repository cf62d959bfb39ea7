broadcast length 1m steady 4s
network delay 20ms
channel nyheter deadline 5s
quality 360p cost 400ms
quality 720p cost 1s
quality 1080p cost 1.5s
worker oslo slots 2
worker bergen
maintenance oslo from 20s until 27s
pause nyheter quality 720p from 9s until 45s
