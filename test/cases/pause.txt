broadcast length 40s
network delay 20ms
channel nyheter deadline 4s
quality 360p cost 400ms
quality 720p cost 1s
quality 1080p cost 1.5s
worker oslo slots 4
pause nyheter quality 720p from 10s until 20s
