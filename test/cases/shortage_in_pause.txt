broadcast length 40s steady 6s
network delay 20ms
channel news deadline 4s
quality 360p cost 1.2s
quality 720p cost 1.2s
worker oslo
worker bergen
worker old slots 20 speed 20%
pause news quality 720p from 10s until 20s
crash bergen from 12s until 19s
