broadcast length 3m
network delay 20ms
channel nyheter priority 1 deadline 5s
quality 360p cost 400ms
quality 720p cost 1.1s
quality 1080p cost 2.6s
channel sport priority 2 deadline 5s
quality 360p cost 400ms
quality 720p cost 1.1s
channel barn priority 3 deadline 5s
quality 360p cost 400ms
quality 720p cost 1.1s
channel kultur priority 3 deadline 5s
quality 360p cost 400ms
worker a slots 2
worker b slots 2
