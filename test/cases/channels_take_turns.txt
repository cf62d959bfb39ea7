broadcast length 40s
network delay 20ms
channel barn deadline 3s until 15s
quality 360p cost 400ms
quality 720p cost 1s
channel nrk3 deadline 3s from 23s until 5m
quality 360p cost 400ms
quality 720p cost 1s
worker oslo
