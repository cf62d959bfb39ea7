broadcast length 1m
network delay 20ms
channel news priority 1 deadline 3s piece 4s
quality 360p cost 1.6s
channel shop priority 9 deadline 2.9s piece 4s
quality 360p cost 1.6s
worker oslo
