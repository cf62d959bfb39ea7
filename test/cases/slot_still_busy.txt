broadcast length 20s
network delay 20ms
channel sport priority 2 deadline 4s piece 5s
quality 360p cost 3s
channel news priority 1 deadline 3s piece 5s from 1s
quality 360p cost 1.8s
channel shop priority 9 deadline 2.5s piece 5s from 1s
quality 360p cost 1.9s
worker oslo slots 2
