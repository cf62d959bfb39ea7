broadcast length 1m
network delay 20ms
channel news deadline 3s piece 1s
quality 360p cost 400ms
channel kids priority 2 deadline 3s
quality 360p cost 1s
worker oslo
worker bergen slots 2
lag bergen by 2s from 10s
