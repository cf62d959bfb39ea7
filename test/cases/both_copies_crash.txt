broadcast length 20s
network delay 20ms
channel news deadline 3s
quality 360p cost 1.6s
worker oslo
worker bergen
crash oslo from 6.5s until 7.5s
crash bergen from 6.7s until 10.5s
