broadcast length 6s
network delay 20ms
channel news deadline 4s
quality 360p cost 500ms
worker oslo
worker bergen
crash oslo from 4.2s
