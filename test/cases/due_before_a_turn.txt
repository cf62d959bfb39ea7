broadcast length 6s
network delay 20ms
channel news deadline 10ms piece 2020ms
quality 360p cost 500ms
worker oslo
