broadcast length 30s
network delay 20ms
channel nyheter deadline 3s
quality 360p cost 500ms
worker oslo
maintenance oslo from 8.3s until 14s
maintenance oslo from 12s until 17.3s
