broadcast length 2m
network delay 20ms
channel nyheter deadline 3s
quality low cost 1.6s
quality high cost 1.5s
worker a
worker b
crash b from 80.5s until 90.5s
