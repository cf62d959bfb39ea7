broadcast length 2m steady 4s
network delay 20ms
channel nyheter deadline 3s
quality low cost 800ms
quality high cost 2.3s piece 4s
channel sport deadline 3s until 90s
quality low cost 800ms
worker a
worker b
