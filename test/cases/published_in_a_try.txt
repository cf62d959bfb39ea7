broadcast length 2m steady 2s
network delay 20ms
channel nyheter deadline 2s
quality low cost 100ms
quality high cost 800ms
channel sport deadline 8s piece 8s
quality low cost 2800ms
worker a
