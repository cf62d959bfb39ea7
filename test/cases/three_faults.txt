broadcast length 1m steady 2s
network delay 20ms
channel news deadline 3s
quality 360p cost 500ms
quality 720p cost 1.4s
worker oslo
worker bergen
slow bergen speed 10% from 6.5s until 12.5s
lag bergen by 2.5s from 22.5s until 28.5s
cut bergen from 42.5s until 48.5s
