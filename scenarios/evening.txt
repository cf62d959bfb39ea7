# Three channels on a bad evening. Each of the four kinds of fault strikes once.
broadcast length 2m steady 8s seed 7
network delay 10ms..60ms loss 2% repeat 2%

channel nyheter priority 1 deadline 5s
  quality 360p  cost 300ms..500ms
  quality 720p  cost 900ms..1.3s
  quality 1080p cost 3s..4s piece 6s

channel sport priority 2 deadline 4s
  quality 360p  cost 400ms..700ms
  quality 720p  cost 1.2s..1.8s
  quality 1080p cost 2.4s..3.2s piece 4s

channel barn priority 3 deadline 4s
  quality 360p  cost 700ms..1.1s
  quality 720p  cost 1.4s..2s

worker oslo   slots 3
worker bergen slots 2 speed 120%
worker tromsø slots 1 speed 80%

lag   bergen by 3s      from 12.2s until 20s
crash oslo              from 44.2s until 70s
cut   bergen            from 52.3s until 64s
slow  oslo speed 40%    from 92.1s until 100s
