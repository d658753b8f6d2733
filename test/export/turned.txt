visit 2023-03-14T09:30 RIM
  install T-1 D-1
  place T-1 depth=0.3
  plug T-1:Z D-1:1
  plug T-1:E D-1:3
  record 00.HHZ D-1:1 rate=100
  record 00.HHE D-1:3 rate=100
visit 2024-01-08T14:00 RIM note="Turned by a rockfall"
  place T-1 azimuth=350.1
