visit 2023-03-14T09:30 RIM
  install T-1 T-2 D-1
  place T-2 depth=30
  plug T-1:Z D-1:1
  plug T-2:Z D-1:4
  record HHZ D-1:1 rate=100
  record 10.BHZ D-1:4 rate=40
