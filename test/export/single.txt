visit 2023-03-14T09:30 RIM
  install T-1 D-1
  plug T-1:Z D-1:1
  record HHZ D-1:1 rate=100
