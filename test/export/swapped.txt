visit 2023-03-14T09:30 RIM
  install T-1 D-1
  plug T-1:Z D-1:1
  record HHZ D-1:1 rate=100
visit 2023-06-02 FLNK
  install D-2
  record EHZ D-2:1 rate=50
visit 2024-01-08T14:00 RIM note="Ash"
  swap T-1 T-2
