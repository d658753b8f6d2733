visit 2023-06-02 FLNK
  install M-1 D-1
  place M-1 depth=-1.5
  plug M-1 D-1:4
  record BDF D-1:4 rate=50
visit 2023-07-19 FLNK
  install P-9 P-3
  unplug M-1 D-1:4
  plug M-1 P-9
  plug P-9 P-3
  plug P-3 D-1:4
visit 2024-09-03 FLNK note="Lightning"
  remove P-9
visit 2024-09-17 FLNK
  stop BDF
