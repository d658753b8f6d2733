visit 2023-03-14T09:30 RIM note="First installation"
  install T-0417 D-101
  place T-0417 azimuth=12 depth=1.5
  plug T-0417:Z D-101:1
  plug T-0417:N D-101:2
  plug T-0417:E D-101:3
  record HHZ D-101:1 rate=100
  record HHN D-101:2 rate=100
  record HHE D-101:3 rate=100

visit 2023-06-02T11:00 FLNK
  install L-88 P-3 M-12 D-102
  plug L-88 P-3
  plug P-3 D-102:1
  plug M-12 D-102:4
  record EHZ D-102:1 rate=100
  record BDF D-102:4 rate=50

visit 2023-07-19T10:15 FLNK note="The microphone needs its own amplifier"
  install P-9
  unplug M-12 D-102:4
  plug M-12 P-9
  plug P-9 D-102:4

visit 2024-01-08T14:00 RIM note="Ash in the vault"
  swap T-0417 T-0533

visit 2024-09-03T08:45 FLNK note="Lightning destroyed the amplifier"
  remove P-3

visit 2024-09-17T12:00 FLNK note="Cleaned sensor from the rim"
  remove L-88
  install T-0417
  plug T-0417:Z D-102:1
