visit 2023-01-01 RIM
  install T-1 D-1
  plug T-1:Z D-1:1
  plug T-1:N D-1:2
  plug T-1:E D-1:3
  record HHZ D-1:1 rate=100
  record HHN D-1:2 rate=100
  record HHE D-1:3 rate=100
visit 2023-02-01 RIM note="Splits HHN and HHE"
  place T-1 azimuth=12
visit 2023-03-01 RIM note="Splits all three"
  place T-1 depth=2
visit 2023-04-01 RIM note="Splits none"
  place T-1 azimuth=40
  place T-1 azimuth=12.0
visit 2023-05-01 RIM note="Splits all three"
  swap T-1 T-2
visit 2023-06-01 RIM note="Splits none"
  place T-2 azimuth=12 depth=2
visit 2023-07-01 RIM note="Back to 0 and 0, which splits all three"
  remove T-2
  install T-2
  plug T-2:Z D-1:1
  plug T-2:N D-1:2
  plug T-2:E D-1:3
