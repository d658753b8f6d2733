station EQTR name="Pu'u \"east\" #2" latitude=0.00001 longitude=-0.0 elevation=2890.10 # On the equator
visit 2023-03-14T09:30 EQTR
  install T-1 D-1
  plug T-1:E D-1:1
  record LHE D-1:1 rate=0.1
calibration 2024-01-08 T-1:E gain=-1196.5 note="Wired in reverse"
visit 2024-01-08 EQTR
  place T-1 azimuth=270 depth=0.00002
