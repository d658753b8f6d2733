visit 2023-01-01 CAMP
  install D-1
