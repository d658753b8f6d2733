# A gain is in output units for each input unit. A recorder's output is counts.
sensor    T120   input=m/s output=V  gain=1200 paths=Z,N,E axes=0/-90,0/0,90/0
sensor    L4C    input=m/s output=V  gain=171  paths=Z     axes=0/-90
sensor    INFRA  input=Pa  output=mV gain=0.4
amplifier PRE30  input=V   output=V  gain=30
amplifier PRE-MV input=mV  output=V  gain=0.1
recorder  DL24   input=V   gain=400000 paths=1,2,3,4

instrument T-0417 model=T120
instrument T-0533 model=T120
instrument L-88   model=L4C
instrument M-12   model=INFRA
instrument P-3    model=PRE30
instrument P-9    model=PRE-MV
instrument D-101  model=DL24
instrument D-102  model=DL24

station RIM  name="Crater rim"  latitude=-8.3421 longitude=115.5072 elevation=2890
station FLNK name="North flank" latitude=-8.3105 longitude=115.4988 elevation=1410

calibration 2023-02-10 T-0417:Z gain=1196.5 note="Factory sheet"
calibration 2024-05-20 L-88     gain=168.2  note="Weight lift test"
