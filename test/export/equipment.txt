sensor T120 input=m/s output=V gain=1200 paths=Z,N,E axes=0/-90,0/0,90/0 frequency=5
sensor MIC input=Pa output=mV gain=0.4
amplifier PRE-MV input=mV output=V gain=0.1
amplifier PRE30 input=V output=V gain=30
recorder DL24 input=V gain=400000 paths=1,2,3,4
instrument T-1 model=T120
instrument T-2 model=T120
instrument M-1 model=MIC
instrument P-9 model=PRE-MV
instrument P-3 model=PRE30
instrument D-1 model=DL24
instrument D-2 model=DL24
station RIM name="Rim <east> & vault" latitude=-8.3421 longitude=115.5072 elevation=2890.1
station FLNK latitude=-8.3105 longitude=115.4988 elevation=1410
station CAMP
