# Made-up readings. Two stations with ordinary gauges, whose field holds up to 409.3 mm.
bulletin 301011 101000 031001 307001
004001 2026
004002 2
031001 2

001001 83781
031001 3
004003 17
012101 31.2
013011 0
004003 18
012101 missing
013011 trace
004003 19
012101 24.9
013011 missing

001001 83784
031001 2
004003 18
012101 27
013011 12.5
004003 19
012101 23.4
013011 682.8

# A station whose gauge reads hundredths of a millimeter.
bulletin 301011 307002
004001 2026
004002 2
001001 82331
031001 1
004003 19
012101 33.1
013011 0.04
