# A strip with six outlets, of which 4, 5 and 6 are idle.
0000: 4D33 0006
0100: 0001 0002 0003 0001 0002 0003

sample
0200: 2328 2134 07D0                 # 9000, 8500 and 2000 mA
0300: 2328 2134 07D0 0000 0000 0000

sample
0200: 2328 2134 07D0
0300: 2328 2134 07D0 0000 0000 0000

sample
0200: 2328 2134 2198                 # a batch job takes L3 to 8600 mA
0300: 2328 2134 2198 0000 0000 0000
