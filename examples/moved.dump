# Three outlets on each phase. A server that draws 3000 mA moves from L1 to L3.
0000: 4D33 0009
0100: 0001 0002 0003 0001 0002 0003 0001 0002 0003

# The server is on outlet 4.
sample
0200: 2328 1770 0BB8                                # 9000, 6000 and 3000 mA
0300: 1770 1770 0BB8 0BB8 0000 0000 0000 0000 0000
sample
0200: 2580 1770 0BB8                                # 9600, 6000 and 3000 mA
0300: 19C8 1770 0BB8 0BB8 0000 0000 0000 0000 0000
sample
0200: 2328 1770 0BB8                                # 9000, 6000 and 3000 mA
0300: 1770 1770 0BB8 0BB8 0000 0000 0000 0000 0000

# It's now on outlet 6.
sample
0200: 1770 170C 1770                                # 6000, 5900 and 6000 mA
0300: 1770 170C 0BB8 0000 0000 0BB8 0000 0000 0000
sample
0200: 1839 17D4 1770                                # 6201, 6100 and 6000 mA
0300: 1839 17D4 0BB8 0000 0000 0BB8 0000 0000 0000
