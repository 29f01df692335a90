# A strip with six outlets, two on each phase.
0000: 4D33 0006                      # the chip's id, and the number of outlets
0100: 0001 0001 0002 0002 0003 0003  # each outlet's phase

sample
0200: 1068 0E10 0BB8                 # L1 to L3: 4200, 3600 and 3000 mA
0300: 0898 07E4 0708 0708 05DC 05DC  # the outlets. L1's add up to 4220 mA

sample
0200: 1068 0064 0BB8                 # a glitch: L2 reads 100 mA
0300: 0898 07D0 0708 0708 05DC 05DC

sample
0200: 10CC 0E10 0B54                 # 4300, 3600 and 2900 mA
0300: 08FC 07D0 0708 0708 05DC 0578
