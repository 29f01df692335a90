#!/bin/sh
# Runs the built program on the largest chip, with its largest readings, for many samples.
set -eu

# L1 has 86 outlets, and L2 and L3 have 85 each. With every outlet at 65,535 mA, L1's outlets are
# 85 * 65,535 mA over its total. Every second sample has a lower total there, and is discarded.
awk 'BEGIN {
  for (outlet = 0; outlet < 256; outlet++) {
    wiring = wiring " 000" (outlet % 3 + 1)
    currents = currents " FFFF"
  }
  print "0000: 4D33 0100\n0100:" wiring
  for (pair = 0; pair < 40000; pair++) {
    print "sample\n0200: FFFF 8000 4000\n0300:" currents
    print "sample\n0200: FFFE FFFF FFFF\n0300:" currents
  }
}' > dump

cat > expected <<END
Phase      Load  Outlets
L1     65535 mA  $(seq -s ' ' 1 3 256)
L2     32768 mA  $(seq -s ' ' 2 3 256)
L3     16384 mA  $(seq -s ' ' 3 3 256)

Imbalance: 128%
Accepted samples: 40000
END

tolerance=$((85 * 65535))
"$PROGRAM" --tolerance "$tolerance" dump > report 2> discards
diff expected report
test "$(grep -c "discarded: L1's" discards)" = 40000

# The same through a pipe.
cat dump | "$PROGRAM" --tolerance "$tolerance" - > report 2> discards
diff expected report
