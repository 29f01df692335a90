#!/bin/sh
# Runs the built program on large dumps. The first has the largest chip and the largest readings.
set -eu

# L1 has 86 outlets, and L2 and L3 have 85 each. With every outlet at 65,535 mA, L1's outlets are
# 85 * 65,535 mA over its total. Every second sample has a lower total there, and is discarded.
awk 'BEGIN {
  for (outlet = 0; outlet < 256; outlet++) {
    wiring = wiring " 000" (outlet % 3 + 1)
    currents = currents " FFFF"
  }
  print "0000: 4D33 0100\n0100:" wiring
  for (pair = 0; pair < 40000; pair++) {
    print "sample\n0200: FFFF 8000 4000\n0300:" currents
    print "sample\n0200: FFFE FFFF FFFF\n0300:" currents
  }
}' > dump

cat > expected <<END
Phase      Load  Outlets
L1     65535 mA  $(seq -s ' ' 1 3 256)
L2     32768 mA  $(seq -s ' ' 2 3 256)
L3     16384 mA  $(seq -s ' ' 3 3 256)

Imbalance: 128%
Accepted samples: 40000
END

tolerance=$((85 * 65535))
"$PROGRAM" --tolerance "$tolerance" dump > report 2> discards
diff expected report
test "$(grep -c "discarded: L1's" discards)" = 40000

# The same through a pipe.
cat dump | "$PROGRAM" --tolerance "$tolerance" - > report 2> discards
diff expected report

# A day on a rack's strip, sampled each second, with an irregular wiring and an ordinary tolerance.
# Every outlet has its own current, and each phase's outlets are 0 to 55 mA over its total. awk
# works out the discards and the report's words as it writes the dump.
awk -v tolerance=50 'BEGIN {
  srand(1)
  printf "0000: 4D33 0030\n0100:"
  for (outlet = 1; outlet <= 48; outlet++) {
    wiring[outlet] = phase = outlet <= 3 ? outlet : 1 + int(rand() * 3)
    outlets[phase] = outlets[phase] " " outlet
    printf " %04X", phase
  }

  for (number = 1; number <= 86400; number++) {
    drawn[1] = drawn[2] = drawn[3] = over = 0
    printf "\nsample\n0300:"
    for (outlet = 1; outlet <= 48; outlet++) {
      current = 100 + int(rand() * 1200)
      drawn[wiring[outlet]] += current
      printf " %04X", current
    }

    printf "\n0200:"
    for (phase = 1; phase <= 3; phase++) {
      total[phase] = drawn[phase] - int(rand() * 56)
      if (!over && drawn[phase] > total[phase] + tolerance) over = phase
      printf " %04X", total[phase]
    }

    if (over) {
      printf "phase-readout: sample %d discarded: L%d\047s outlets add up to %d mA,", \
        number, over, drawn[over] > "expected_discards"
      printf " over its total of %d mA plus %d mA\n", total[over], tolerance > "expected_discards"
    } else {
      accepted++
      for (phase = 1; phase <= 3; phase++) sum[phase] += total[phase]
    }
  }

  print "Phase Load Outlets" > "expected"
  for (phase = 1; phase <= 3; phase++) {
    load = int(sum[phase] / accepted)
    if (phase == 1 || load > largest) largest = load
    if (phase == 1 || load < smallest) smallest = load
    all_loads += load
    printf "L%d %d mA%s\n", phase, load, outlets[phase] > "expected"
  }

  percent = int((largest - smallest) * 300 / all_loads)
  imbalance = largest > smallest && percent == 0 ? "<1" : percent
  printf "\nImbalance: %s%%\nAccepted samples: %d\n", imbalance, accepted > "expected"
}' > dump

"$PROGRAM" --tolerance 50 dump > report 2> discards
tr -s ' ' < report | diff expected -
diff expected_discards discards

# The same from a file on standard input.
"$PROGRAM" --tolerance 50 - < dump > report 2> discards
tr -s ' ' < report | diff expected -

# The most devices on the largest chip, where every plan fits. Outlets 1 to 3 draw 1000 mA each, and
# only the last of 80,000 samples uses outlet 4, which raises L1's peak but not its load.
awk 'BEGIN {
  for (outlet = 0; outlet < 256; outlet++) wiring = wiring " 000" (outlet % 3 + 1)
  for (outlet = 4; outlet < 256; outlet++) idle = idle " 0000"
  print "0000: 4D33 0100\n0100:" wiring
  for (number = 1; number < 80000; number++) {
    print "sample\n0200: 03E8 03E8 03E8\n0300: 03E8 03E8 03E8 0000" idle
  }
  print "sample\n0200: 2710 03E8 03E8\n0300: 03E8 03E8 03E8 2328" idle
}' > dump

cat > expected <<END
Imbalance: 0%
Accepted samples: 80000

L1: peak 10000 mA, headroom 55535 mA, idle outlets $(seq -s ' ' 7 3 256)
L2: peak 1000 mA, headroom 64535 mA, idle outlets $(seq -s ' ' 5 3 256)
L3: peak 1000 mA, headroom 64535 mA, idle outlets $(seq -s ' ' 6 3 256)

$(printf 'Plug 100 mA into outlet %s on L1\n' 7 10 13 16)
$(printf 'Plug 100 mA into outlet %s on L2\n' 5 8 11 14)
$(printf 'Plug 100 mA into outlet %s on L3\n' 6 9 12 15)
Imbalance after: 0%
END

"$PROGRAM" --limit 65535 --add 100,100,100,100,100,100,100,100,100,100,100,100 dump > report
tail -n +6 report | diff expected -

# The largest count, which leaves out 200,000 samples. Those have outlet 1 in use, and the rest have
# it idle. Only the oldest sample that's used gives L2 its peak, and the last one is discarded.
awk 'BEGIN {
  print "0000: 4D33 0002\n0100: 0001 0002"
  for (older = 0; older < 200000; older++) print "sample\n0200: FFFF FFFF FFFF\n0300: FFFF 0000"
  print "sample\n0200: 03E8 2328 03E8\n0300: 0000 2328"
  for (used = 1; used < 1000000; used++) print "sample\n0200: 03E8 03E8 03E8\n0300: 0000 03E8"
  print "sample\n0200: 0000 0000 0000\n0300: 0001 0000"
}' > dump

cat > expected <<END
Phase     Load  Outlets
L1     1000 mA  1
L2     1000 mA  2
L3     1000 mA  none

Imbalance: 0%
Accepted samples: 1000000

L1: peak 1000 mA, headroom 9000 mA, idle outlets 1
L2: peak 9000 mA, headroom 1000 mA, idle outlets none
L3: peak 1000 mA, headroom 9000 mA, idle outlets none

Plug 500 mA into outlet 1 on L1
Imbalance after: 42%
END

"$PROGRAM" --last 1000000 --limit 10000 --add 500 dump > report 2> discards
diff expected report
grep -q "^phase-readout: sample 1200001 discarded" discards
tail -n 1 discards | grep -q "warning: discarded 1 of 1200001 samples, .* is sample 1200000$"
