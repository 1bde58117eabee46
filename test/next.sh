#!/bin/sh
# Runs the built program, $PROGRAM, with --next on 50,000 batches and 40 colorants. The last 100 are
# waiting. Every colorant darkens, and half of those batches are too dark, so all 10,700 sets are
# tried in vain. The other half need 2 g of c00 in each kilogram.
set -eu

awk 'BEGIN {
  print "time,batch,event,mixer,kg,stir_minutes,target_l,target_a,target_b,tolerance" > "mixer.csv"
  print "time,batch,colorant,grams" > "dispenser.csv"
  print "drawn,measured,batch,l,a,b" > "lab.csv"
  for (n = 0; n < 50000; n++) {
    turn = int(n / 100)
    day = sprintf("%d-%02d-%02dT", 2000 + turn / 336, 1 + turn / 28 % 12, 1 + turn % 28)
    k = n % 40
    l = n % 2 ? 70 : 84
    before = sprintf("%d,%.3f,%.3f", l + 2, -6 - 3 * cos(k), -3 * sin(k))
    print day "06:00:00Z,B" n ",load,M" n % 100 ",1000,15,80,0,0,1" > "mixer.csv"
    print day "06:00:00Z,B" n ",start,,,,,,," > "mixer.csv"
    if (n < 49900) print day "09:00:00Z,B" n ",unload,,,,,,," > "mixer.csv"
    print day "06:20:00Z," day "06:40:00Z,B" n "," before > "lab.csv"
    printf "%s06:45:00Z,B%d,c%02d,1000\n", day, n, k > "dispenser.csv"
    print day "07:15:00Z," day "07:35:00Z,B" n "," l ",-6,0" > "lab.csv"
  }
}'

timeout 40 "$PROGRAM" --next mixer.csv dispenser.csv lab.csv > next
[ "$(wc -l < next)" -eq 100 ]
[ "$(grep -c ': no advice, as no known mix reaches the target$' next)" = 50 ]
[ "$(grep -c ': add 2000 g of c00, for a predicted ΔE 0.00$' next)" = 50 ]

# Every batch has a lesson, so none is held back.
timeout 40 "$PROGRAM" --next --share 90 mixer.csv dispenser.csv lab.csv > share
cmp next share

# Without their first samples, the waiting batches have none. 90% of the mix passes, and the least
# that does is 87%.
grep -v 'T06:40:00Z,B499[0-9][0-9],' lab.csv > no_lessons.csv
timeout 40 "$PROGRAM" --next --share 90 mixer.csv dispenser.csv no_lessons.csv > share
[ "$(grep -c ': no advice, as no known mix reaches the target$' share)" = 50 ]
[ "$(grep -c ': add 1800 g of c00, for a predicted ΔE 0.72 (90% of the mix)$' share)" = 50 ]
timeout 40 "$PROGRAM" --next --share 80 mixer.csv dispenser.csv no_lessons.csv > share
[ "$(grep -c ': no advice, as no known mix reaches the target$' share)" = 50 ]
[ "$(grep -c ': add 1740 g of c00, for a predicted ΔE 0.94 (87% of the mix)$' share)" = 50 ]
