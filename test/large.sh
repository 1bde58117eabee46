#!/bin/sh
# Runs the built program, $PROGRAM, on 50,000 batches, which is decades of a busy plant's work.
# Each batch overshoots with one of 40 colorants, and spends 45 minutes undoing that with white.
set -eu

awk 'BEGIN {
  print "time,batch,event,mixer,kg,stir_minutes,target_l,target_a,target_b,tolerance" > "mixer.csv"
  print "time,batch,colorant,grams" > "dispenser.csv"
  print "drawn,measured,batch,l,a,b" > "lab.csv"
  for (n = 0; n < 50000; n++) {
    day = sprintf("%d-%02d-%02dT", 2000 + n % 25, 1 + n % 12, 1 + n % 28)
    print day "06:00:00Z,B" n ",load,M" n ",1000,15,80,0,0,1" > "mixer.csv"
    print day "06:00:00Z,B" n ",start,,,,,,," > "mixer.csv"
    print day "09:00:00Z,B" n ",unload,,,,,,," > "mixer.csv"
    print day "06:20:00Z," day "06:40:00Z,B" n ",85,0,0" > "lab.csv"
    print day "06:45:00Z,B" n ",dark" n % 40 ",1000" > "dispenser.csv"
    print day "07:15:00Z," day "07:35:00Z,B" n ",77,0,0" > "lab.csv"
    print day "07:40:00Z,B" n ",white,3000" > "dispenser.csv"
    print day "08:00:00Z," day "08:20:00Z,B" n ",80,0,0" > "lab.csv"
  }
}'

"$PROGRAM" mixer.csv dispenser.csv lab.csv > report
[ "$(grep -c 'OVERSHOOT: about 375 g of the 1000 g of dark' report)" = 50000 ]
[ "$(grep -c 'UNDO: the 3000 g of white' report)" = 50000 ]
grep -qx '37500.00 h lost to avoidable rounds' report
[ "$(grep -c '^CHECK' report)" = 0 ]

# One of the 150,000 readings has a typo.
sed 's/,B25000,77,/,B25000,97,/' lab.csv > typo.csv
timeout 40 "$PROGRAM" mixer.csv dispenser.csv typo.csv > report
colors='read (97.00, 0.00, 0.00), but (77.00, 0.00, 0.00) would fit best'
[ "$(grep '^CHECK' report)" = "CHECK: batch B25000's 07:15 sample $colors" ]

# The same batches take turns in one mixer, each on its own day.
for log in mixer dispenser lab; do
  awk -F , -v OFS=, 'NR > 1 {
    n = substr($2 ~ /^B/ ? $2 : $3, 2)
    day = sprintf("%d-%02d-%02d", 2000 + n / 336, 1 + n / 28 % 12, 1 + n % 28)
    for (i = 1; $i ~ /Z$/; i++) $i = day substr($i, 11)
    if ($3 == "load") $4 = "M1"
  } 1' "$log.csv" > "daily_$log.csv"
done

timeout 40 "$PROGRAM" daily_mixer.csv daily_dispenser.csv daily_lab.csv > report
grep -qx '37500.00 h lost to avoidable rounds' report
