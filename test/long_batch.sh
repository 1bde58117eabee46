#!/bin/sh
# Runs the built program, $PROGRAM, on one batch with 200,000 rounds. In each, the mixer starts and
# stops, and two shots undo the last overshoot and make another. That takes a few seconds, and many
# minutes if any work grows with the square of a batch's length.
set -eu

awk 'BEGIN {
  print "time,batch,event,mixer,kg,stir_minutes,target_l,target_a,target_b,tolerance" > "mixer.csv"
  print "time,batch,colorant,grams" > "dispenser.csv"
  print "drawn,measured,batch,l,a,b" > "lab.csv"
  print "2000-01-01T00:00:00Z,B,load,M,1000,15,80,0,0,1" > "mixer.csv"
  for (n = 0; n < 200000; n++) {
    day = int(n / 24)
    hour = sprintf("%d-%02d-%02dT%02d:", 2000 + day / 336, 1 + day / 28 % 12, 1 + day % 28, n % 24)
    colorant = n % 2 ? "white" : "black"
    print hour "05:00Z,B,start,,,,,,," > "mixer.csv"
    print hour "10:00Z,B," colorant ",500" > "dispenser.csv"
    print hour "11:00Z,B," colorant ",500" > "dispenser.csv"
    print hour "30:00Z,B,stop,,,,,,," > "mixer.csv"
    print hour "35:00Z," hour "50:00Z,B," (n % 2 ? 83 : 77) ",0,0" > "lab.csv"
  }
}'

timeout 40 "$PROGRAM" mixer.csv dispenser.csv lab.csv > report
[ "$(grep -c 'added 500 g of' report)" = 400000 ]
[ "$(grep -c 'OVERSHOOT: about 500 g of the 1000 g' report)" = 200000 ]
grep -qx '    UNDO: the 1000 g of white only worked against round 199999.s overshoot' report

timeout 40 "$PROGRAM" --next mixer.csv dispenser.csv lab.csv > next
[ "$(cat next)" = 'B in M: add 500 g of black, for a predicted ΔE 0.00' ]

# With no shots at all, every sample's stirring counts from the loading.
head -n 1 dispenser.csv > no_shots.csv
timeout 40 "$PROGRAM" mixer.csv no_shots.csv lab.csv > report
[ "$(grep -c ' sampled (' report)" = 200000 ]
