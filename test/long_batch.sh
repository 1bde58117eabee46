#!/bin/sh
# Runs the built program, $PROGRAM, on one batch with 400,000 shots. That takes a second or two, and
# many minutes if any work grows with the square of a batch's length.
set -eu

awk 'BEGIN {
  print "time,batch,event,mixer,kg,stir_minutes,target_l,target_a,target_b,tolerance" > "mixer.csv"
  print "time,batch,colorant,grams" > "dispenser.csv"
  print "drawn,measured,batch,l,a,b" > "lab.csv"
  print "2000-01-01T00:00:00Z,B,load,M,1000,15,80,0,0,1" > "mixer.csv"
  for (n = 0; n < 400000; n++) print "2000-01-01T00:10:00Z,B,black,1" > "dispenser.csv"
}'

timeout 40 "$PROGRAM" mixer.csv dispenser.csv lab.csv > report
[ "$(grep -c 'added 1 g of black' report)" = 400000 ]
