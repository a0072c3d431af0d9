#!/bin/sh
# 150 porters share one bed in each lodge, so there are too many chains of them to try for a cold
# box. The search has to give up in good time.
set -eu

awk -v stages=12 -v porters=150 'BEGIN {
  print "[terms]\nroad end | V0\nhospital | V" stages "\ndaily wage | 1500\nration kg | 0.8"
  print "walking days before rest | 2\nfridge at road end | yes"
  print "[stages]\nfrom | to | food"
  for (i = 1; i <= stages; i++) print "V" i - 1 " | V" i " | yes"
  print "V0 | Farm | yes\n[lodges]\nplace | beds | food"
  for (i = 0; i <= stages; i++) print "V" i " | 1 | yes"
  print "[porters]\nname | home | agreed kg | gear kg"
  for (i = 0; i < porters; i++) print "P" i " | Farm | 30 | 3"
  print "[boxes]\nname | count | empty kg | holds kg | cold hours"
  for (days = 14; days <= 20; days++) print "B" days " | 1 | 9 | 8 | " 24 * days
  print "[goods]\nitem | count | kg each | urgency | chilled\nBlood | 7 | 8 | urgent | yes"
}' > order

code=0
timeout 60 "$PROGRAM" order > plan || code=$?
[ "$code" = 1 ]
grep -q '^  Sent: 4 packages' plan

# With a calendar, there's a search for each day that the box could leave on.
printf '[away]\nporter | first day | last day\nP3 | 6 | 8\n' >> order
code=0
timeout 60 "$PROGRAM" order > plan || code=$?
[ "$code" = 1 ]
grep -q '^  Sent: 4 packages' plan
