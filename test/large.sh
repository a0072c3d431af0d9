#!/bin/sh
# Plans a year's supplies for a large hospital: 20 tonnes, 150 porters and 12 stages.
set -eu

awk -v stages=12 -v porters=150 -v items=300 -v count=10 'BEGIN {
  print "[terms]\nroad end | V0\nhospital | V" stages "\ndaily wage | 1500\nration kg | 0.8"
  print "walking days before rest | 5\nfridge at road end | yes"
  print "[stages]\nfrom | to | food"
  for (i = 1; i <= stages; i++) print "V" i - 1 " | V" i " | " (i % 4 ? "yes" : "no")
  print "[lodges]\nplace | beds | food"
  for (i = 0; i <= stages; i++) if (i % 5 != 4) print "V" i " | " 15 + i % 3 * 10 " | yes"
  print "[porters]\nname | home | agreed kg | gear kg"
  for (i = 0; i < porters; i++) print "P" i " | V" i % (stages + 1) " | " 24 + i % 11 " | " 2 + i % 7 / 2
  print "[boxes]\nname | count | empty kg | holds kg | cold hours\nChest | 30 | 9 | 8 | 336\nFlask | 9 | 3 | 2 | 48"
  print "[goods]\nitem | count | kg each | urgency | chilled"
  split("urgent soon routine routine routine", urgency)
  for (i = 0; i < items; i++) {
    chilled = i % 21 == 0
    print "I" i " | " count " | " (chilled ? 0.4 : 0.1 + i * 37 % 140 / 10) " | " urgency[i % 5 + 1] " | " (chilled ? "yes" : "no")
  }
}' > order

"$PROGRAM" order > plan
grep -q '^  Sent: 3,000 packages' plan
tail -n 1 plan | grep -q ': 0 at V0, 0 on the trail, 3000 at V12$'

# The plan took 208 days when this was written. A much longer one means that the search got worse.
last_day=$(sed -n 's/^  The last load arrives on day \([0-9]*\)\..*/\1/p' plan)
[ "$last_day" -le 220 ]

# There are enough extras to fill every load to the last gram, and still nobody's legs change.
code=0
awk 'BEGIN {
  print "[extras]\nitem | count | kg each"
  for (i = 0; i < 10000; i++) print "E" i " | 1 | " (1 + i % 9) / 1000
  print "Stamps | 1000000 | 0.001"
}' | cat order - | timeout 120 "$PROGRAM" - > with_extras || code=$?
[ "$code" = 1 ]
grep -q '^  Stamps  *extra .* no load can take it$' with_extras
grep -e ' takes it from ' -e ' x I' plan > before
grep -e ' takes it from ' -e ' x I' with_extras | cmp before -

# Every porter has days off over 27 years, and the first stage is shut for nearly all of that.
awk 'BEGIN {
  print "[away]\nporter | first day | last day"
  for (i = 0; i < 3000; i++) print "P" i % 150 " | " 1 + i * 37 % 9990 " | " 4 + i * 37 % 9990
  print "[booked]\nplace | beds | first day | last day\nV1 | 20 | 5 | onward"
  print "[shut]\nfrom | to | first day | last day"
}' >> order

echo 'V0 | V1 | 100 | 10000' | cat order - | timeout 120 "$PROGRAM" - > plan
grep -q '^  Sent: 3,000 packages' plan

# If it shuts for good, all that's left behind is put down to the calendar.
code=0
echo 'V0 | V1 | 100 | onward' | cat order - | timeout 120 "$PROGRAM" - > plan || code=$?
[ "$code" = 1 ]
reasons=$(sed -n '/^NOT SENT/,/^$/s/^  I[0-9].*  //p' plan | sort -u)
[ "$reasons" = 'the calendar leaves no relay for it' ]
