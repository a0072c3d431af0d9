[terms]
road end | A
hospital | B
daily wage | 1000
ration kg | 1
walking days before rest | 4
[stages]
from | to | food
A | B | yes
[porters]
name | home | agreed kg | gear kg
Maya | A | 25 | 2
Dawa | A | 25 | 2
[boxes]
name | count | empty kg | holds kg | cold hours
Box | 1 | 5 | 7 | 48
Box (5 kg, holds 7 kg, 48 hours) | 1 | 9 | 2 | 24
Box | 1 | 5 | 7 | 24
[goods]
item | count | kg each | urgency | chilled
Insulin | 2 | 1 | urgent | yes
