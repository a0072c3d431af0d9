[terms]
road end | A
hospital | B
daily wage | 1000
ration kg | 1
walking days before rest | 4
[stages]
from | to | food
A | B | yes
[porters]
name | home | agreed kg | gear kg
Maya | A | 25 | 2
[boxes]
name | count | empty kg | holds kg | cold hours
Box | 2 | 4 | 10 | 24
[goods]
item | count | kg each | urgency | chilled
Insulin | 20 | 1 | urgent | yes
Soap | 9 | 1 | routine | no
