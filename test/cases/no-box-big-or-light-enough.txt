[terms]
road end | A
hospital | B
daily wage | 1000
ration kg | 1
walking days before rest | 4
[stages]
from | to | food
A | B | yes
[porters]
name | home | agreed kg | gear kg
Maya | A | 25 | 2
[boxes]
name | count | empty kg | holds kg | cold hours
Chest | 1 | 18 | 7 | 48
[goods]
item | count | kg each | urgency | chilled
Plasma | 1 | 8 | urgent | yes
Blood | 1 | 6 | soon | yes
Soap | 1 | 1 | routine | no
