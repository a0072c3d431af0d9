[terms]
road end | A
hospital | B
daily wage | 1000
ration kg | 1
walking days before rest | 4
[stages]
from | to | food
A | B | yes
[porters]
name | home | agreed kg | gear kg
Maya | A | 25 | 2
Dawa | A | 25 | 2
[boxes]
name | count | empty kg | holds kg | cold hours
Box | 1 | 5 | 7 | 48
[goods]
item | count | kg each | urgency | chilled
Insulin | 1 | 1 | urgent | yes
Oxygen | 1 | 14 | urgent | no
Blood | 1 | 5 | soon | yes
Reagent | 3 | 1 | routine | yes
Soap | 1 | 1 | routine | no
