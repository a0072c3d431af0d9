[terms]
road end | A
hospital | B
daily wage | 1000
ration kg | 1
walking days before rest | 4
[stages]
from | to | food
A | B | yes
[porters]
name | home | agreed kg | gear kg
Maya | A | 25 | 2
Dawa | A | 25 | 2
[boxes]
name | count | empty kg | holds kg | cold hours
Box | 1 | 5 | 7 | 48
[goods]
item | count | kg each | urgency | chilled
Insulin | 2 | 1 | urgent | yes
[extras]
item | count | kg each
Post | 1 | 1
insulin | 2 | 0.5
