[terms]
road end | A
hospital | B
daily wage | 1000
ration kg | 1
walking days before rest | 4
[stages]
from | to | food
A | B | yes
[porters]
name | home | agreed kg | gear kg
Maya | A | 25 | 2
[goods]
item | count | kg each | urgency | chilled
Rice | 2 | 20 | routine | no
[extras]
item | count | kg each
Post | 3 | 2
Pens | 1 | 1
