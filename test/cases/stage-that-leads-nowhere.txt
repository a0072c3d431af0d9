[terms]
road end | A
hospital | B
daily wage | 1000
ration kg | 1
walking days before rest | 4
[stages]
from | to | food
A | B | yes
Mill | Farm | yes
[porters]
name | home | agreed kg | gear kg
Maya | A | 25 | 2
[goods]
item | count | kg each | urgency | chilled
Rice | 1 | 10 | routine | no
