[terms]
road end | A
hospital | C
daily wage | 1000
ration kg | 1
walking days before rest | 4
[stages]
from | to | food
A | B | yes
B | C | yes
[porters]
name | home | agreed kg | gear kg
Maya | A | 25 | 2
Dawa | C | 25 | 2
[agreements]
porter | from | to | agreed kg
Maya | B | C | 0
Dawa | A | B | 0
[goods]
item | count | kg each | urgency | chilled
Rice | 2 | 10 | routine | no
