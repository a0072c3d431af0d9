[terms]
road end | A
hospital | B
daily wage | 1000
ration kg | 1
walking days before rest | 4
[stages]
from | to | food
A | B | yes
[porters]
name | home | agreed kg | gear kg
Maya | A | 25 | 2
Dawa | A | 25 | 2
[goods]
item | count | kg each | urgency | chilled
Milk powder | 1 | 20 | routine | no
Milk powder (1 kg) | 2 | 1 | routine | no
[extras]
item | count | kg each
Milk powder | 1 | 1
