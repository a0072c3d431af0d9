[terms]
road end | A
hospital | B
daily wage | 1000
ration kg | 1
walking days before rest | 4
[stages]
from | to | food
A | B | yes
[porters]
name | home | agreed kg | gear kg
Maya | A | 25 | 2
Dawa | A | 20 | 2
[away]
porter | first day | last day
everyone | 4 | onward
[goods]
item | count | kg each | urgency | chilled
Oxygen | 2 | 9 | urgent | no
Saline | 3 | 7 | urgent | no
Rice | 1 | 3 | routine | no
