[terms]
road end | Road
hospital | Hospital
daily wage | 1500
ration kg | 0.8
walking days before rest | 2
[stages]
from | to | food
Road | A | yes
A | Hospital | yes
[lodges]
place | beds | food
Road | 4 | yes
Hospital | 4 | no
[porters]
name | home | agreed kg | gear kg
Ang | A | 30 | 3
[goods]
item | count | kg each | urgency | chilled
Generator | 1 | 27 | routine | no
