[terms]
road end | Road
hospital | Hospital
daily wage | 1500
ration kg | 0.8
walking days before rest | 4
[stages]
from | to | food
Road | Hospital | yes
[lodges]
place | beds | food
Road | 4 | yes
Hospital | 4 | yes
[porters]
name | home | agreed kg | gear kg
Ang | Road | 30 | 3
[goods]
item | count | kg each | urgency | chilled
Rice | 2 | 18 | routine | no
Soap | 2 | 1 | routine | no
[extras]
item | count | kg each
Valve | 1 | 1.5
Post | 3 | 0.5
