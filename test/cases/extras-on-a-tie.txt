[terms]
road end | Road
hospital | Hospital
daily wage | 1500
ration kg | 0.8
walking days before rest | 4
[stages]
from | to | food
Road | Hospital | yes
[lodges]
place | beds | food
Road | 4 | yes
Hospital | 4 | yes
[porters]
name | home | agreed kg | gear kg
Ang | Road | 30 | 3
Bina | Road | 30 | 3
[goods]
item | count | kg each | urgency | chilled
Rice | 2 | 20 | routine | no
[extras]
item | count | kg each
Post | 2 | 1
