[terms]
road end | Road
hospital | Hospital
daily wage | 1500
ration kg | 0.8
walking days before rest | 4
[stages]
from | to | food
Road | Hospital | yes
[lodges]
place | beds | food
Road | 4 | yes
Hospital | 4 | yes
[porters]
name | home | agreed kg | gear kg
Ang | Road | 23 | 3
Bina | Road | 23 | 3
[boxes]
name | count | empty kg | holds kg | cold hours
Chest | 1 | 4 | 1.25 | 48
[goods]
item | count | kg each | urgency | chilled
Vaccine | 1 | 1 | urgent | yes
Saline | 5 | 5 | urgent | no
Reagent | 2 | 0.25 | routine | yes
