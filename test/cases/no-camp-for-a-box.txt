[terms]
road end | Road
hospital | Hospital
daily wage | 1500
ration kg | 0.8
walking days before rest | 3
[stages]
from | to | food
Road | A | yes
A | B | yes
B | Hospital | yes
[lodges]
place | beds | food
Road | 4 | yes
A | 4 | yes
B | 4 | yes
[porters]
name | home | agreed kg | gear kg
Ang | Road | 30 | 3
[boxes]
name | count | empty kg | holds kg | cold hours
Chest | 1 | 9 | 5 | 72
[goods]
item | count | kg each | urgency | chilled
Insulin | 4 | 0.3 | urgent | yes
