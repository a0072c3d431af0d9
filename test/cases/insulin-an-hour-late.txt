[terms]
road end | Road
hospital | Hospital
daily wage | 1500
ration kg | 0.8
walking days before rest | 4
[stages]
from | to | food
Farm | Road | yes
Road | A | yes
A | B | yes
B | C | yes
C | D | yes
D | Hospital | yes
[lodges]
place | beds | food
Road | 4 | yes
A | 4 | yes
B | 4 | yes
C | 4 | yes
D | 4 | yes
Hospital | 4 | yes
[porters]
name | home | agreed kg | gear kg
Ang | Farm | 30 | 3
[boxes]
name | count | empty kg | holds kg | cold hours
Chest | 1 | 9 | 5 | 167
[goods]
item | count | kg each | urgency | chilled
Insulin | 4 | 0.3 | urgent | yes
