[terms]
road end | Road
hospital | Hospital
daily wage | 1500
ration kg | 0.8
walking days before rest | 4
[stages]
from | to | food
Road | A | yes
A | Hospital | yes
[lodges]
place | beds | food
Road | 4 | yes
A | 4 | yes
Hospital | 4 | yes
[porters]
name | home | agreed kg | gear kg
Ang | Road | 30 | 3
Bina | A | 30 | 3
[agreements]
porter | from | to | agreed kg
Ang | A | Hospital | 0
Bina | Road | A | 0
[boxes]
name | count | empty kg | holds kg | cold hours
Flask | 1 | 4 | 2 | 48
[goods]
item | count | kg each | urgency | chilled
Insulin | 4 | 0.3 | urgent | yes
[extras]
item | count | kg each
Spectacles | 2 | 0.1
