[terms]
road end | A
hospital | E
daily wage | 1000
ration kg | 1
walking days before rest | 3
[stages]
from | to | food
A | B | yes
B | C | yes
C | D | yes
D | E | yes
[lodges]
place | beds | food
C | 3 | no
[porters]
name | home | agreed kg | gear kg
Maya | A | 25 | 2
Dawa | C | 25 | 2
[shut]
from | to | first day | last day
D | E | 28 | onward
[goods]
item | count | kg each | urgency | chilled
Cylinder | 5 | 20 | urgent | no
Parcel | 1 | 2 | soon | no
