[terms]
road end | A
hospital | D
daily wage | 1000
ration kg | 0.8
walking days before rest | 3
ration price | 450.5
[stages]
from | to | food | max kg | pay per kg
A | B | yes | | 12.35
B | C | no | 24 | 20
C | D | no | |
[lodges]
place | beds | food | price
B | 2 | yes | 600
D | 2 | no | 250
[porters]
name | home | agreed kg | gear kg
Maya | A | 30 | 3
[goods]
item | count | kg each | urgency | chilled
Stove | 1 | 16.333 | routine | no
Generator | 1 | 17.001 | urgent | no
