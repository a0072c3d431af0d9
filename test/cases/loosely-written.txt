# March
[terms]
road end | A
hospital | B
daily wage | 1000
ration kg | 1
walking days before rest | 4
[stages]
from | to | food
A | B | YES
[ Porters ]
Gear KG | Home | Name | Agreed KG
2 | a | Maya | 25

[GOODS]
chilled | urgency | kg each | count | item
# no | soon | 5 | 1 | Salt
No | Soon | 0.100 | 2 | #10 blades
