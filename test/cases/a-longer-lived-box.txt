[terms]
road end | V0
hospital | V12
daily wage | 1000
ration kg | 0.8
walking days before rest | 4
[stages]
from | to | food | max kg
V0 | V1 | yes |
V1 | V2 | yes |
V2 | V3 | yes |
V3 | V4 | yes |
V4 | V5 | yes |
V5 | V6 | yes |
V6 | V7 | yes |
V7 | V8 | yes |
V8 | V9 | no | 22
V9 | V10 | yes |
V10 | V11 | yes |
V11 | V12 | yes |
V7 | Farm | yes |
[lodges]
place | beds | food
V1 | 10 | yes
V4 | 10 | yes
V5 | 10 | yes
V6 | 10 | yes
V7 | 10 | yes
V8 | 10 | yes
V9 | 10 | no
[porters]
name | home | agreed kg | gear kg
Maya | V0 | 32 | 3
Dawa | Farm | 29 | 3
[boxes]
name | count | empty kg | holds kg | cold hours
Chest | 1 | 9 | 8 | 480
[goods]
item | count | kg each | urgency | chilled
Vaccine | 1 | 8 | urgent | yes
