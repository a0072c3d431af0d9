[terms]
road end                 | Bensi
hospital                 | Thang
daily wage               | 1500
ration kg                | 0.8
walking days before rest | 4

[stages]
from  | to    | food
Bensi | Phedi | yes
Phedi | Thang | no

[porters]
name | home  | agreed kg | gear kg
Maya | Bensi | 26        | 3

[boxes]
name    | count | empty kg | holds kg | cold hours
Carrier | 1     | 4        | 1.5      | 48

[goods]
item    | count | kg each | urgency | chilled
Insulin | 4     | 0.3     | urgent  | yes
Rice    | 1     | 15      | routine | no
