# The spring delivery. The valley, the people and the prices are made up.

[terms]
road end                 | Bensi
hospital                 | Thang Gompa
daily wage               | 1500
ration kg                | 0.8
ration price             | 450
walking days before rest | 4
fridge at road end       | yes

[stages]
from        | to          | food | max kg | pay per kg
Bensi       | Dobhan      | yes  |        | 15
Dobhan      | Phedi       | yes  |        | 15
Phedi       | High Camp   | no   | 28     | 25
High Camp   | Kharka      | no   | 28     | 30
Kharka      | Thang Gompa | yes  |        | 15
Dobhan      | Salleri     | yes  |        |

[lodges]
place       | beds | food | price
Bensi       | 10   | yes  | 600
Dobhan      | 6    | yes  | 600
Phedi       | 6    | yes  | 800
Kharka      | 4    | no   | 300
Thang Gompa | 8    | yes  |

[porters]
name          | home        | agreed kg | gear kg
Bishnu Rai    | Bensi       | 30        | 3
Maya Tamang   | Bensi       | 26        | 3
Kiran Magar   | Salleri     | 30        | 3
Dawa Sherpa   | Phedi       | 32        | 5
Pemba Lama    | Phedi       | 30        | 5
Tsering Dolma | Thang Gompa | 27        | 4

[agreements]
# Bishnu and Maya don't cross the pass, and Kiran takes less on the climb.
porter      | from  | to        | agreed kg
Bishnu Rai  | Phedi | High Camp | 0
Maya Tamang | Phedi | High Camp | 0
Kiran Magar | Phedi | High Camp | 25

[boxes]
name            | count | empty kg | holds kg | cold hours
Long-range box  | 1     | 9        | 5        | 144
Vaccine carrier | 2     | 4        | 1.5      | 48

[goods]
item                | count | kg each | urgency | chilled
Measles vaccine     | 8     | 0.25    | urgent  | yes
Insulin             | 10    | 0.3     | urgent  | yes
Oxygen cylinder     | 2     | 11      | urgent  | no
Antibiotics         | 4     | 1.5     | urgent  | no
Saline, case of 6   | 4     | 6.5     | soon    | no
Dressings           | 6     | 1.2     | soon    | no
Lab reagents        | 2     | 0.5     | routine | yes
Rice                | 3     | 10      | routine | no
Soap                | 12    | 0.5     | routine | no
Generator           | 1     | 38      | routine | no
