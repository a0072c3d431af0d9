[away]
porter      | first day | last day
Dawa Sherpa | 1         | 3
everyone    | 14        | 15

[shut]
from      | to     | first day | last day
High Camp | Kharka | 20        | onward

[booked]
place  | beds | first day | last day
Kharka | 3    | 4         | 8
