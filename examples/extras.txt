[extras]
item       | count | kg each
Spectacles | 2     | 0.1
Post       | 1     | 1
Stove      | 1     | 9
