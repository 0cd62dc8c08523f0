tune: Two hands
# right
C5 |x...|
G4 |.x..|
# left
G4 |...x|
C4 |x.x.|
