tune: Joy to the World
shift: fit
D5  |x...|....|
C#5 |.x..|....|
B4  |..x.|....|
A4  |...x|....|
G4  |....|x...|
F#4 |....|.x..|
E4  |....|..x.|
D4  |....|...x|
