tune: Twinkle, Twinkle
A5 |....|xx..|
G5 |..xx|..x.|
C5 |xx..|....|
F4 |....|x...|
E4 |..x.|..x.|
C4 |x...|....|

# How I wonder what you are
F5 |xx..|....|
E5 |..xx|....|
D5 |....|xx..|
C5 |....|..x.|
G4 |....|x...|
D4 |x...|....|
C4 |..x.|..x.|
