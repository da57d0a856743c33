Pull a Peg, from back. Type "help" for the rules.
1. Red shifts n to (7, 5). Red 0, Blue 0.
2. Blue shifts n to (6, 5). Red 0, Blue 0.
9 [D]-----------------------------------------[C]   In the band: 88 of 88
   |                                           |
8  |   .   .   .   .   .   .   .   .   .   .   |    Red: 0  (1 shift left)
   |                                           |      A   20
7  |   .   .   .   .   .   .   .   .   .   .   |      B   24
   |                                           |      C   44
6  |   .   .   .   .   .   .   .   .   .   .   |      D   42  exposes n
   |                                           |      E    0
5  |   .   .   .   .   n   .   .   .   .   .   |
   |                                           |    Blue: 0  (1 shift left)
4  |   .   .   .   .   .   .   .   .   .   .   |      nothing to pull
   |                                           |
3  |   .   .   .   .   .   .   .   .   .   .   |
   |                                           |
2  |   .   .   .   .   .   .   .   .   .   .   |
   |                                           |
1 [A]-----------------[E]---------------------[B]
   1   2   3   4   5   6   7   8   9  10  11  12
Red to move: pull A B C D E, or shift.
The game is left unfinished.
