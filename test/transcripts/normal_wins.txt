Pull a Peg, from five. Type "help" for the rules.
1. Red shifts p to (3, 6). Red 0, Blue 0.
2. Blue pulls q for 0. Red 0, Blue 0.
3. Red pulls A for 4.5. Red 4.5, Blue 0.
9 [B]                                               In the band: 12.5 of 17
   | ''-_
8  |   . ''-_                                       Red: 4.5  (0 shifts left)
   |         ''-_                                     B    6
7  |   .   .   . '[o]
   |                \                               Blue: 0  (1 shift left)
6 [n]_ .   p   .   .\                                 n    5  exposes p
      ''-__          \                                o    5
5          ''-_.   .  \                               r  5.5  exposes p
                ''-__ \
4                    '[r]

3

2

1
   1   2   3   4   5   6   7   8   9  10  11  12

Blue shifts p to (2, 8).
9 [B]                                               In the band: 12.5 of 17
   | ''-_
8  |   p ''-_                                       Red: 4.5  (0 shifts left)
   |         ''-_                                     B  2.5  exposes p
7  |   .   .   . '[o]
   |                \                               Blue: 0  (0 shifts left)
6 [n]_ .   .   .   .\                                 n  7.5  exposes p
      ''-__          \                                o    5  exposes p
5          ''-_.   .  \                               r  6.5
                ''-__ \
4                    '[r]

3

2

1
   1   2   3   4   5   6   7   8   9  10  11  12
Red to move: pull B.
The game is left unfinished.
