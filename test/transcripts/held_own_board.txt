Pull a Peg, from own. Type "help" for the rules.
No moves yet.
9 [D]-----------------------------------------[C]   In the band: 88 of 88
   |                                           |
8  |   .   .   .   .   .   .   .   .   .   .   |    Red: 0  (2 shifts left)
   |                                           |      A   20
7  |   .   .   .   .   .   .   .   .   .   .   |      B   24
   |                                           |      C   44
6  |   .   .   .   .   .   .   .   .   .   .   |      D   42  exposes n
   |                                           |      E    0
5  |   .   .   .   .   n   .   .   .   .   .   |
   |                                           |    Blue: 0  (2 shifts left)
4  |   .   .   .   .   .   .   .   .   .   .   |      nothing to pull
   |                                           |
3  |   .   .   .   .   .   .   .   .   .   .   |
   |                                           |
2  |   .   .   .   .   .   .   .   .   .   .   |
   |                                           |
1 [A]-----------------[E]---------------------[B]
   1   2   3   4   5   6   7   8   9  10  11  12
Red to move: pull A B C D E, or shift.

Red shifts n to (7, 5).
9 [D]-----------------------------------------[C]   In the band: 88 of 88
   |                                           |
8  |   .   .   .   .   .   .   .   .   .   .   |    Red: 0  (1 shift left)
   |                                           |      A   20
7  |   .   .   .   .   .   .   .   .   .   .   |      B   24
   |                                           |      C   42  exposes n
6  |   .   .   .   .   .   .   .   .   .   .   |      D   44
   |                                           |      E    0
5  |   .   .   .   .   .   n   .   .   .   .   |
   |                                           |    Blue: 0  (2 shifts left)
4  |   .   .   .   .   .   .   .   .   .   .   |      nothing to pull
   |                                           |
3  |   .   .   .   .   .   .   .   .   .   .   |    n is held for 2 turns
   |                                           |
2  |   .   .   .   .   .   .   .   .   .   .   |
   |                                           |
1 [A]-----------------[E]---------------------[B]
   1   2   3   4   5   6   7   8   9  10  11  12

Blue has nothing to pull, and passes.
Red to move: pull A B C D E.

Red pulls E for 0.
9 [D]-----------------------------------------[C]   In the band: 88 of 88
   |                                           |
8  |   .   .   .   .   .   .   .   .   .   .   |    Red: 0  (1 shift left)
   |                                           |      A   44
7  |   .   .   .   .   .   .   .   .   .   .   |      B   42  exposes n
   |                                           |      C   42  exposes n
6  |   .   .   .   .   .   .   .   .   .   .   |      D   44
   |                                           |
5  |   .   .   .   .   .   n   .   .   .   .   |    Blue: 0  (2 shifts left)
   |                                           |      nothing to pull
4  |   .   .   .   .   .   .   .   .   .   .   |
   |                                           |
3  |   .   .   .   .   .   .   .   .   .   .   |
   |                                           |
2  |   .   .   .   .   .   .   .   .   .   .   |
   |                                           |
1 [A]-----------------------------------------[B]
   1   2   3   4   5   6   7   8   9  10  11  12
Blue to move: shift, or pass.
The game is left unfinished.
