Pull a Peg, from game. Type "help" for the rules.
1. Red shifts r to (7, 5). Red 0, Blue 0.
2. Blue shifts F to (7, 6). Red 0, Blue 0.
9         [n]-----[A]-____                          In the band: 57 of 57
      _-''                '''''-----____
8 [o]' .   .   .   .   .   .   .   .   .'''.'-[p]   Red: 0  (1 shift left)
   |                                           |      A    1
7 [q]  .   .   .   .   .   .   .   .   s   .   |      C    2
    \                                          |      H    8  exposes D G
6    \ .   .   .   B   .   F   t   .   .   u  [C]     I  4.5  exposes G v
       \                                      /
5       \  .   .   .   .   r   .   .   D   ./       Blue: 0  (1 shift left)
         \                                 /          n    1
4         \.   .   E   .   .   .   .   .  /           o    1
           \                            /             p  6.5  exposes s
3            \ v   .   G   .   .  _.__[H]             q  1.5
              \       ____----''''
2             [I]-''''                              F is held for 4 turns
                                                    r is held for 3 turns
1
   1   2   3   4   5   6   7   8   9  10  11  12
Red to move: pull A C H I, or shift.
Peg r is held for 3 turns.
Red to move: pull A C H I, or shift.

Blue takes back a move.
9         [n]-----[A]-____                          In the band: 57 of 57
      _-''                '''''-----____
8 [o]' .   .   .   .   .   .   .   .   .'''.'-[p]   Red: 0  (1 shift left)
   |                                           |      A    1
7 [q]  .   .   .   .   .   .   .   .   s   .   |      C    2
    \                                          |      H    6  exposes F
6    \ .   .   .   B   .   .   t   .   .   u  [C]     I  4.5  exposes G v
       \                                      /
5       \  .   .   .   .   r   .   .   D   ./       Blue: 0  (2 shifts left)
         \                                 /          n    1
4         \.   .   E   .   .   .   F   .  /           o    1
           \                            /             p  6.5  exposes s
3            \ v   .   G   .   .  _.__[H]             q  1.5
              \       ____----''''
2             [I]-''''                              r is held for 4 turns

1
   1   2   3   4   5   6   7   8   9  10  11  12
Blue to move: pull n o p q, or shift.
The game is left unfinished.
