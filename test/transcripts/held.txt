Pull a Peg, board 11. Type "help" for the rules.
9         [n]-----[A]-____                          In the band: 57 of 57
      _-''                '''''-----____
8 [o]' .   .   .   .   .   .   .   .   .'''.'-[p]   Red: 0  (2 shifts left)
   |                                           |      A    1
7 [q]  .   .   .   .   r   .   .   .   s   .   |      C    2
    \                                          |      H    6  exposes F
6    \ .   .   .   B   .   .   t   .   .   u  [C]     I  4.5  exposes G v
       \                                      /
5       \  .   .   .   .   .   .   .   D   ./       Blue: 0  (2 shifts left)
         \                                 /          n    1
4         \.   .   E   .   .   .   F   .  /           o    1
           \                            /             p  6.5  exposes s
3            \ v   .   G   .   .  _.__[H]             q  1.5
              \       ____----''''
2             [I]-''''

1
   1   2   3   4   5   6   7   8   9  10  11  12
Red to move: pull A C H I, or shift.

Red shifts F to (9, 5).
9         [n]-----[A]-____                          In the band: 57 of 57
      _-''                '''''-----____
8 [o]' .   .   .   .   .   .   .   .   .'''.'-[p]   Red: 0  (1 shift left)
   |                                           |      A    1
7 [q]  .   .   .   .   r   .   .   .   s   .   |      C    2
    \                                          |      H    8  exposes D G
6    \ .   .   .   B   .   .   t   .   .   u  [C]     I  4.5  exposes G v
       \                                      /
5       \  .   .   .   .   .   .   F   D   ./       Blue: 0  (2 shifts left)
         \                                 /          n    1
4         \.   .   E   .   .   .   .   .  /           o    1
           \                            /             p  6.5  exposes s
3            \ v   .   G   .   .  _.__[H]             q  1.5
              \       ____----''''
2             [I]-''''                              F is held for 2 turns

1
   1   2   3   4   5   6   7   8   9  10  11  12
Blue to move: pull n o p q, or shift.
Peg F is held for 2 turns.
Blue to move: pull n o p q, or shift.
Peg F is held for 2 turns.
Blue to move: pull n o p q, or shift.
The hole at (10, 5) has a peg in it. Choose a dot.
Blue to move: pull n o p q, or shift.
Peg F is your rival's.
Blue to move: pull n o p q, or shift.

Blue pulls n for 1.
9               __[A]-____                          In the band: 56 of 57
        __---'''          '''''-----____
8 [o]''.   .   .   .   .   .   .   .   .'''.'-[p]   Red: 0  (1 shift left)
   |                                           |      A  5.5
7 [q]  .   .   .   .   r   .   .   .   s   .   |      C    2
    \                                          |      H    8  exposes D G
6    \ .   .   .   B   .   .   t   .   .   u  [C]     I  4.5  exposes G v
       \                                      /
5       \  .   .   .   .   .   .   F   D   ./       Blue: 1  (2 shifts left)
         \                                 /          o    2
4         \.   .   E   .   .   .   .   .  /           p  6.5  exposes s
           \                            /             q  1.5
3            \ v   .   G   .   .  _.__[H]
              \       ____----''''                  F is held for 1 turn
2             [I]-''''

1
   1   2   3   4   5   6   7   8   9  10  11  12
Red to move: pull A C H I, or shift.
Peg F is held for 1 turn.
Red to move: pull A C H I, or shift.

Red pulls A for 5.5.
9                                                   In the band: 50.5 of 57
            :::::::::::::::::::::
8 [o]-----------------------------------------[p]   Red: 5.5  (1 shift left)
   |                                           |      C    2
7 [q]  .   .   .   .   r   .   .   .   s   .   |      H    8  exposes D G
    \                                          |      I  4.5  exposes G v
6    \ .   .   .   B   .   .   t   .   .   u  [C]
       \                                      /     Blue: 1  (2 shifts left)
5       \  .   .   .   .   .   .   F   D   ./         o  5.5
         \                                 /          p  7.5  exposes s
4         \.   .   E   .   .   .   .   .  /           q  1.5
           \                            /
3            \ v   .   G   .   .  _.__[H]
              \       ____----''''
2             [I]-''''

1
   1   2   3   4   5   6   7   8   9  10  11  12
Blue to move: pull o p q, or shift.

Blue shifts F to (8, 4).
9                                                   In the band: 50.5 of 57

8 [o]-----------------------------------------[p]   Red: 5.5  (1 shift left)
   |                                           |      C    2
7 [q]  .   .   .   .   r   .   .   .   s   .   |      H    8  exposes D F G
    \                                          |      I  4.5  exposes G v
6    \ .   .   .   B   .   .   t   .   .   u  [C]
       \                                      /     Blue: 1  (1 shift left)
5       \  .   .   .   .   .   .   .   D   ./         o  5.5
         \                                 /          p  7.5  exposes s
4         \.   .   E   .   .   F   .   .  /           q  1.5
           \                            /
3            \ v   .   G   .   .  _.__[H]           F is held for 2 turns
              \       ____----''''
2             [I]-''''

1
   1   2   3   4   5   6   7   8   9  10  11  12
Red to move: pull C H I, or shift.
The game is left unfinished.
