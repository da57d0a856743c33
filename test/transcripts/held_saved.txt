Pull a Peg, board 11. Type "help" for the rules.
9         [n]-----[A]-____                          In the band: 57 of 57
      _-''                '''''-----____
8 [o]' .   .   .   .   .   .   .   .   .'''.'-[p]   Red: 0  (2 shifts left)
   |                                           |      A    1
7 [q]  .   .   .   .   r   .   .   .   s   .   |      C    2
    \                                          |      H    6  exposes F
6    \ .   .   .   B   .   .   t   .   .   u  [C]     I  4.5  exposes G v
       \                                      /
5       \  .   .   .   .   .   .   .   D   ./       Blue: 0  (2 shifts left)
         \                                 /          n    1
4         \.   .   E   .   .   .   F   .  /           o    1
           \                            /             p  6.5  exposes s
3            \ v   .   G   .   .  _.__[H]             q  1.5
              \       ____----''''
2             [I]-''''

1
   1   2   3   4   5   6   7   8   9  10  11  12
Red to move: pull A C H I, or shift.

Red shifts r to (7, 5).
9         [n]-----[A]-____                          In the band: 57 of 57
      _-''                '''''-----____
8 [o]' .   .   .   .   .   .   .   .   .'''.'-[p]   Red: 0  (1 shift left)
   |                                           |      A    1
7 [q]  .   .   .   .   .   .   .   .   s   .   |      C    2
    \                                          |      H    6  exposes F
6    \ .   .   .   B   .   .   t   .   .   u  [C]     I  4.5  exposes G v
       \                                      /
5       \  .   .   .   .   r   .   .   D   ./       Blue: 0  (2 shifts left)
         \                                 /          n    1
4         \.   .   E   .   .   .   F   .  /           o    1
           \                            /             p  6.5  exposes s
3            \ v   .   G   .   .  _.__[H]             q  1.5
              \       ____----''''
2             [I]-''''                              r is held for 4 turns

1
   1   2   3   4   5   6   7   8   9  10  11  12
Blue to move: pull n o p q, or shift.

Blue shifts F to (7, 6).
9         [n]-----[A]-____                          In the band: 57 of 57
      _-''                '''''-----____
8 [o]' .   .   .   .   .   .   .   .   .'''.'-[p]   Red: 0  (1 shift left)
   |                                           |      A    1
7 [q]  .   .   .   .   .   .   .   .   s   .   |      C    2
    \                                          |      H    8  exposes D G
6    \ .   .   .   B   .   F   t   .   .   u  [C]     I  4.5  exposes G v
       \                                      /
5       \  .   .   .   .   r   .   .   D   ./       Blue: 0  (1 shift left)
         \                                 /          n    1
4         \.   .   E   .   .   .   .   .  /           o    1
           \                            /             p  6.5  exposes s
3            \ v   .   G   .   .  _.__[H]             q  1.5
              \       ____----''''
2             [I]-''''                              F is held for 4 turns
                                                    r is held for 3 turns
1
   1   2   3   4   5   6   7   8   9  10  11  12
Red to move: pull A C H I, or shift.

Red pulls A for 1.
9         [n]-______                                In the band: 56 of 57
      _-''          ''''''------______
8 [o]' .   .   .   .   .   .   .   .  '.'''.--[p]   Red: 1  (1 shift left)
   |                                           |      C    2
7 [q]  .   .   .   .   .   .   .   .   s   .   |      H    8  exposes D G
    \                                          |      I  4.5  exposes G v
6    \ .   .   .   B   .   F   t   .   .   u  [C]
       \                                      /     Blue: 0  (1 shift left)
5       \  .   .   .   .   r   .   .   D   ./         n  5.5
         \                                 /          o    1
4         \.   .   E   .   .   .   .   .  /           p  7.5  exposes s
           \                            /             q  1.5
3            \ v   .   G   .   .  _.__[H]
              \       ____----''''                  F is held for 3 turns
2             [I]-''''                              r is held for 2 turns

1
   1   2   3   4   5   6   7   8   9  10  11  12
Blue to move: pull n o p q, or shift.

Red takes back a move.
9         [n]-----[A]-____                          In the band: 57 of 57
      _-''                '''''-----____
8 [o]' .   .   .   .   .   .   .   .   .'''.'-[p]   Red: 0  (1 shift left)
   |                                           |      A    1
7 [q]  .   .   .   .   .   .   .   .   s   .   |      C    2
    \                                          |      H    8  exposes D G
6    \ .   .   .   B   .   F   t   .   .   u  [C]     I  4.5  exposes G v
       \                                      /
5       \  .   .   .   .   r   .   .   D   ./       Blue: 0  (1 shift left)
         \                                 /          n    1
4         \.   .   E   .   .   .   .   .  /           o    1
           \                            /             p  6.5  exposes s
3            \ v   .   G   .   .  _.__[H]             q  1.5
              \       ____----''''
2             [I]-''''                              F is held for 4 turns
                                                    r is held for 3 turns
1
   1   2   3   4   5   6   7   8   9  10  11  12
Red to move: pull A C H I, or shift.

If you shift t 8 5:
9         [n]-----[A]-____                          In the band: 57 of 57
      _-''                '''''-----____
8 [o]' .   .   .   .   .   .   .   .   .'''.'-[p]   Red: 0  (0 shifts left)
   |                                           |      A    1
7 [q]  .   .   .   .   .   .   .   .   s   .   |      C    2
    \                                          |      H    8  exposes D G
6    \ .   .   .   B   .   F   .   .   .   u  [C]     I  4.5  exposes G v
       \                                      /
5       \  .   .   .   .   r   t   .   D   ./       Blue: 0  (1 shift left)
         \                                 /          n    1
4         \.   .   E   .   .   .   .   .  /           o    1
           \                            /             p  6.5  exposes s
3            \ v   .   G   .   .  _.__[H]             q  1.5
              \       ____----''''
2             [I]-''''                              F is held for 3 turns
                                                    r is held for 2 turns
1                                                   t is held for 4 turns
   1   2   3   4   5   6   7   8   9  10  11  12
That was only a peek. Type "show" for the board as it stands.
Red to move: pull A C H I, or shift.
The game is left unfinished.
