Pull a Peg, from My Game.txt. Type "help" for the rules.
1. Red pulls H for 6, and the band snaps onto F. Red 6, Blue 0.
2. Blue pulls p for 6.5, and the band snaps onto s. Red 6, Blue 6.5.
3. Red shifts D to (4, 5). Red 6, Blue 6.5.
4. Blue pulls q for 1.5. Red 6, Blue 8.
9         [n]-----[A]_                              In the band: 43 of 57
      _-''            ''-__
8 [o]' .   .   .   .   .   .'-__                    Red: 6  (1 shift left)
    \                           ''-__                 A    2
7    \ .   .   .   .   r   .   .   . '[s]             C  1.5  exposes u
      \                                  ''-_         F    2  exposes G
6      \   .   .   B   .   .   t   .   .   u '[C]     I    3  exposes G v
        \                                  _-'
5        \ .   D   .   .   .   .   .   ._-'         Blue: 8  (2 shifts left)
          \                          _-'              n    1
4          \   .   E   .   .   . _[F]                 o  7.5
            \               __-''                     s  0.5
3            \ v   .   G_-''
              \   __-''
2             [I]'

1
   1   2   3   4   5   6   7   8   9  10  11  12
Red to move: pull A C F I, or shift.

Red takes back a move.
9         [n]-----[A]_                              In the band: 44.5 of 57
      _-''            ''-__
8 [o]' .   .   .   .   .   .'-__                    Red: 6  (2 shifts left)
   |                            ''-__                 A    2
7 [q]  .   .   .   .   r   .   .   . '[s]             C  1.5  exposes D u
    \                                    ''-_         F    2  exposes D G
6    \ .   .   .   B   .   .   t   .   .   u '[C]     I    3  exposes G v
       \                                   _-'
5       \  .   .   .   .   .   .   .   D_-'         Blue: 6.5  (2 shifts left)
         \                           _-'              n    1
4         \.   .   E   .   .   . _[F]                 o    1
           \                __-''                     q  1.5
3            \ v   .   G_-''                          s  0.5
              \   __-''
2             [I]'

1
   1   2   3   4   5   6   7   8   9  10  11  12
Red to move: pull A C F I, or shift.

Red pulls F for 2, and the band snaps onto D G.
9         [n]-----[A]_                              In the band: 42.5 of 57
      _-''            ''-__
8 [o]' .   .   .   .   .   .'-__                    Red: 8  (2 shifts left)
   |                            ''-__                 A    2
7 [q]  .   .   .   .   r   .   .   . '[s]             C    1  exposes u
    \                                    ''-_         D    0
6    \ .   .   .   B   .   .   t   .   .   u '[C]     G    0
       \                                  _-''        I  2.5  exposes v
5       \  .   .   .   .   .   .   .  [D]'
         \                        _-''              Blue: 6.5  (2 shifts left)
4         \.   .   E   .   .  _-'':                   n    1
           \              _-''                        o    1
3            \ v   .  [G]'                            q  1.5
              \   _-''                                s  0.5
2             [I]'

1
   1   2   3   4   5   6   7   8   9  10  11  12

Blue pulls q for 1.5.
9         [n]-----[A]_                              In the band: 41 of 57
      _-''            ''-__
8 [o]' .   .   .   .   .   .'-__                    Red: 8  (2 shifts left)
    \                           ''-__                 A    2
7   :\ .   .   .   .   r   .   .   . '[s]             C    1  exposes u
     :\                                  ''-_         D    0
6     :\   .   .   B   .   .   t   .   .   u '[C]     G    0
       :\                                 _-''        I  2.5  exposes v
5       :\ .   .   .   .   .   .   .  [D]'
          \                       _-''              Blue: 8  (2 shifts left)
4          \   .   E   .   .  _-''                    n    1
            \             _-''                        o  7.5
3            \ v   .  [G]'                            s  0.5
              \   _-''
2             [I]'

1
   1   2   3   4   5   6   7   8   9  10  11  12
Red to move: pull A C D G I, or shift.
1. Red pulls H for 6, and the band snaps onto F. Red 6, Blue 0.
2. Blue pulls p for 6.5, and the band snaps onto s. Red 6, Blue 6.5.
3. Red pulls F for 2, and the band snaps onto D G. Red 8, Blue 6.5.
4. Blue pulls q for 1.5. Red 8, Blue 8.
Red to move: pull A C D G I, or shift.
The game is left unfinished.
