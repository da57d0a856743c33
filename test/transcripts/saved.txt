Pull a Peg, board 11. Type "help" for the rules.
9         [n]-----[A]-____                          In the band: 57 of 57
      _-''                '''''-----____
8 [o]' .   .   .   .   .   .   .   .   .'''.'-[p]   Red: 0  (2 shifts left)
   |                                           |      A    1
7 [q]  .   .   .   .   r   .   .   .   s   .   |      C    2
    \                                          |      H    6  exposes F
6    \ .   .   .   B   .   .   t   .   .   u  [C]     I  4.5  exposes G v
       \                                      /
5       \  .   .   .   .   .   .   .   D   ./       Blue: 0  (2 shifts left)
         \                                 /          n    1
4         \.   .   E   .   .   .   F   .  /           o    1
           \                            /             p  6.5  exposes s
3            \ v   .   G   .   .  _.__[H]             q  1.5
              \       ____----''''
2             [I]-''''

1
   1   2   3   4   5   6   7   8   9  10  11  12
Red to move: pull A C H I, or shift.
No moves yet.
Red to move: pull A C H I, or shift.

Red pulls H for 6, and the band snaps onto F.
9         [n]-----[A]-____                          In the band: 51 of 57
      _-''                '''''-----____
8 [o]' .   .   .   .   .   .   .   .   .'''.'-[p]   Red: 6  (2 shifts left)
   |                                           |      A    1
7 [q]  .   .   .   .   r   .   .   .   s   .   |      C    2  exposes D u
    \                                          |      F    2  exposes D G
6    \ .   .   .   B   .   .   t   .   .   u  [C]     I    3  exposes G v
       \                                   _-'
5       \  .   .   .   .   .   .   .   D_-'::       Blue: 0  (2 shifts left)
         \                           _-':::           n    1
4         \.   .   E   .   .   . _[F]:::::            o    1
           \                __-''::::::::             p  6.5  exposes s
3            \ v   .   G_-'':::::::::::               q  1.5
              \   __-''::::
2             [I]'

1
   1   2   3   4   5   6   7   8   9  10  11  12

Blue pulls p for 6.5, and the band snaps onto s.
9         [n]-----[A]_                              In the band: 44.5 of 57
      _-''            ''-__::::::
8 [o]' .   .   .   .   .   .'-__:::::::::::::::     Red: 6  (2 shifts left)
   |                            ''-__::::::::::       A    2
7 [q]  .   .   .   .   r   .   .   . '[s]::::::       C  1.5  exposes D u
    \                                    ''-_::       F    2  exposes D G
6    \ .   .   .   B   .   .   t   .   .   u '[C]     I    3  exposes G v
       \                                   _-'
5       \  .   .   .   .   .   .   .   D_-'         Blue: 6.5  (2 shifts left)
         \                           _-'              n    1
4         \.   .   E   .   .   . _[F]                 o    1
           \                __-''                     q  1.5
3            \ v   .   G_-''                          s  0.5
              \   __-''
2             [I]'

1
   1   2   3   4   5   6   7   8   9  10  11  12
Red to move: pull A C F I, or shift.
Saving to My Game.txt.
Red to move: pull A C F I, or shift.

Red shifts D to (4, 5).
9         [n]-----[A]_                              In the band: 44.5 of 57
      _-''            ''-__
8 [o]' .   .   .   .   .   .'-__                    Red: 6  (1 shift left)
   |                            ''-__                 A    2
7 [q]  .   .   .   .   r   .   .   . '[s]             C  1.5  exposes u
    \                                    ''-_         F    2  exposes G
6    \ .   .   .   B   .   .   t   .   .   u '[C]     I    3  exposes G v
       \                                   _-'
5       \  .   D   .   .   .   .   .   ._-'         Blue: 6.5  (2 shifts left)
         \                           _-'              n    1
4         \.   .   E   .   .   . _[F]                 o    1
           \                __-''                     q  1.5
3            \ v   .   G_-''                          s  0.5
              \   __-''
2             [I]'

1
   1   2   3   4   5   6   7   8   9  10  11  12

Blue pulls q for 1.5.
9         [n]-----[A]_                              In the band: 43 of 57
      _-''            ''-__
8 [o]' .   .   .   .   .   .'-__                    Red: 6  (1 shift left)
    \                           ''-__                 A    2
7   :\ .   .   .   .   r   .   .   . '[s]             C  1.5  exposes u
     :\                                  ''-_         F    2  exposes G
6     :\   .   .   B   .   .   t   .   .   u '[C]     I    3  exposes G v
       :\                                  _-'
5       :\ .   D   .   .   .   .   .   ._-'         Blue: 8  (2 shifts left)
          \                          _-'              n    1
4          \   .   E   .   .   . _[F]                 o  7.5
            \               __-''                     s  0.5
3            \ v   .   G_-''
              \   __-''
2             [I]'

1
   1   2   3   4   5   6   7   8   9  10  11  12
Red to move: pull A C F I, or shift.

Red pulls A for 2.
9         [n]__                                     In the band: 41 of 57
      _-''     ''---__::
8 [o]' .   .   .   .  '.---__                       Red: 8  (1 shift left)
    \                        ''---__                  C  1.5  exposes u
7    \ .   .   .   .   r   .   .   .''[s]             F    2  exposes G
      \                                  ''-_         I    3  exposes G v
6      \   .   .   B   .   .   t   .   .   u '[C]
        \                                  _-'      Blue: 8  (2 shifts left)
5        \ .   D   .   .   .   .   .   ._-'           n  5.5
          \                          _-'              o  7.5
4          \   .   E   .   .   . _[F]                 s  1.5
            \               __-''
3            \ v   .   G_-''
              \   __-''
2             [I]'

1
   1   2   3   4   5   6   7   8   9  10  11  12

Blue pulls o for 7.5.
9         [n]__                                     In the band: 33.5 of 57
        :::|   ''---__
8   ::::::::|  .   .  '.---__                       Red: 8  (1 shift left)
     :::::::|                ''---__                  C  1.5  exposes u
7     ::::::|  .   .   r   .   .   .''[s]             F    2  exposes G
       :::::|                            ''-_         I    2  exposes G v
6       :::::| .   B   .   .   t   .   .   u '[C]
         ::::|                             _-'      Blue: 15.5  (2 shifts left)
5         :::| D   .   .   .   .   .   ._-'           n 10.5  exposes B D r v
           :::|                      _-'              s  1.5
4           ::|.   E   .   .   . _[F]
             :|             __-''
3             |v   .   G_-''
               |  __-''
2             [I]'

1
   1   2   3   4   5   6   7   8   9  10  11  12
Red to move: pull C F I, or shift.

Red takes back a move.
9         [n]-----[A]_                              In the band: 43 of 57
      _-''            ''-__
8 [o]' .   .   .   .   .   .'-__                    Red: 6  (1 shift left)
    \                           ''-__                 A    2
7    \ .   .   .   .   r   .   .   . '[s]             C  1.5  exposes u
      \                                  ''-_         F    2  exposes G
6      \   .   .   B   .   .   t   .   .   u '[C]     I    3  exposes G v
        \                                  _-'
5        \ .   D   .   .   .   .   .   ._-'         Blue: 8  (2 shifts left)
          \                          _-'              n    1
4          \   .   E   .   .   . _[F]                 o  7.5
            \               __-''                     s  0.5
3            \ v   .   G_-''
              \   __-''
2             [I]'

1
   1   2   3   4   5   6   7   8   9  10  11  12
Red to move: pull A C F I, or shift.
1. Red pulls H for 6, and the band snaps onto F. Red 6, Blue 0.
2. Blue pulls p for 6.5, and the band snaps onto s. Red 6, Blue 6.5.
3. Red shifts D to (4, 5). Red 6, Blue 6.5.
4. Blue pulls q for 1.5. Red 6, Blue 8.
Red to move: pull A C F I, or shift.
The game is left unfinished.
