Pull a Peg, board 11. Type "help" for the rules.
9         [n]-----[A]-____                          In the band: 57 of 57
      _-''                '''''-----____
8 [o]' .   .   .   .   .   .   .   .   .'''.'-[p]   Red: 0  (2 shifts left)
   |                                           |      A    1
7 [q]  .   .   .   .   r   .   .   .   s   .   |      C    2
    \                                          |      H    6  exposes F
6    \ .   .   .   B   .   .   t   .   .   u  [C]     I  4.5  exposes G v
       \                                      /
5       \  .   .   .   .   .   .   .   D   ./       Blue: 0  (2 shifts left)
         \                                 /          n    1
4         \.   .   E   .   .   .   F   .  /           o    1
           \                            /             p  6.5  exposes s
3            \ v   .   G   .   .  _.__[H]             q  1.5
              \       ____----''''
2             [I]-''''

1
   1   2   3   4   5   6   7   8   9  10  11  12
Red to move: pull A C H I, or shift.
The game is left unfinished.
