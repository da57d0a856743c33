Pull a Peg, board 24. Type "help" for the rules.
9     [A]-______                                    In the band: 74.5 of 74.5
       |        ''''''------______
8     |.   .   B   C   .   D   .  '.'''n--[o]       Red: 0  (2 shifts left)
      |                                     \         A  9.5  exposes B C D G n
7     |.   .   .   .   .   .   .   .   .   E\         L  1.5
      |                                      \        M    0
6    | .   F   .   .   .   p   .   .   q   .  \
     |                                        \     Blue: 0  (2 shifts left)
5    | G   .   r   s   .   .   t   u   .   .  [v]     o  1.5  exposes E n
    |                                          |      v    2
4   |  w   H   .   .   .   .   .   .   .   x   |      y    9  exposes G w
    |                                          |      z    4
3   |  .   .   .   .   .   .   I   .   .   .   |
   |                                           |
2 [y]__._  .   .   .   .   J   K   .   .   .   |
         ''''----____                          |
1                    ''''-[L]---------[M]-----[z]
   1   2   3   4   5   6   7   8   9  10  11  12
Red to move: pull A L M, or shift.
The game is left unfinished.
