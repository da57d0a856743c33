Pull a Peg, board 335. Type "help" for the rules.
9                                ____-[A]           In the band: 57 of 57
                   ____-----'''''      |
8         [B]-'.'''C   D   .   n   o   .|           Red: 0  (2 shifts left)
           |                            |             A    6  exposes C D n o
7         |.   .   .   .   .   E   F   . |            B    7  exposes C r
          |                              |
6         |.   .   .   G   .   .   p   . |          Blue: 0  (2 shifts left)
          |                               |           t    1
5        | .   .   .   .   H   .   q   .  |           y  1.5  exposes x
         |                                 |          z    7  exposes K L M r w
4        | r   .   s   .   I   .   .   .  [t]                         x
        |                                  |
3       |  .   u   v   .   .   .   .   J   |
        |                                  |
2       |  w   K   .   .   L   M   .___x_-[y]
       |         ______------''''''
1     [z]--''''''
   1   2   3   4   5   6   7   8   9  10  11  12
Red to move: pull A B, or shift.
The game is left unfinished.
