Pull a Peg, board 335. Type "help" for the rules.
9                                ____-[A]           In the band: 57 of 57
                   ____-----'''''      |
8         [B]-'.'''C   D   .   n   o   .|           Red: 0  (5 shifts left)
           |                            |             A    6  exposes C D n o
7         |.   .   .   .   .   E   F   . |            B    7  exposes C r
          |                              |
6         |.   .   .   G   .   .   p   . |          Blue: 0  (5 shifts left)
          |                               |           t    1
5        | .   .   .   .   H   .   q   .  |           y  1.5  exposes x
         |                                 |          z    7  exposes K L M r w
4        | r   .   s   .   I   .   .   .  [t]                         x
        |                                  |
3       |  .   u   v   .   .   .   .   J   |
        |                                  |
2       |  w   K   .   .   L   M   .___x_-[y]
       |         ______------''''''
1     [z]--''''''
   1   2   3   4   5   6   7   8   9  10  11  12
Red to move: pull A B, or shift.

Red shifts u to (5, 2).
9                                ____-[A]           In the band: 57 of 57
                   ____-----'''''      |
8         [B]-'.'''C   D   .   n   o   .|           Red: 0  (4 shifts left)
           |                            |             A    6  exposes C D n o
7         |.   .   .   .   .   E   F   . |            B    7  exposes C r
          |                              |
6         |.   .   .   G   .   .   p   . |          Blue: 0  (5 shifts left)
          |                               |           t    1
5        | .   .   .   .   H   .   q   .  |           y  1.5  exposes x
         |                                 |          z    7  exposes K L M r u
4        | r   .   s   .   I   .   .   .  [t]                         w x
        |                                  |
3       |  .   .   v   .   .   .   .   J   |
        |                                  |
2       |  w   K   u   .   L   M   .___x_-[y]
       |         ______------''''''
1     [z]--''''''
   1   2   3   4   5   6   7   8   9  10  11  12
Blue to move: pull t y z, or shift.

Blue shifts v to (6, 2).
9                                ____-[A]           In the band: 57 of 57
                   ____-----'''''      |
8         [B]-'.'''C   D   .   n   o   .|           Red: 0  (4 shifts left)
           |                            |             A    6  exposes C D n o
7         |.   .   .   .   .   E   F   . |            B    7  exposes C r
          |                              |
6         |.   .   .   G   .   .   p   . |          Blue: 0  (4 shifts left)
          |                               |           t    1
5        | .   .   .   .   H   .   q   .  |           y  1.5  exposes x
         |                                 |          z    7  exposes K L M r u
4        | r   .   s   .   I   .   .   .  [t]                         v w x
        |                                  |
3       |  .   .   .   .   .   .   .   J   |
        |                                  |
2       |  w   K   u   v   L   M   .___x_-[y]
       |         ______------''''''
1     [z]--''''''
   1   2   3   4   5   6   7   8   9  10  11  12
Red to move: pull A B, or shift.

Red shifts s to (9, 2).
9                                ____-[A]           In the band: 57 of 57
                   ____-----'''''      |
8         [B]-'.'''C   D   .   n   o   .|           Red: 0  (3 shifts left)
           |                            |             A    6  exposes C D n o
7         |.   .   .   .   .   E   F   . |            B    7  exposes C r
          |                              |
6         |.   .   .   G   .   .   p   . |          Blue: 0  (4 shifts left)
          |                               |           t    1
5        | .   .   .   .   H   .   q   .  |           y  1.5  exposes x
         |                                 |          z    7  exposes K L M r s
4        | r   .   .   .   I   .   .   .  [t]                         u v w x
        |                                  |
3       |  .   .   .   .   .   .   .   J   |
        |                                  |
2       |  w   K   u   v   L   M   s___x_-[y]
       |         ______------''''''
1     [z]--''''''
   1   2   3   4   5   6   7   8   9  10  11  12
Blue to move: pull t y z, or shift.

Blue shifts G to (3, 3).
9                                ____-[A]           In the band: 57 of 57
                   ____-----'''''      |
8         [B]-'.'''C   D   .   n   o   .|           Red: 0  (3 shifts left)
           |                            |             A    6  exposes C D n o
7         |.   .   .   .   .   E   F   . |            B    7  exposes C r
          |                              |
6         |.   .   .   .   .   .   p   . |          Blue: 0  (3 shifts left)
          |                               |           t    1
5        | .   .   .   .   H   .   q   .  |           y  1.5  exposes x
         |                                 |          z    7  exposes G K L M r
4        | r   .   .   .   I   .   .   .  [t]                         s u v w x
        |                                  |
3       |  G   .   .   .   .   .   .   J   |
        |                                  |
2       |  w   K   u   v   L   M   s___x_-[y]
       |         ______------''''''
1     [z]--''''''
   1   2   3   4   5   6   7   8   9  10  11  12
Red to move: pull A B, or shift.

If you shift H 3 5:
9                                ____-[A]           In the band: 57 of 57
                   ____-----'''''      |
8         [B]-'.'''C   D   .   n   o   .|           Red: 0  (2 shifts left)
           |                            |             A    6  exposes C D n o
7         |.   .   .   .   .   E   F   . |            B  5.5  exposes C H
          |                              |
6         |.   .   .   .   .   .   p   . |          Blue: 0  (3 shifts left)
          |                               |           t    1
5        | H   .   .   .   .   .   q   .  |           y  1.5  exposes x
         |                                 |          z    7  exposes G H K L M
4        | r   .   .   .   I   .   .   .  [t]                         r s u v w
        |                                  |                          x
3       |  G   .   .   .   .   .   .   J   |
        |                                  |
2       |  w   K   u   v   L   M   s___x_-[y]
       |         ______------''''''
1     [z]--''''''
   1   2   3   4   5   6   7   8   9  10  11  12
That was only a peek. Type "show" for the board as it stands.
Red to move: pull A B, or shift.

Red shifts H to (3, 5).
9                                ____-[A]           In the band: 57 of 57
                   ____-----'''''      |
8         [B]-'.'''C   D   .   n   o   .|           Red: 0  (2 shifts left)
           |                            |             A    6  exposes C D n o
7         |.   .   .   .   .   E   F   . |            B  5.5  exposes C H
          |                              |
6         |.   .   .   .   .   .   p   . |          Blue: 0  (3 shifts left)
          |                               |           t    1
5        | H   .   .   .   .   .   q   .  |           y  1.5  exposes x
         |                                 |          z    7  exposes G H K L M
4        | r   .   .   .   I   .   .   .  [t]                         r s u v w
        |                                  |                          x
3       |  G   .   .   .   .   .   .   J   |
        |                                  |
2       |  w   K   u   v   L   M   s___x_-[y]
       |         ______------''''''
1     [z]--''''''
   1   2   3   4   5   6   7   8   9  10  11  12
Blue to move: pull t y z, or shift.

Blue pulls z for 7, and the band snaps onto G H K L M r s u v w x.
9                                ____-[A]           In the band: 50 of 57
                   ____-----'''''      |
8         [B]-'.'''C   D   .   n   o   .|           Red: 0  (2 shifts left)
           |                            |             A    6  exposes C D n o
7          |   .   .   .   .   E   F   . |            B    4  exposes C
           |                             |            G    0
6         :|   .   .   .   .   .   p   . |            H    0
          :|                              |           K    0
5         [H]  .   .   .   .   .   q   .  |           L    0
          :|                               |          M    0
4        :[r]  .   .   .   I   .   .   .  [t]
         ::|                               |        Blue: 7  (3 shifts left)
3        :[G]  .   .   .   .   .   .   J   |          r    0
        :::|                               |          s    0
2       ::[w]-[K]-[u]-[v]-[L]-[M]-[s]-[x]-[y]         t    1
        :::::::::::::::::                             u    0
1                                                     v    0
   1   2   3   4   5   6   7   8   9  10  11  12      w  0.5
                                                      x    0
                                                      y    1
Red to move: pull A B G H K L M, or shift.
The game is left unfinished.
