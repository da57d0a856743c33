Pull a Peg, from loose. Type "help" for the rules.
1. Red pulls A for 3. Red 3, Blue 0.
2. Blue pulls p for 5. Red 3, Blue 5.
9                                                   In the band: 8 of 16

8                                                   Red: 3  (0 shifts left)
                                                      B    2
7                                                     C    6

6                                                   Blue: 5  (0 shifts left)
                                                      n    5
5     [C]---------[o]                                 o    3
         \          \
4         \.   .   . \
            \         \
3            \ .   .  [B]
               \      /
2               \  . /
                  \ /
1                 [n]
   1   2   3   4   5   6   7   8   9  10  11  12
Red to move: pull B C.
./loose already exists.
Red to move: pull B C.
Saving to loose.
Red to move: pull B C.

Red takes back a move.
9                                                   In the band: 16 of 16

8                                                   Red: 0  (0 shifts left)
                                                      A    3
7                                                     B    2
                                                      C    3
6
                                                    Blue: 0  (0 shifts left)
5     [C]---------[o]                                 n    3
      /             \                                 o    3
4    / .   .   .   . \                                p    2
    /                 \
3 [p]  .   .   .   .  [B]
    \                 /
2    \ .   .   .   . /
      \             /
1     [A]---------[n]
   1   2   3   4   5   6   7   8   9  10  11  12
Red to move: pull A B C.
The game is left unfinished.
