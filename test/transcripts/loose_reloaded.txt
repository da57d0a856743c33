Pull a Peg, from loose. Type "help" for the rules.
No moves yet.
9                                                   In the band: 16 of 16

8                                                   Red: 0  (0 shifts left)
                                                      A    3
7                                                     B    2
                                                      C    3
6
                                                    Blue: 0  (0 shifts left)
5     [C]---------[o]                                 n    3
      /             \                                 o    3
4    / .   .   .   . \                                p    2
    /                 \
3 [p]  .   .   .   .  [B]
    \                 /
2    \ .   .   .   . /
      \             /
1     [A]---------[n]
   1   2   3   4   5   6   7   8   9  10  11  12
Red to move: pull A B C.
The game is left unfinished.
