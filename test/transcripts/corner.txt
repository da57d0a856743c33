Pull a Peg, from corner. Type "help" for the rules.
No moves yet.
9                                                   In the band: 8 of 8

8                                                   Red: 0  (1 shift left)
                                                      nothing to pull
7
                                                    Blue: 0  (1 shift left)
6                                                     n    4  exposes A
                                                      o    6  exposes A
5 [p]                                                 p    6  exposes A
   | \
4  |   \
   |     \
3  |   .   \
   |         \
2  |   A   .   \
   |             \
1 [n]-------------[o]
   1   2   3   4   5   6   7   8   9  10  11  12
Red to move: shift, or pass.
9                                                   In the band: 8 of 8

8                                                   Red: 0  (1 shift left)
                                                      nothing to pull
7
                                                    Blue: 0  (1 shift left)
6                                                     n    4  exposes A
                                                      o    6  exposes A
5 [p]                                                 p    6  exposes A
   | \
4  |   \
   |     \
3  |   .   \
   |         \
2  |   A   .   \
   |             \
1 [n]-------------[o]
   1   2   3   4   5   6   7   8   9  10  11  12
Red to move: shift, or pass.
Columns run from 1 to 12, and rows from 1 to 9.
Red to move: shift, or pass.

Red has nothing to pull, and passes.
Blue to move: pull n o p, or shift.
You can't pass while you have a peg to pull.
Blue to move: pull n o p, or shift.

Blue pulls n for 4, and the band snaps onto A.
9                                                   In the band: 4 of 8

8                                                   Red: 0  (1 shift left)
                                                      A    4
7
                                                    Blue: 4  (1 shift left)
6                                                     o    4
                                                      p    4
5 [p]
    \\
4   \  \
    :\   \
3   ::\.   \
    ::\      \
2   ::[A]_ .   \
    ::::::''--__ \
1               ''[o]
   1   2   3   4   5   6   7   8   9  10  11  12
Red to move: pull A.

Red pulls A for 4.
9                                                   In the band: 0 of 8

8                                                   Red: 4  (1 shift left)

7                                                   Blue: 4  (1 shift left)

6

5 [p]
    :\
4    ::\
      :::\
3     :::::\
       ::::::\
2       :::::::\
              :::\
1                 [o]
   1   2   3   4   5   6   7   8   9  10  11  12
It's a draw, at 4 each.
