Pull a Peg, board 211. Type "help" for the rules.
9                                                   In the band: 3 of 3

8                                 [A]               Red: 0  (2 shifts left)
                              _-''/                   A  1.5
7                         [B]' . /                    B    3
                           |    /
6                          |  [n]                   Blue: 0  (2 shifts left)
                           |  /                       n    0
5                          | /                        o  1.5
                           |/
4                         [o]

3

2

1
   1   2   3   4   5   6   7   8   9  10  11  12
Red to move: pull A B.

Red pulls B for 3.
9                                                   In the band: 0 of 3

8                                 [A]               Red: 3  (2 shifts left)
                                ::/
7                           :::::/                  Blue: 0  (2 shifts left)
                            ::::/
6                           ::[n]
                            ::/
5                           :/
                            /
4                         [o]

3

2

1
   1   2   3   4   5   6   7   8   9  10  11  12
Red wins, 3 to 0.
