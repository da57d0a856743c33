Pull a Peg, from own.txt. Type "help" for the rules.
1. Red pulls A for 10, and the band snaps onto E. Red 10, Blue 0.
2. Blue shifts o to (8, 3). Red 10, Blue 0.
9                                                   In the band: 38 of 48

8                                 ____[B]           Red: 10  (1 shift left)
                      ____----''''     |              B   18
7             [E]-'.'' .   .   .   .   |              C   10  exposes o
              /                        |              D   18  exposes n o
6            / .   .   .   .   .   .   |              E   14  exposes n
             /                         |
5           /  .   .   n   .   .   .   |            Blue: 0  (0 shifts left)
           /                           |              nothing to pull
4         /.   .   .   .   .   .   .   |
         /                             |
3        / .   .   .   .   .   o   .   |
        /                              |
2     [D]-----------------------------[C]

1
   1   2   3   4   5   6   7   8   9  10  11  12
Red to move: pull B C D E, or shift.
Type a peg's letter to pull it, or "help" for the commands.
Red to move: pull B C D E, or shift.
letter.txt already exists.
Red to move: pull B C D E, or shift.
Can't save to nowhere/game.txt.
Red to move: pull B C D E, or shift.

Red shifts n to (7, 5).
9                                                   In the band: 38 of 48

8                                 ____[B]           Red: 10  (0 shifts left)
                      ____----''''     |              B 16.5  exposes n
7             [E]-'.'' .   .   .   .   |              C   10  exposes o
              /                        |              D   18  exposes o
6            / .   .   .   .   .   .   |              E   14
             /                         |
5           /  .   .   .   n   .   .   |            Blue: 0  (0 shifts left)
           /                           |              nothing to pull
4         /.   .   .   .   .   .   .   |
         /                             |
3        / .   .   .   .   .   o   .   |
        /                              |
2     [D]-----------------------------[C]

1
   1   2   3   4   5   6   7   8   9  10  11  12

Blue has nothing to pull, and passes.
Red to move: pull B C D E.

Red pulls C for 10, and the band snaps onto o.
9                                                   In the band: 28 of 48

8                                 ____[B]           Red: 20  (0 shifts left)
                      ____----''''    /               B   12  exposes n
7             [E]-'.'' .   .   .   . /:               D   14
              /                      /:               E   14
6            / .   .   .   .   .   ./::
             /                     /:::             Blue: 0  (0 shifts left)
5           /  .   .   .   n   .  /::::               o   11  exposes n
           /                     /:::::
4         /.   .   .   .   .   . /:::::
         /                      /::::::
3        / .   .   .   .  _.__[o]::::::
        /     ____----'''':::::::::::::
2     [D]-''''

1
   1   2   3   4   5   6   7   8   9  10  11  12
Blue to move: pull o.

Blue pulls o for 11, and the band snaps onto n.
9                                                   In the band: 17 of 48

8                                 ____[B]           Red: 20  (0 shifts left)
                      ____----''''   /:               B  7.5
7             [E]-'.'' .   .   .   /::                D  9.5
              /                  /:::                 E   14
6            / .   .   .   .   /::::
             /               /:::::                 Blue: 11  (0 shifts left)
5           /  .   .   .  [n]::::::                   n    3
           /           _-'::::::::
4         /.   .   .-''::::::::::
         /      _-':::::::::::::
3        / . _-':::::::::::::::
        /_-''::::::
2     [D]

1
   1   2   3   4   5   6   7   8   9  10  11  12
Red to move: pull B D E.

Red pulls B for 7.5.
9                                                   In the band: 9.5 of 48

8                                                   Red: 27.5  (0 shifts left)
                            :::::::::                 D  9.5
7             [E]::::::::::::::::::                   E  9.5
              /  '-_:::::::::::::
6            / .   .'-_::::::::                     Blue: 11  (0 shifts left)
             /         '-_:::                         n  9.5
5           /  .   .   .  [n]
           /           _-'
4         /.   .   .-''
         /      _-'
3        / . _-'
        /_-''
2     [D]

1
   1   2   3   4   5   6   7   8   9  10  11  12
Blue to move: pull n.

Blue pulls n for 9.5.
9                                                   In the band: 0 of 48

8                                                   Red: 27.5  (0 shifts left)

7             [E]                                   Blue: 20.5  (0 shifts left)
              /:::
6            /:::::::
             /::::::::::
5           /::::::::::::::
           /::::::::::::
4         /::::::::::
         /:::::::
3        /::::
        /::
2     [D]

1
   1   2   3   4   5   6   7   8   9  10  11  12
Red wins, 27.5 to 20.5.
