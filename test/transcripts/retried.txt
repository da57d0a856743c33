Pull a Peg, from played.txt. Type "help" for the rules.
1. Red pulls A for 10, and the band snaps onto E. Red 10, Blue 0.
2. Blue shifts o to (8, 3). Red 10, Blue 0.
3. Red shifts n to (7, 5). Red 10, Blue 0.
4. Blue has nothing to pull, and passes. Red 10, Blue 0.
9                                                   In the band: 38 of 48

8                                 ____[B]           Red: 10  (0 shifts left)
                      ____----''''     |              B 16.5  exposes n
7             [E]-'.'' .   .   .   .   |              C   10  exposes o
              /                        |              D   18  exposes o
6            / .   .   .   .   .   .   |              E   14
             /                         |
5           /  .   .   .   n   .   .   |            Blue: 0  (0 shifts left)
           /                           |              nothing to pull
4         /.   .   .   .   .   .   .   |
         /                             |
3        / .   .   .   .   .   o   .   |
        /                              |
2     [D]-----------------------------[C]

1
   1   2   3   4   5   6   7   8   9  10  11  12

Red pulls D for 18, and the band snaps onto o.
9                                                   In the band: 20 of 48

8                                 ____[B]           Red: 28  (0 shifts left)
                      ____----''''     |              B 16.5  exposes n
7             [E]-'.'' .   .   .   .   |              C    6
               ::\                     |              E  9.5  exposes n
6             :::::\   .   .   .   .   |
             ::::::::\                 |            Blue: 0  (0 shifts left)
5           :::::::::::\   n   .   .   |              o    2
            :::::::::::::\             |
4          ::::::::::::::::\   .   .   |
          :::::::::::::::::::\         |
3        :::::::::::::::::::::[o]  .   |
        :::::::::::::::::::::::::''-_  |
2                                    '[C]

1
   1   2   3   4   5   6   7   8   9  10  11  12
Blue to move: pull o.

Blue takes back a move.
9                                                   In the band: 38 of 48

8                                 ____[B]           Red: 10  (1 shift left)
                      ____----''''     |              B   17  exposes o
7             [E]-'.'' .   .   .   .   |              C   14  exposes o
              /                        |              D   19  exposes n
6            / .   .   .   .   .   .   |              E   14  exposes n
             /                         |
5           /  .   .   n   .   .   .   |            Blue: 0  (1 shift left)
           /                           |              nothing to pull
4         /.   .   .   .   .   o   .   |
         /                             |
3        / .   .   .   .   .   .   .   |
        /                              |
2     [D]-----------------------------[C]

1
   1   2   3   4   5   6   7   8   9  10  11  12
Blue to move: shift, or pass.
There's no move to take back.
Blue to move: shift, or pass.
1. Red pulls A for 10, and the band snaps onto E. Red 10, Blue 0.
Blue to move: shift, or pass.
The game is left unfinished.
