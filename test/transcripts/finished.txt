Pull a Peg, from played.txt. Type "help" for the rules.
1. Red pulls A for 10, and the band snaps onto E. Red 10, Blue 0.
2. Blue shifts o to (8, 3). Red 10, Blue 0.
3. Red shifts n to (7, 5). Red 10, Blue 0.
4. Blue has nothing to pull, and passes. Red 10, Blue 0.
5. Red pulls C for 10, and the band snaps onto o. Red 20, Blue 0.
6. Blue pulls o for 11, and the band snaps onto n. Red 20, Blue 11.
7. Red pulls B for 7.5. Red 27.5, Blue 11.
8. Blue pulls n for 9.5. Red 27.5, Blue 20.5.
9                                                   In the band: 0 of 48

8                                                   Red: 27.5  (0 shifts left)

7             [E]                                   Blue: 20.5  (0 shifts left)
              /
6            /
             /
5           /
           /
4         /
         /
3        /
        /
2     [D]

1
   1   2   3   4   5   6   7   8   9  10  11  12
Red wins, 27.5 to 20.5.
