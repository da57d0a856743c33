Pull a Peg, board 12. Type "help" for the rules.
9     [A]--______                                   In the band: 62.5 of 62.5
      /          '''''''-------______
8    / .   .   .   .   .   .   .   . ''.'''.--[n]   Red: 0  (2 shifts left)
    /                                          |      A 10.5
7 [o]  p   q   .   B   C   .   .   .   .   .   |      D    3
   |                                           |      I  6.5  exposes G H u
6  |   .   .   .   .   .   .   .   r   .   .   |
   |                                           |    Blue: 0  (2 shifts left)
5 [D]  .   .   .   .   .   .   E   s   .   .   |      n   19  exposes F r
     \                                         |      o    1
4      \   .   .   .   .   .   t   .   .   F   |      v    3  exposes H
         \                                     |
3          \   .   G   u   .   .   .   .___H_-[v]
             \          _____-----''''''
2             [I]-''''''

1
   1   2   3   4   5   6   7   8   9  10  11  12
Red to move: pull A D I, or shift.

Red pulls A for 10.5.
9                                                   In the band: 52 of 62.5
       ::::::::::::::::::::
8     :::::::::::::::::::::::::::::::_______--[n]   Red: 10.5  (2 shifts left)
     ::::::::::_______-------''''''''          |      D    3
7 [o]--p'''q'''.   B   C   .   .   .   .   .   |      I  6.5  exposes G H u
   |                                           |
6  |   .   .   .   .   .   .   .   r   .   .   |    Blue: 0  (2 shifts left)
   |                                           |      n 14.5  exposes B C F p q
5 [D]  .   .   .   .   .   .   E   s   .   .   |                      r
     \                                         |      o  1.5  exposes p
4      \   .   .   .   .   .   t   .   .   F   |      v    3  exposes H
         \                                     |
3          \   .   G   u   .   .   .   .___H_-[v]
             \          _____-----''''''
2             [I]-''''''

1
   1   2   3   4   5   6   7   8   9  10  11  12
Blue to move: pull n o v, or shift.

Blue pulls n for 14.5, and the band snaps onto B C F p q r.
9                                                   In the band: 37.5 of 62.5

8                                                   Red: 10.5  (2 shifts left)
                          :::::::::::::::::::::       B    0
7 [o]-[p]-[q]-----[B]-[C]_:::::::::::::::::::::       C  0.5
   |                      ''--__:::::::::::::::       D    3
6  |   .   .   .   .   .   .   .''[r]::::::::::       F    0
   |                                 \:::::::::       I  6.5  exposes G H u
5 [D]  .   .   .   .   .   .   E   s   \:::::::
     \                                   \:::::     Blue: 14.5  (2 shifts left)
4      \   .   .   .   .   .   t   .   .  [F]::       o    1
         \                                   \:       p    0
3          \   .   G   u   .   .   .   .___H_-[v]     q    0
             \          _____-----''''''              r    2
2             [I]-''''''                              v    1  exposes H

1
   1   2   3   4   5   6   7   8   9  10  11  12
Red to move: pull B C D F I, or shift.
The game is left unfinished.
