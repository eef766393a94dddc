Tried 5 of 5 settings, and played 8,192 of 100,000,000 games.

Shortlist for a win rate of 60%
candidate  gold  reinforcements  timing  level  games  wins    win rate
       #1     0               0      50      2  4,096     0  0.0% ± 1.5
       #2     0               0      40      1  1,024     0  0.0% ± 3.1

Confirmed 0 of 0 checked, in 0 games. No other tried setting was near enough.

Levels
level  games each  candidates  promoted  new games
    1       1,024           5         1      5,120
    2       4,096           1         0      3,072
    3      16,384           0         0          0
    4      65,536           0         0          0
    5     262,144           0         0          0

Promotions
games spent  candidate  gold  reinforcements  timing  level  games  win rate  in best  out of
      4,096         #1     0               0      50   1->2  1,024      0.0%        1       4
