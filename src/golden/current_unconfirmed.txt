Tried 21 of 132,660 settings, and played 36,864 of 50,000 games.

Shortlist for a win rate of 60%
candidate  gold  reinforcements  timing  level  games  wins    win rate
       #1   200              10      60      2  4,096     0  0.0% ± 1.5

Confirmed 0 of 0 checked, in 0 games. No other tried setting was near enough.

Current setting
candidate  gold  reinforcements  timing  level  games  wins    win rate
       #1   200              10      60      2  4,096     0  0.0% ± 1.5

Levels
level  games each  candidates  promoted  new games
    1       1,024          21         5     21,504
    2       4,096           5         0     15,360
    3      16,384           0         0          0
    4      65,536           0         0          0
    5     262,144           0         0          0

Promotions of the shortlist (--history all shows the rest)
games spent  candidate  gold  reinforcements  timing  level  games  win rate  in best  out of
      4,096         #1   200              10      60   1->2  1,024      0.0%        1       4
