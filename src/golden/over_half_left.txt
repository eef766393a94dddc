Tried 1 of 1 settings, and played 1,024 of 2,049 games.

Shortlist for a win rate of 60%
candidate  gold  reinforcements  timing  level  games  wins     win rate
       #1   798              39      22      1  1,024   627  61.2% ± 3.1

The settings ran out long before the budget. For narrower margins, raise --first-games.

Levels
level  games each  candidates  promoted  new games
    1       1,024           1         0      1,024
    2       4,096           0         0          0
    3      16,384           0         0          0
    4      65,536           0         0          0
    5     262,144           0         0          0

Promotions of the shortlist (--history all shows the rest)
None.
