Tried 6 of 6 settings, and played 9,216 of 100,000 games.

Shortlist for a win rate of 60%
candidate   gold  reinforcements  timing  level  games   wins      win rate
       #1   9500             500       1      2  4,096  4,096  100.0% ± 1.5
       #2  10000             500       1      1  1,024  1,024  100.0% ± 3.1

None of these is on target, and the first is too easy. Try other ranges.

The settings ran out long before the budget. For narrower margins, raise --first-games.

Levels
level  games each  candidates  promoted  new games
    1       1,024           6         1      6,144
    2       4,096           1         0      3,072

Promotions
games spent  candidate  gold  reinforcements  timing  level  games  win rate  in best  out of
      4,096         #1  9500             500       1   1->2  1,024    100.0%        1       4
