Tried 7 of 5,493,660 settings, and played 1,500 of 1,500 games.

Shortlist for a win rate of 60%
candidate  gold  reinforcements  timing  level  games  wins     win rate
       #5   895              48      41      3    400   198  49.5% ± 4.9
       #6  1164              37      45      2    200    96  48.0% ± 6.9

None of these is on target, and the first is too hard. Try other ranges, or a larger --budget.

Current setting
candidate  gold  reinforcements  timing  level  games  wins     win rate
       #1   700              30      15      3    400   157  39.3% ± 4.9

Levels
level  games each  candidates  promoted  new games
    1         100           7         4        700
    2         200           4         2        400
    3         400           2         0        400

Promotions
games spent  candidate  gold  reinforcements  timing  level  games  win rate  in best  out of
        200         #1   700              30      15   1->2    100     39.0%        1       2
        500         #3  1237               4      36   1->2    100     34.0%        2       4
        600         #1   700              30      15   2->3    200     41.0%        1       2
        900         #5   895              48      41   1->2    100     50.0%        2       5
      1,000         #5   895              48      41   2->3    200     50.0%        1       3
      1,300         #6  1164              37      45   1->2    100     42.0%        3       6
