Tried 12 of 5,493,660 settings, and played 1,000 of 1,000 games.

Shortlist for a win rate of 100%
candidate  gold  reinforcements  timing  level  games  wins       win rate
      #12  1293              58       2      1     50    50  100.0% ± 13.9
       #9   370              42       1      2    150    78    52.0% ± 8.0
       #2   722              34      20      2    150    61    40.7% ± 8.0

Levels
level  games each  candidates  promoted  new games
    1          50          12         4        600
    2         150           4         0        400

Promotions of the shortlist (--history all shows the rest)
games spent  candidate  gold  reinforcements  timing  level  games  win rate  in best  out of
        150         #2   722              34      20   1->2     50     42.0%        1       3
        650         #9   370              42       1   1->2     50     58.0%        3       9
