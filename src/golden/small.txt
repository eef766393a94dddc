Tried 41 of 5,493,660 settings, and played 2,000 of 2,000 games.

Shortlist for a win rate of 60%
candidate  gold  reinforcements  timing  level  games  wins     win rate
      #20   813              29       6      3    256   151  59.0% ± 6.1
      #35   177              52       2      3    256   127  49.6% ± 6.1
      #31  1405              19      17      3    256   183  71.5% ± 6.1

Levels
level  games each  candidates  promoted  new games
    1          16          41        12        656
    2          64          12         4        576
    3         256           4         0        768

Promotions of the shortlist (--history all shows the rest)
games spent  candidate  gold  reinforcements  timing  level  games  win rate  in best  out of
        704        #20   813              29       6   1->2     16     62.5%        5      20
        752        #20   813              29       6   2->3     64     54.7%        1       5
      1,312        #31  1405              19      17   1->2     16     81.3%        7      31
      1,360        #31  1405              19      17   2->3     64     71.9%        2      10
      1,616        #35   177              52       2   1->2     16     62.5%        8      35
      1,664        #35   177              52       2   2->3     64     64.1%        2      11
