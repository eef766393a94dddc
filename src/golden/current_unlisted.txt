Tried 367 of 326,151 settings, and played 999,424 of 1,000,000 games.

Shortlist for a win rate of 60%
candidate  gold  reinforcements  timing  level   games   wins     win rate
     #171   798              39      22      3  16,384  9,829  60.0% ± 0.8
      #26   772              37      15      3  16,384  9,842  60.1% ± 0.8

Current setting
candidate  gold  reinforcements  timing  level  games   wins     win rate
       #1   800              40      20      2  4,096  2,770  67.6% ± 1.5

Levels
level  games each  candidates  promoted  new games
    1       1,024         367        95    375,808
    2       4,096          95        27    291,840
    3      16,384          27         0    331,776

Promotions of the shortlist (--history all shows the rest)
games spent  candidate  gold  reinforcements  timing  level  games  win rate  in best  out of
     57,344        #26   772              37      15   1->2  1,024     62.0%        6      26
     60,416        #26   772              37      15   2->3  4,096     59.5%        1       7
    463,872       #171   798              39      22   1->2  1,024     61.2%       42     171
    466,944       #171   798              39      22   2->3  4,096     59.8%       11      47
