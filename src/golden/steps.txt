Tried 12 of 12 settings, and played 21,504 of 100,000,000 games.

Shortlist for a win rate of 60%
candidate  gold  reinforcements  timing  level  games   wins     win rate
      #10   700              40      20      2  4,096  2,425  59.2% ± 1.5
       #4   900              30      20      2  4,096  2,347  57.3% ± 1.5
       #7   600              50      20      2  4,096  2,741  66.9% ± 1.5

The settings ran out long before the budget. For narrower margins, raise --first-games.

Levels
level  games each  candidates  promoted  new games
    1       1,024          12         3     12,288
    2       4,096           3         0      9,216
    3      16,384           0         0          0

Promotions
games spent  candidate  gold  reinforcements  timing  level  games  win rate  in best  out of
      4,096         #4   900              30      20   1->2  1,024     56.2%        1       4
     11,264         #7   600              50      20   1->2  1,024     65.8%        2       8
     16,384        #10   700              40      20   1->2  1,024     57.6%        2      10
