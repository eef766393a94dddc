Tried 59 of 385 settings, and played 226,336 of 300,000 games.

Shortlist for a win rate of 60% ± 2.0, confirmed on fresh games
candidate  gold  reinforcements  timing  level   games    wins     win rate
       #1   600              40      10      3  38,416  23,122  60.2% ± 0.5
       #9   700              35      10      3  38,416  22,592  58.8% ± 0.5

Confirmed 2 of 2 checked, in 76,832 games.

Current setting
candidate  gold  reinforcements  timing  level   games   wins     win rate
       #1   600              40      10      3  16,384  9,880  60.3% ± 0.8

Levels
level  games each  candidates  promoted  new games
    1       1,024          59        17     60,416
    2       4,096          17         3     52,224
    3      16,384           3         0     36,864

Promotions of the shortlist (--history all shows the rest)
games spent  candidate  gold  reinforcements  timing  level  games  win rate  in best  out of
      4,096         #1   600              40      10   1->2  1,024     59.4%        1       4
     15,360         #9   700              35      10   1->2  1,024     54.0%        2       9
     28,672         #1   600              40      10   2->3  4,096     60.0%        1       4
    105,472         #9   700              35      10   2->3  4,096     58.1%        3      12
