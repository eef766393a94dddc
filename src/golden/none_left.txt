Tried 187 of 385 settings, and played 999,584 of 1,000,000 games.

Shortlist for a win rate of 60% ± 2.0, confirmed on fresh games
candidate  gold  reinforcements  timing  level   games    wins     win rate
     #186   700              40      15      3  38,416  22,694  59.1% ± 0.5
     #136   500              50      15      3  38,416  22,685  59.1% ± 0.5
       #8   700              35      10      3  38,416  22,592  58.8% ± 0.5
      #21   850              40      30      3  38,416  22,510  58.6% ± 0.5

Confirmed 4 of 10 checked, in 384,160 games. No other tried setting was near enough.

Levels
level  games each  candidates  promoted  new games
    1       1,024         187        58    191,488
    2       4,096          58        20    178,176
    3      16,384          20         0    245,760

Promotions of the shortlist (--history all shows the rest)
games spent  candidate  gold  reinforcements  timing  level  games  win rate  in best  out of
     14,336         #8   700              35      10   1->2  1,024     54.0%        2       8
     24,576         #8   700              35      10   2->3  4,096     58.1%        1       4
     52,224        #21   850              40      30   1->2  1,024     59.0%        5      21
     55,296        #21   850              40      30   2->3  4,096     58.4%        1       7
    431,104       #136   500              50      15   1->2  1,024     60.5%       34     136
    434,176       #136   500              50      15   2->3  4,096     60.3%       11      44
    599,040       #186   700              40      15   1->2  1,024     60.0%       46     186
    602,112       #186   700              40      15   2->3  4,096     59.4%       14      58
