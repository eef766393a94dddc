Tried 155 of 326,151 settings, and played 499,712 of 500,000 games.

Shortlist for a win rate of 60%
candidate  gold  reinforcements  timing  level   games   wins     win rate
       #1   798              39      22      3  16,384  9,817  59.9% ± 0.8
     #113   998              27      15      3  16,384  9,808  59.9% ± 0.8
     #109   677              45      22      3  16,384  9,798  59.8% ± 0.8

Current setting
candidate  gold  reinforcements  timing  level   games   wins     win rate
       #1   798              39      22      3  16,384  9,817  59.9% ± 0.8

Levels
level  games each  candidates  promoted  new games
    1       1,024         155        47    158,720
    2       4,096          47        16    144,384
    3      16,384          16         0    196,608

Promotions of the shortlist (--history all shows the rest)
games spent  candidate  gold  reinforcements  timing  level  games  win rate  in best  out of
      4,096         #1   798              39      22   1->2  1,024     57.5%        1       4
     28,672         #1   798              39      22   2->3  4,096     59.9%        1       4
    378,880       #109   677              45      22   1->2  1,024     59.3%       27     109
    381,952       #109   677              45      22   2->3  4,096     59.5%        9      36
    401,408       #113   998              27      15   1->2  1,024     60.9%       28     113
    404,480       #113   998              27      15   2->3  4,096     60.5%        9      38
