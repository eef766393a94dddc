Tried 385 of 385 settings, and played 4,560,256 of 100,000,000 games.

Shortlist for a win rate of 60% ± 1.0, confirmed on fresh games
candidate  gold  reinforcements  timing  level    games    wins     win rate
     #294   600              40      10      5  153,664  91,832  59.8% ± 0.3
     #232   500              45      10      5  153,664  92,729  60.3% ± 0.3
     #352   850              40      25      5  153,664  92,880  60.4% ± 0.3
     #136   500              50      15      5  153,664  91,509  59.6% ± 0.3
     #334   950              35      25      5  153,664  92,919  60.5% ± 0.3

Confirmed 5 of 6 checked, in 921,984 games.

Levels
level  games each  candidates  promoted  new games
    1       1,024         385       120    394,240
    2       4,096         120        42    368,640
    3      16,384          42        16    516,096
    4      65,536          16         8    786,432
    5     262,144           8         0  1,572,864

Promotions of the shortlist (--history all shows the rest)
games spent  candidate  gold  reinforcements  timing  level   games  win rate  in best  out of
    824,320       #136   500              50      15   1->2   1,024     60.5%       34     136
    827,392       #136   500              50      15   2->3   4,096     60.3%       11      44
    839,680       #136   500              50      15   3->4  16,384     59.5%        3      14
    888,832       #136   500              50      15   4->5  65,536     59.5%        1       5
  2,074,624       #232   500              45      10   1->2   1,024     61.4%       58     232
  2,077,696       #232   500              45      10   2->3   4,096     59.4%       17      71
  2,089,984       #232   500              45      10   3->4  16,384     60.5%        7      29
  2,139,136       #232   500              45      10   4->5  65,536     60.1%        2      11
  2,503,680       #294   600              40      10   1->2   1,024     59.4%       73     294
  2,506,752       #294   600              40      10   2->3   4,096     60.0%       22      90
  2,519,040       #294   600              40      10   3->4  16,384     60.3%        8      34
  2,568,192       #294   600              40      10   4->5  65,536     60.1%        3      12
  2,931,712       #334   950              35      25   1->2   1,024     60.3%       83     334
  2,934,784       #334   950              35      25   2->3   4,096     60.0%       26     104
  2,947,072       #334   950              35      25   3->4  16,384     60.0%        9      38
  2,996,224       #334   950              35      25   4->5  65,536     60.3%        3      14
  3,288,064       #352   850              40      25   1->2   1,024     56.4%       88     352
  3,291,136       #352   850              40      25   2->3   4,096     59.0%       27     110
  3,303,424       #352   850              40      25   3->4  16,384     60.7%       10      40
  3,352,576       #352   850              40      25   4->5  65,536     60.5%        4      16
