Tried 1,708 of 40,260 settings, and played 12,000 of 12,000 games.

Shortlist for a win rate of 57%
candidate  gold  reinforcements  timing  level  games  wins     win rate
     #204  9992              59      60     11  1,024   587  57.3% ± 3.1

Current setting
candidate   gold  reinforcements  timing  level  games  wins     win rate
       #1  10000               0      60      1      1     0  0.0% ± 98.0

Levels
level  games each  candidates  promoted  new games
    1           1       1,708       854      1,708
    2           2         854       427        854
    3           4         427       224        854
    4           8         224       115        896
    5          16         115        59        920
    6          32          59        30        944
    7          64          30        16        960
    8         128          16         8      1,024
    9         256           8         5      1,024
   10         512           5         3      1,280
   11       1,024           3         0      1,536

Promotions of the shortlist (--history all shows the rest)
games spent  candidate  gold  reinforcements  timing   level  games  win rate  in best  out of
      2,202       #204  9992              59      60    1->2      1    100.0%      167     334
      6,042       #204  9992              59      60    2->3      2    100.0%      231     462
      6,044       #204  9992              59      60    3->4      4     75.0%      115     231
      6,048       #204  9992              59      60    4->5      8     75.0%       65     130
      6,056       #204  9992              59      60    5->6     16     56.3%       33      67
      7,889       #204  9992              59      60    6->7     32     50.0%       20      40
      7,921       #204  9992              59      60    7->8     64     51.6%       10      20
      7,985       #204  9992              59      60    8->9    128     55.5%        5      11
      8,113       #204  9992              59      60   9->10    256     55.9%        3       6
      8,369       #204  9992              59      60  10->11    512     56.4%        2       4
