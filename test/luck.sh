#!/bin/sh
# Has luck fill the shortlist of the built program, $PROGRAM. These settings all play alike, and win
# 57.3%, so none is really within 2.5 of 60%. It takes too many games for a test in src/.
set -eu

"$PROGRAM" --gold 2400..10000 --reinforcements 0 --timing 20 --within 2.5 --workers 1 > out
diff - out << 'END'
Tried 7,601 of 7,601 settings, and played 75,186,994 of 100,000,000 games.

Shortlist for a win rate of 60% ± 2.5, confirmed on fresh games
candidate  gold  reinforcements  timing  level   games    wins     win rate
    #6600  2750               0      20      2  24,587  14,322  58.3% ± 0.6
    #4120  5945               0      20      2  24,587  14,318  58.2% ± 0.6
    #2212  8141               0      20      2  24,587  14,311  58.2% ± 0.6
    #3644  3897               0      20      2  24,587  14,292  58.1% ± 0.6
    #4829  4216               0      20      2  24,587  14,292  58.1% ± 0.6

Confirmed 5 of 1,750 checked, in 43,027,250 games.

So few checks passed that it may be luck. Try other ranges, or a larger --within.

Levels
level  games each  candidates  promoted  new games
    1       1,024       7,601     1,923  7,783,424
    2       4,096       1,923       487  5,907,456
    3      16,384         487       126  5,984,256
    4      65,536         126        32  6,193,152
    5     262,144          32         0  6,291,456

Promotions of the shortlist (--history all shows the rest)
games spent  candidate  gold  reinforcements  timing  level  games  win rate  in best  out of
 10,236,928      #2212  8141               0      20   1->2  1,024     58.7%      553   2,212
 17,103,872      #3644  3897               0      20   1->2  1,024     58.7%      911   3,644
 19,695,616      #4120  5945               0      20   1->2  1,024     58.5%    1,030   4,120
 21,923,840      #4829  4216               0      20   1->2  1,024     59.7%    1,207   4,829
 28,317,696      #6600  2750               0      20   1->2  1,024     58.4%    1,656   6,624
END
