Tried 15 of 385 settings, and played 75,000 of 75,000 games.

Shortlist for a win rate of 60%
candidate  gold  reinforcements  timing  level   games   wins     win rate
      #15   750              50      30      2  10,000  6,254  62.5% ± 1.0
       #4   550              50      20      2  10,000  6,272  62.7% ± 1.0
      #14   650              40      15      2  10,000  5,470  54.7% ± 1.0
       #2   800              35      30      2  10,000  4,620  46.2% ± 1.0
       #1   950              50      30      1   2,500  1,923  76.9% ± 2.0
      #12   650              30      10      2  10,000  4,210  42.1% ± 1.0

None of these is on target, and the first is too easy. Try other ranges, or a larger --budget.

Levels
level  games each  candidates  promoted  new games
    1       2,500          15         5     37,500
    2      10,000           5         0     37,500

Promotions of the shortlist (--history all shows the rest)
games spent  candidate  gold  reinforcements  timing  level  games  win rate  in best  out of
     10,000         #4   550              50      20   1->2  2,500     64.0%        1       4
     27,500         #2   800              35      30   1->2  2,500     47.6%        2       8
     45,000        #12   650              30      10   1->2  2,500     43.6%        3      12
     57,500        #14   650              40      15   1->2  2,500     52.1%        3      14
     67,500        #15   750              50      30   1->2  2,500     62.6%        3      15
