Tried 3 of 3 settings, and played 1,750,000 of 2,000,000 games.

Shortlist for a win rate of 63%
candidate  gold  reinforcements  timing  level      games     wins       win rate
       #3   650              40      10      3  1,000,000  649,537  64.95% ± 0.10
       #1   600              40      10      2    500,000  299,383    59.9% ± 0.1
       #2   700              40      10      1    250,000  173,852    69.5% ± 0.2

None of these is on target, and the first is too easy. Try other ranges.

Levels
level  games each  candidates  promoted  new games
    1     250,000           3         2    750,000
    2     500,000           2         1    500,000
    3   1,000,000           1         0    500,000

Promotions of the shortlist (--history all shows the rest)
games spent  candidate  gold  reinforcements  timing  level    games  win rate  in best  out of
    500,000         #1   600              40      10   1->2  250,000     59.9%        1       2
  1,000,000         #3   650              40      10   1->2  250,000     65.0%        1       3
  1,250,000         #3   650              40      10   2->3  500,000     65.0%        1       2
