Tried 14 of 385 settings, and played 206,147 of 212,294 games.

Shortlist for a win rate of 60% ± 5.0, confirmed on fresh games
candidate  gold  reinforcements  timing  level  games   wins     win rate
       #1   900              30      20      2  6,147  3,535  57.5% ± 1.2

Confirmed 1 of 1 checked, in 6,147 games.

Current setting
candidate  gold  reinforcements  timing  level   games    wins     win rate
       #1   900              30      20      2  40,000  22,836  57.1% ± 0.5

Levels
level  games each  candidates  promoted  new games
    1      10,000          14         2    140,000
    2      40,000           2         0     60,000

Promotions of the shortlist (--history all shows the rest)
games spent  candidate  gold  reinforcements  timing  level   games  win rate  in best  out of
     40,000         #1   900              30      20   1->2  10,000     56.9%        1       4
