Tried 884 of 326,151 settings, and played 198,316 of 200,001 games.

Shortlist for a win rate of 60% ± 2.5, confirmed on fresh games
candidate  gold  reinforcements  timing  level   games    wins     win rate
     #167   635              41      12      2  24,587  14,900  60.6% ± 0.6
      #70   979              29      21      2  24,587  15,013  61.1% ± 0.6

Confirmed 2 of 4 checked, in 98,348 games. The budget ran out.

Levels
level  games each  candidates  promoted  new games
    1          64         884       226     56,576
    2         256         226         0     43,392

Promotions of the shortlist (--history all shows the rest)
games spent  candidate  gold  reinforcements  timing  level  games  win rate  in best  out of
      7,744        #70   979              29      21   1->2     64     59.4%       17      70
     25,536       #167   635              41      12   1->2     64     67.2%       57     228
