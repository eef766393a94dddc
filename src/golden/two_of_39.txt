Tried 41 of 41 settings, and played 257,909 of 100,000,000 games.

Shortlist for a win rate of 62% ± 5.0, confirmed on fresh games
candidate  gold  reinforcements  timing  level  games   wins     win rate
      #27  2150               0      20      2  6,147  3,595  58.5% ± 1.2
      #37  2230               0      20      1  6,147  3,583  58.3% ± 1.2

Confirmed 2 of 39 checked, in 239,733 games.

Levels
level  games each  candidates  promoted  new games
    1         256          41        10     10,496
    2       1,024          10         0      7,680

Promotions of the shortlist (--history all shows the rest)
games spent  candidate  gold  reinforcements  timing  level  games  win rate  in best  out of
     11,520        #27  2150               0      20   1->2    256     64.1%        6      27
