Tried 41 of 41 settings, and played 197,975 of 200,000 games.

Shortlist for a win rate of 62% ± 5.0, confirmed on fresh games
candidate  gold  reinforcements  timing  level  games   wins     win rate
      #23  2350               0      20      2  6,147  3,590  58.4% ± 1.2

Confirmed 1 of 29 checked, in 178,263 games. The budget ran out.

So few checks passed that it may be luck. Try other ranges, or a larger --within.

Levels
level  games each  candidates  promoted  new games
    1         256          41        12     10,496
    2       1,024          12         0      9,216

Promotions of the shortlist (--history all shows the rest)
games spent  candidate  gold  reinforcements  timing  level  games  win rate  in best  out of
     10,496        #23  2350               0      20   1->2    256     60.2%        5      23
