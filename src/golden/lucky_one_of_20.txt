Tried 20 of 20 settings, and played 132,668 of 100,000,000 games.

Shortlist for a win rate of 62% ± 5.0, confirmed on fresh games
candidate  gold  reinforcements  timing  level  games   wins     win rate
      #19  2280               0      20      2  6,147  3,591  58.4% ± 1.2

Confirmed 1 of 20 checked, in 122,940 games. No other tried setting was near enough.

So few checks passed that it may be luck. Try other ranges, or a larger --within.

Current setting
candidate  gold  reinforcements  timing  level  games  wins     win rate
       #1  2400               0      20      1    256   145  56.6% ± 6.1

Levels
level  games each  candidates  promoted  new games
    1         256          20         6      5,120
    2       1,024           6         0      4,608

Promotions of the shortlist (--history all shows the rest)
games spent  candidate  gold  reinforcements  timing  level  games  win rate  in best  out of
      8,704        #19  2280               0      20   1->2    256     61.3%        4      19
