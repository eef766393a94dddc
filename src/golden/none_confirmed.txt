Tried 4,620 of 4,620 settings, and played 227,584 of 100,000,000 games.

Shortlist for a win rate of 60%
candidate  gold  reinforcements  timing  level  games  wins      win rate
    #1890   450              30       4      1     16     6  37.5% ± 24.5
    #2013   500              30      21      1     16     6  37.5% ± 24.5
    #2957   400              30       2      1     16     6  37.5% ± 24.5

Confirmed 0 of 4 checked, in 153,664 games. No other tried setting was near enough.

Levels
level  games each  candidates  promoted  new games
    1          16       4,620         0     73,920

Promotions of the shortlist (--history all shows the rest)
None.
