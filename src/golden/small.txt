Tried 41 of 5,493,660 settings, and played 2,000 of 2,000 games.

Shortlist for a win rate of 60%
candidate  gold  reinforcements  timing  level  games  wins     win rate
      #20   813              29       6      3    256   151  59.0% ± 6.1
      #35   177              52       2      3    256   127  49.6% ± 6.1
      #31  1405              19      17      3    256   183  71.5% ± 6.1
