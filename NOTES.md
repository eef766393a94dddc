# Notes

## Open questions
- Is "the promotion history" every promotion? An ordinary run makes thousands, so the default is
  the promotions of the shortlisted candidates, and `--history all` prints every one.
- Whose are the reinforcements, and what is "timing"? Here they join the bot's side, and timing is
  the turn on which they arrive.
- May a free worker take several short trials at once? Here it does, if there are other workers,
  since a short trial takes less time than a turn at the lock. It's free again when all are played.
- Should the margin allow for a setting's having been picked from many? Here it doesn't. That hardly
  matters with the default trials, but if even the last level is short, luck fills the shortlist and
  there's no warning. `--gold 0..500 --reinforcements 0..30 --first-games 16 --levels 1` lists
  62.5% ± 24.5 for a setting that really wins 28%, in ranges whose best wins 36%. The listed
  settings could play fresh games instead, paid for from the budget.
- Does "keeping all cores busy" mean sharing one trial between cores? Here a trial has one worker,
  so with few settings and long trials, cores are idle while the last are played.
  `--gold 700 --reinforcements 40 --first-games 1000000 --budget 2000000000` uses about two of four.
- Should `--workers` be limited to the number of cores? Here you get as many as you ask for. On four
  cores, 256 of them spend their time at the lock if trials are short. That takes five times as long
  as four workers with `--first-games 100`, and over ten times with `--first-games 1`.

## Rules that must always hold
1. A candidate is promoted only while it ranks in its level's best fraction.
2. No candidate is promoted twice from the same level.
3. A promoted candidate carries on from the games that it has played. No game is counted twice,
   and none is skipped.
4. Games played plus games assigned never exceed the budget.
5. A free worker never waits for a slow one while there's a job that it could be given. It stops
   only when there's none, and no result is still to come that could allow one.
6. Every candidate is inside the designer's ranges, and no setting is tried twice.

## Other rules
- A result is better the nearer its win rate is to the target, from either side. A tie goes to the
  candidate that was drawn first.
- The best fraction is rounded down, so a level promotes nobody until it has `--factor` results.
- A promotion isn't taken back when better results come in. Those are promoted too, so a level can
  end up promoting more than its fraction.
- A free worker takes a promotion to the highest level that has one, and its best candidate first.
- With several workers, a free one goes on taking jobs in that order until it has 262,144 games, and
  hands in their results together. They all count as assigned, and no other worker can take them
  over. It takes fewer near either end of a search, down to one. A lone worker always takes one.
- A trial whose games don't all fit in the budget isn't begun, so a little may be left unspent. The
  search also ends when every setting has been tried and nobody can be promoted.
- The shortlist draws on all levels. It's ordered by distance from the target plus the margin, which
  is the 95% margin of error for a bot that wins half of its games.
- The report says so if no listed setting has the target within its margin, or if the settings ran
  out with over half of the budget left. It suggests a larger budget only if some weren't tried.
- A game's dice depend only on the seed, the setting and the game's number. With one worker, the
  whole report repeats exactly. With more, promotions depend on which results come in first.
- Gold is within 0..10000, reinforcements within 0..500 and timing within 1..60. There are at most
  256 workers, a trial has at most 4,294,967,295 games, and the budget has to cover one first trial.
- A bad command line exits with status 2, and a report that can't be written with status 1. A closed
  pipe, as after `| head`, ends it quietly with 141.
