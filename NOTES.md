# Notes

## Rules that must always hold
1. A candidate is promoted only while it ranks in its level's best fraction.
2. No candidate is promoted twice from the same level.
3. A promoted candidate carries on from the games that it has played. No game is counted twice,
   in the search or in a check, and none is skipped.
4. Games played plus games assigned, by the search and the checks together, never exceed the budget.
5. A free worker never waits for a slow one while there's a job that it could be given. It stops
   only when there's none, and no result is still to come that could allow one.
6. Every candidate is inside the designer's ranges and on their steps, and no setting is tried twice.
7. A setting is called confirmed only if its whole margin lies within `--within` of the target, on
   games that had no part in choosing it for a check.
8. Every search with `--current` tries that setting as candidate #1, however small the budget and
   however many workers there are.
9. A confirmed shortlist carries the warning of luck exactly when it took 20 or more checks for each
   setting on it, however checking ended. No other shortlist does. The warning comes straight after
   the line that counts the checks, with a blank line on each side.
10. Results rank in the exact order of their margin plus their distance from the target, on either
    side, and a tie goes to the lower number. Promotions follow that order within a level. The
    shortlist and the checks follow it across all levels.
11. Without `--within`, the report says that the settings ran out exactly when all were tried and
    more than half of the budget is left.

## Other rules
### The search
- The best fraction is rounded down, so a level promotes nobody until it has `--factor` results.
- A promotion isn't taken back when better results come in. Those are promoted too, so a level can
  end up promoting more than its fraction.
- With several workers, a free one goes on taking jobs until it has 262,144 games, and hands in
  their results together. They all count as assigned, and no other worker can take them over. It
  takes fewer near either end of a search, down to one. A lone worker always takes one.
- A trial whose games don't all fit in the budget isn't begun, so a little may be left unspent. The
  search also ends when every setting has been tried and nobody can be promoted.
- A trial or a check has one worker, so cores may be idle while the last long ones are played. You
  get as many workers as you ask for, even if there are fewer cores.
- A game's dice depend only on the seed, the setting and the game's number. With one worker, the
  whole report repeats exactly. With more, promotions depend on which results come in first.
- A margin is worked out as for a bot that wins half of its games, whatever the real win rate.
- Without `--within`, the report says so if no listed setting has the target within its margin. It
  suggests a larger budget only if some weren't tried.

### The command line and the exit status
- Gold is within 0..10000, reinforcements within 0..500 and timing within 1..60. There are at most
  256 workers, a trial has at most 4,294,967,295 games, and the budget has to cover one first trial.
- `LOW..HIGH/STEP` is LOW, LOW + STEP and so on, never past HIGH. STEP is a whole number from 1, and
  can't follow a lone number. HIGH has to be within the limits even if no step lands on it. Settings
  are counted and drawn as from plain ranges with as many values, the nth standing for the nth.
- A bad command line exits with status 2, even if its message can't be written to standard error.
  Any output that can't be written, the help included, exits with status 1, which outranks 3. A
  closed pipe, as after `| head`, ends it quietly with 141.

### With `--current GOLD,REINFORCEMENTS,TIMING`
- It's three whole numbers, with commas and no spaces. A refusal of it names `--current`.
- The other candidates are drawn in the order that they would be without it. The draw passes over
  the current setting with no gap in the numbers, so it's counted once.
- Its section comes just before Levels. The advice, the default history and the exit status follow
  the shortlist alone.

### With `--within POINTS`
- POINTS is from 0.1 to 50, with one decimal at most. Comparisons with it are exact.
- The search runs as it would with a smaller budget. Held back are two checks for each place on the
  shortlist, or half of the budget, rounded down, if that's less.
- Then each tried setting has its turn. It's passed over if its distance minus its margin exceeds
  POINTS. Otherwise it plays a check, of the games that follow its last. That's no promotion.
- Checking ends when the shortlist is full, no setting is left, or a check that's due doesn't fit in
  what's left of the whole budget.
- Workers play just the checks that one worker would, and each takes one at a time.
- The report's first line counts the checks' games, and the Levels table doesn't. A confirmed
  shortlist has only confirmed settings, ranked by their checks, with the check's games and wins and
  the search's level. The default history follows whichever shortlist is shown. In place of advice,
  one line counts the checks, and says why they ended if the shortlist isn't full.
- The budget has to cover two checks, and two first trials. The last level's games and a check's
  together can't be over 4,294,967,295.
