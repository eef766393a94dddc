# Notes

## Open questions
- Is "the promotion history" every promotion? An ordinary run makes thousands, so the default is
  the promotions of the shortlisted candidates, and `--history all` prints every one.
- Whose are the reinforcements, and what is "timing"? Here they join the bot's side, and timing is
  the turn on which they arrive.

## Rules that must always hold
1. A candidate is promoted only while it ranks in its level's best fraction.
2. No candidate is promoted twice from the same level.
3. A promoted candidate carries on from the games that it has played. No game is counted twice,
   and none is skipped.
4. Games played plus games assigned never exceed the budget.
5. A free worker never waits for a slow one. It stops only when there's nothing left that it could
   be given.
6. Every candidate is inside the designer's ranges, and no setting is tried twice.
