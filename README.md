# promote

Finds settings for a mission that a standard bot wins about six times in ten. You give ranges for
starting gold, reinforcements and timing, and it searches them by asynchronous successive halving.
Each candidate plays a short trial. Whenever a worker is free, it carries on with a candidate from
the best quarter of a level, up to four times the games, or else starts a new one.

The mission is a built-in skirmish. The bot holds a keep for 60 turns against six random waves of
raiders, and spends its gold on soldiers and repairs. Its reinforcements arrive on the turn that
`--timing` gives. It wins if the walls never fall.

## Run it
```
$ stet build -o tmp/promote
$ tmp/promote --gold 500..1000 --reinforcements 20..50 --timing 10..30 \
    --budget 10000000 --levels 3 --shortlist 2 --workers 1
Tried 3,852 of 326,151 settings, and played 9,999,360 of 10,000,000 games.

Shortlist for a win rate of 60%
candidate  gold  reinforcements  timing  level   games   wins     win rate
     #170   798              39      22      3  16,384  9,829  60.0% ± 0.8
    #1301   784              45      28      3  16,384  9,829  60.0% ± 0.8

Levels
level  games each  candidates  promoted  new games
    1       1,024       3,852       979  3,944,448
    2       4,096         979       248  3,007,488
    3      16,384         248         0  3,047,424

Promotions of the shortlist (--history all shows the rest)
games spent  candidate  gold  reinforcements  timing  level  games  win rate  in best  out of
    462,848       #170   798              39      22   1->2  1,024     61.2%       42     170
    465,920       #170   798              39      22   2->3  4,096     59.8%       11      47
  3,436,544      #1301   784              45      28   1->2  1,024     61.0%      325   1,301
  3,439,616      #1301   784              45      28   2->3  4,096     59.3%       82     330
```
The last line says that after 3,439,616 games, #1301 went up to level 3, being among the best 82 of
the 330 results at level 2. Leave out `--workers` to use every core. `--help` lists all the options.

## Speed
On four cores with AVX-512:

| Search | Candidates | Time | Memory |
|-|-|-|-|
| The default, of 100 million games | 21,000 | 0.09 s | 2.5 MB |
| `--budget 2000000000` | 475,000 | 1.8 s | 4.5 MB |
| `--budget 1000000000 --first-games 100 --factor 3 --levels 8 --history all` | 1.7 million | 1.0 s | 12 MB |
| `--budget 15000000000` | 3.6 million | 13 s | 17 MB |

With only AVX2, the games take over three times as long.

- The skirmish plays 96 games at once (src/batch.stet).
- Workers share one lock, so when trials are short, a free worker takes up to about a millisecond of
  them at a time (src/workers.stet).
- A paused trial is packed into about 2 bytes, and a promotion into about 3. Only those near the edge
  of a level's best fraction are kept in exact order, at 8 bytes each (src/bands.stet). If most
  results tie, as with `--first-games 1`, that can be most of them.

## What's proved
These hold for the scheduler, in whatever order results come in:
- Games played plus games assigned never exceed the budget.
- Each job is exactly one level's games, and each level's games begin where those of the level below
  end.

It's also proved that every candidate's setting is inside your ranges.

## What's only tested
These two are written as `tested claim`s, which are checked on the tests' calls. They aren't proved,
because nothing yet proves that packed trials come back as they went in, or are ranked correctly.
- A candidate is promoted only while it ranks in its level's best fraction, and only once from that
  level.
- A promoted candidate keeps its wins, and new ones are added to them. It enters each level at most
  once, so it's never given the same game twice.

The rest have ordinary tests:
- The scheduler gives out every job that the rules allow, in the right order, so no worker stops
  while there's work for it. It's compared with a slow model.
- Workers play just the games that they're given, lose no result and don't wait for a straggler.
  That's tried in simulated races and on real threads.
- The skirmish and the history's table each agree with a plain version, and pausing a trial doesn't
  change its wins.
- No setting is tried twice.
- Which of two results is the better, reading the options, picking the shortlist and printing the
  report.

At run time, it checks that each result is for a candidate that's playing, and has no more wins than
games.
