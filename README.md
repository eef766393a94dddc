# promote

`promote` helps a game designer to find settings for a mission that a standard bot wins about six
times in ten. You give it ranges for starting gold, reinforcements and timing. It plays many games,
and prints a shortlist of the settings that came nearest to that target.

The mission is a built-in skirmish. The bot holds a keep for 60 turns against six random waves of
raiders, and spends its gold on soldiers and repairs. Its reinforcements arrive on the turn that
`--timing` gives. It wins if the walls never fall.

The search uses asynchronous successive halving, which saves its games for the settings that look
best. Each setting that it tries is a *candidate*, and plays a short trial at level 1. Whenever a
worker is free, it *promotes* a candidate from the best quarter of a level, which then plays on to
four times as many games. If nobody can be promoted, it starts a new candidate.

## Run a search
Build the program with Stet, and give it your ranges and a budget of games.
```
$ stet build -o tmp/promote
$ tmp/promote --gold 500..1000 --reinforcements 20..50 --timing 10..30 \
    --budget 10000000 --levels 3 --shortlist 2 --workers 1
Tried 3,852 of 326,151 settings, and played 9,999,360 of 10,000,000 games.

Shortlist for a win rate of 60%
candidate  gold  reinforcements  timing  level   games   wins     win rate
     #170   798              39      22      3  16,384  9,829  60.0% ± 0.8
    #1301   784              45      28      3  16,384  9,829  60.0% ± 0.8

Levels
level  games each  candidates  promoted  new games
    1       1,024       3,852       979  3,944,448
    2       4,096         979       248  3,007,488
    3      16,384         248         0  3,047,424

Promotions of the shortlist (--history all shows the rest)
games spent  candidate  gold  reinforcements  timing  level  games  win rate  in best  out of
    462,848       #170   798              39      22   1->2  1,024     61.2%       42     170
    465,920       #170   798              39      22   2->3  4,096     59.8%       11      47
  3,436,544      #1301   784              45      28   1->2  1,024     61.0%      325   1,301
  3,439,616      #1301   784              45      28   2->3  4,096     59.3%       82     330
```
The shortlist is the answer. Here the bot won 60.0% of its games with 798 gold, and 39
reinforcements on turn 22.

The number after the ± is the *margin* of error, in percentage points. So 60.0% ± 0.8 suggests that
the true win rate is between 59.2% and 60.8%. A margin is right about 95 times in 100, and four
times the games make it half as wide. The shortlist draws on all levels, and is ordered by each
result's distance from the target plus its margin.

The other two tables show where the games went. The last line says that after 3,439,616 games, #1301
went up to level 3, being among the best 82 of the 330 results at level 2.

Leave out `--workers` to use every core, though the report may then differ from run to run. Use
`--target` to aim for another win rate. `--help` lists all the options.

**A setting can land on the target by luck.** A margin doesn't allow for a setting's having been
picked from many. If thousands of settings each play only a few dozen games, some will look right by
chance, and the report won't say so. So keep the last level's trials long, as they are by default,
or have the best settings play again, as the next section shows.

## Confirm the shortlist on fresh games
With `--within`, you say how many points from the target is near enough. After the search, the best
settings each play a *check* of fresh games, until the shortlist is full. A setting is *confirmed*
if its whole margin, on those games alone, is within that many points of the target.

This example also gives each range a step, such as `/50`, so that the settings are round numbers.
```
$ tmp/promote --gold 500..1000/50 --reinforcements 20..50/5 --timing 10..30/5 \
    --within 1 --shortlist 2 --workers 1
Tried 385 of 385 settings, and played 3,945,600 of 100,000,000 games.

Shortlist for a win rate of 60% ± 1.0, confirmed on fresh games
candidate  gold  reinforcements  timing  level    games    wins     win rate
     #294   600              40      10      5  153,664  91,832  59.8% ± 0.3
     #232   500              45      10      5  153,664  92,729  60.3% ± 0.3

Confirmed 2 of 2 checked, in 307,328 games.
…
```
The checks are paid for from the budget. Each has 153,664 games for `--within 1`, and four times as
many for half the points. If no setting is confirmed, you get the search's own shortlist, and the
exit status is 3.

**A check can be passed by luck too.** If only a few of many checks pass, those settings may really
lie just outside. If at least one setting is confirmed, and the number checked is at least 20 times
the number confirmed, the report warns you:
```
Confirmed 5 of 1,750 checked, in 43,027,250 games.

So few checks passed that it may be luck. Try other ranges, or a larger --within.
```
The warning changes nothing else, and the exit status is still 0. No report can know which settings
were lucky. A setting may pass by luck without the warning, and may be right despite it.

## Compare the setting that you have now
If the mission already has a setting, give it as `--current GOLD,REINFORCEMENTS,TIMING`.
```
$ tmp/promote --gold 500..1000 --reinforcements 20..50 --timing 10..30 --current 800,40,20 \
    --budget 1000000 --levels 3 --shortlist 2 --workers 1
…
Current setting
candidate  gold  reinforcements  timing  level  games   wins     win rate
       #1   800              40      20      2  4,096  2,770  67.6% ± 1.5
…
```
It's tried first, as candidate #1, and is paid for, promoted, shortlisted and checked like any other.
This section is there whether or not it made the shortlist. It gives the search's result at the last
level that the setting finished, even if `--within` checked it afterwards.

Like every candidate, it has to be inside the ranges and on their steps, or the command is refused.
So if your mission has more than 1,500 gold or 60 reinforcements, widen the default ranges.

## What's proved
Stet's compiler proves these rules for every input, in whatever order the workers' results come in.

### What a designer relies on
- **The budget is kept.** Games played plus games assigned never exceed it, counting the search and
  the checks together.
- **Every candidate is inside the search's ranges and on their steps,** and no two candidates have
  the same setting.
- **A candidate is promoted only while it ranks in its level's best fraction, and only once from
  that level.** It's ranked against all of that level's results that have been handed in, and the
  nearer to the target is the better.
- **A promotion carries on from the games already played, and never counts one twice.** A candidate
  enters each level at most once, and keeps its wins. It's given just that level's games, which
  begin where those of the level below end. No trial has more wins than games.
- **A setting that plays a check is confirmed if and only if its whole margin lies within `--within`
  of the target,** on that check's games alone. Its true win rate may still be outside, by luck.
- **A check has none of the games that the search gave its setting, and no setting has two checks.**
  A check has the fewest games whose margin is at most a quarter of `--within`.
- **The warning of luck is chosen** if and only if a setting is confirmed, and there were at least
  20 checks for each that is.
- **Of two results, the one with less distance plus margin ranks first,** whatever their levels and
  however small the difference. If they tie within a level, or both come to the same fraction, such
  as 3.4, the lower number does.
- **A search that runs to its end has a result for candidate #1,** since any budget that's accepted
  leaves enough for one trial. Looking up a candidate gives its result at the last level it reached.

### How the work is done
- A worker that asks for a trial gets one whenever the rules allow it, at the highest level
  possible. A level promotes its best candidate first.
- No more checks are played at once than the shortlist has open places.
- Each result that a worker hands in is recorded once, for the right trial or check, and every trial
  or check that's assigned goes to the worker that asked.
- A worker is told to stop only if there's nothing to play, and no result is still to come. If one
  is waiting, a wake-up is sent as soon as there's work to spare, or the last result is in.
- The skirmish is asked to play each trial's or check's own setting and games, and its count of wins
  is passed on unchanged.
- None of the skirmish's sums wraps around, apart from the dice, which are meant to.
- Each level's promotions are read back for the history just as they were made.

## Where the proofs stop
The proofs stop short of both ends of the command. They don't show that the search and the checks
get the ranges, target and budget that you typed, or that the report shows what they found. Nor do
they show that the program never panics, or that it ends. They trust Stet's own libraries, and
believe the wins that a worker reports.

### What's only tested
- The skirmish plays the games that it's asked for, by the rules. It's compared with a plain
  version, and pausing a trial doesn't change its wins.
- The options are read correctly, each level's games and the games to hold back are worked out from
  them, and all of these are passed to the search and the checks.
- The shortlist has the best results, in order. It's compared with a slow, exact model, on searches
  full of ties and near ties between levels, and so is the order of the checks.
- The right settings are checked, each check begins right after its setting's last game, and
  checking ends for the reason that's given. The checks are compared with a slow model that has one
  worker, and a script sees that real threads give the same report.
- The report shows what was found, and the exit status is right. That includes the printed margins,
  the advice, printing the warning of luck in its place, showing #1 under "Current setting", and
  putting the levels' promotions in one order.
- The other candidates keep their order behind the current setting.
- Each worker plays what it's given, wakes when it's told to, carries on to the end, and isn't held
  up by a slow one. Simulated races are compared with a slow model, and a script checks the
  promotions that real threads make.

### What's checked on every run
With `--current`, candidate #1 is that setting. Its place in the draw is found by undoing the
shuffle, and the program panics if that answer is wrong.

A search panics if a result is for a candidate that isn't playing, as a second result for one trial
would be, or has more wins than games. It also panics if a paused trial can't be packed without
loss. The checks panic at a result with more wins than games, or one that comes when no check is
being played.

### Running the proofs and the tests
Run `stet prove --thorough`, and then `stet test --thorough --scripts`. A module's tests are beside
it in src/. The tests of the whole command are in src/command/, with a file for each feature, and
the scripts in test/ run the built program on real threads.

## Speed
The times depend on the machine. These were measured on four cores with AVX-512, but even on such
machines, the same search of 2 billion games has taken both 1.8 s and 4.3 s.

| Search | Candidates | Time | Memory |
|-|-|-|-|
| The default, of 100 million games | 21,000 | 0.09 s | 2.5 MB |
| `--budget 2000000000` | 475,000 | 1.8 s | 4.5 MB |
| `--budget 1000000000 --first-games 100 --factor 3 --levels 8 --history all` | 1.7 million | 1.0 s | 12 MB |
| `--budget 15000000000` | 3.6 million | 13 s | 17 MB |
| `--budget 15000000000 --within 0.1` | 3.6 million | 13 s | 20 MB |

With only AVX2, the games take about three times as long. Far more workers than cores can make a
search of short trials many times slower.

- The skirmish plays 96 games at once (src/batch.stet).
- Workers share one lock, so when trials are short, a free worker takes up to about a millisecond of
  them at a time (src/workers.stet).
- A paused trial is packed into about 2 bytes, and a promotion into about 3. Only those near the edge
  of a level's best fraction are kept in exact order, at 8 bytes each (src/bands.stet). If most
  results tie, as with `--first-games 1`, that can be most of them.
- To choose settings for checks, a level's paused trials are unpacked a 32nd at a time
  (src/lineup.stet).
