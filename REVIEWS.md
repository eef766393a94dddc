# Reviews

## 2027-01-09, at 911da0d
One small bug, in a line of advice. I found no wrong promotion, count, win rate or exit status, and
no panic or hang.

### Bug: the advice is missing when just over half of an odd budget is left
- **Input:** `--gold 798 --reinforcements 39 --timing 22 --budget 2049`
- **Right answer:** the report says "The settings ran out long before the budget". NOTES.md has it
  say so "if the settings ran out with over half of the budget left", and 1,025 of 2,049 are left.
- **What it did:** it printed no advice. With `--budget 2050` it does. I saw this only where one
  more game is left than was played, so it's unlikely to hurt anyone.

### For the owner to decide
1. **With many checks, luck alone can fill a "confirmed" shortlist.** Each margin is a 95% one, and
   checking goes on until enough settings pass.
   `--gold 2400..10000 --reinforcements 0 --timing 20 --within 2.5 --workers 1` lists five settings
   as "60% ± 2.5, confirmed on fresh games", at 58.1% to 58.3% ± 0.6, and exits with 0. But gold
   beyond 2,400 is never spent, so all these settings win the same 57.3% (measured on 100 million
   games), and none is within 2.5. The only hint is "Confirmed 5 of 1,750 checked". This follows
   the rules, and the miss is 0.2 points. It's rare otherwise: on README.md's round-number ranges
   with `--within 1 --shortlist 20`, 1 of 208 confirmed rows over 30 seeds was outside. Should the
   report warn when few of many checks pass?
2. **A designer can't compare her current setting while she searches round numbers,** unless it's
   round already. `--gold 500..1000/50 --reinforcements 20..50/5 --timing 10..30/5
   --current 798,39,22` is refused with status 2, and so is `--current 2000,40,20` by itself. She
   then needs the second run that the ticket set out to spare her. This is NOTES.md's open question.

I also tried the gaps that you've already settled, and they're as the notes say. Short trials
without `--within` list lucky settings (62.5% ± 24.5 for one that wins 28%), and 256 workers on four
cores take 20 s with `--first-games 1`.

### What I tried
- About 25,000 random command lines with one worker, against a model of the search written from
  NOTES.md, with the plain rules of the game in C. It compared exit statuses and whole reports, and
  about 16,000 were accepted. They had steps, `--current`, `--within`, targets of 0 and 100, one-game
  trials, up to 13 levels, the least budgets and the largest seed. Only the bug above differed.
- About 11,000 runs with `--current` on 2 to 256 real threads. Those of one level were compared with
  the model. In the others, I replayed every candidate's games, ranked each promotion against the
  earlier ones, and added up the totals. Only the same bug showed.
- Odd, huge, repeated and non-UTF-8 option values, and `--current` split by spaces.
- Trials of 4,294,967,295 games, 15 billion games in all, 200 million tied candidates (9 s, 1.6 GB),
  and 5 million checks. Without `--current`, it's as fast as the build before that ticket.
- A full disk, a file size limit, a closed output, a non-blocking pipe, a reader that waits 40 s,
  one core, and a run under valgrind, which has no AVX-512. README.md's examples print as shown.

## 2027-01-09, a second review, at 3c6e66c
One more small bug, in the shortlist's ties. The code is as it was above, so that bug and both
questions are still open.

### Bug: an exact tie between two levels can go to the higher number, even against `--current`
- **Input:** `--gold 500..1000/50 --reinforcements 20..50/5 --timing 10..30/5 --current 900,30,20
  --first-games 10000 --levels 2 --seed 34453 --workers 1 --shortlist 1 --budget 200000`
- **Right answer:** the shortlist is #1, and the advice says "too hard". The order is by distance
  plus margin. #1 wins 22,836 of 40,000, for 2.91 + 0.49, and #13 wins 6,242 of 10,000, for
  2.42 + 0.98. Both are exactly 3.4. NOTES.md gives a tie to the lower number, and says that the
  current setting "wins ties".
- **What it did:** it listed #13, left #1 off, and said "too easy". With `--within 5 --budget 212294`
  the search is the same, and it checks and confirms #13, where #1 was due first.
- **How often:** 110 of 150,000 small searches with `--first-games` of 625, 2500 or 10000 had such a
  pair in their first 12 rows. I never saw it with 1024, the default. The two settings are equally
  good by the rule, so the harm is slight.

### What I tried
Nothing else here was wrong.
- About 17,000 shortlists of every tried setting, for their order and for "None of these is on
  target", against 40-digit and whole-number arithmetic. Most had square numbers of games, whose
  margins can tie. A short list was always the start of the long one.
- 6,000 searches with `--within` and 2 to 12 levels, on 2 to 256 real threads. From each history I
  replayed the games by the plain rules, and worked out which checks were due. The confirmed rows,
  totals, all three endings and the exit statuses agreed, and the history's columns lined up.
- Whether the draw and the dice are fair. The first 5,000 candidates spread evenly over each range,
  for 300 seeds in each of three spaces. Wins vary as independent games would, over 2,000 seeds and
  over 456,060 settings that play alike, and neighboring settings' wins aren't correlated.
- All 300,630,060 settings in one search, with `--current`, `--within` and the whole history (10 s,
  2.3 GB). Also a shortlist of a million, 32 levels, and the largest budget, factor and shortlist.
- Interrupting, stopping and resuming it during the search and the history, output to a terminal,
  and output cut off at 613 places, each of which exits with 1.
- Low limits on open files, stack and memory. If there are too few files or too little memory for
  its threads, as with `--workers 256` and 256 open files, it says so and exits with 102.
