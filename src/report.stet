// Words the outcome of a run. Levels and candidates are numbered from 1 here.
import io
import unicode
import ./checks { Tally }
import ./entry { Entry }
import ./history { Selection }
import ./level { Level }
import ./options { Options }
import ./outcome { Outcome }
import ./scheduler { Scheduler }
import ./space { Space, candidate_name }

// `add` has to write to standard output, as the history does.
pub fn write(outcome: Outcome, options: Options, add: fn([u8]) fails io.Error) {
  space = options.space()
  add(summary(outcome, options.budget))

  (qualifier, remarks) = match outcome.verdict {
    :unchecked => ("", advice(outcome.search, outcome.shortlist))
    :none_confirmed(tally) => ("", checks_line(tally))
    :confirmed(tally) =>
      (" ± {tally.tolerance}, confirmed on fresh games", checks_line(tally) + luck_warning(tally))
  }

  add("\nShortlist for a win rate of {options.target}%{qualifier}\n")
  add(shortlist_table(outcome.shortlist, space))
  add(remarks)

  if outcome.current is some(entry) {
    add("\nCurrent setting\n")
    add(shortlist_table([entry], space))
  }

  add("\nLevels\n")
  add(levels_table(outcome.search.levels))

  (heading, selection) = match options.history {
    :all => ("Promotions", Selection.all)
    :shortlist => (
      "Promotions of the shortlist (--history all shows the rest)",
      Selection.only(Set.of(outcome.shortlist.map(entry => entry.trial.candidate))),
    )
  }

  add("\n{heading}\n")
  history.write(outcome.search, space, selection, add)
}

fn summary(outcome: Outcome, budget: Int) -> Text {
  (tried, settings) = (Int(outcome.search.started), Int(outcome.search.candidate_count))
  "Tried {tried.with_commas()} of {settings.with_commas()} settings, "
    + "and played {outcome.games_played.with_commas()} of {budget.with_commas()} games.\n"
}

fn shortlist_table(entries: [Entry], space: Space) -> Text {
  var rows: List<List<Text>> = [
    ["candidate", "gold", "reinforcements", "timing", "level", "games", "wins", "win rate"],
  ]

  for entry in entries {
    setting = space.setting(entry.trial.candidate)
    rows.push([
      candidate_name(entry.trial.candidate),
      "{setting.gold}",
      "{setting.reinforcements}",
      "{setting.timing}",
      "{entry.level + 1}",
      Int(entry.goal.games).with_commas(),
      Int(entry.trial.wins).with_commas(),
      win_rate(entry),
    ])
  }

  aligned(rows)
}

// It has enough decimals that a long trial's margin doesn't round to zero.
fn win_rate(entry: Entry) -> Text {
  margin = entry.margin()
  decimals = if margin >= 0.1 { 1 } else if margin >= 0.01 { 2 } else { 3 }
  "{entry.percent_won().to_fixed(decimals)}% ± {margin.to_fixed(decimals)}"
}

// Says so if the shortlist isn't what the designer was hoping for, and what she can do about it.
fn advice(search: Scheduler, entries: [Entry]) -> Text {
  require entries.size > 0

  has_tried_all = search.started == search.candidate_count
  var text = ""
  if not entries.any(entry => entry.is_on_target()) {
    best = entries[0]
    verdict = if best.percent_won() > F64(best.goal.target) { "easy" } else { "hard" }
    text.add("\nNone of these is on target, and the first is too {verdict}. ")
    text.add(
      if has_tried_all {
        "Try other ranges.\n"
      } else {
        "Try other ranges, or a larger --budget.\n"
      }
    )
  }

  if has_tried_all and search.budget - search.spent > search.spent {
    text.add("\nThe settings ran out long before the budget. ")
    text.add("For narrower margins, raise --first-games.\n")
  }

  text
}

// This takes the place of the advice.
fn checks_line(tally: Tally) -> Text {
  reason = match tally.ending {
    :shortlist_full => ""
    :out_of_budget => " The budget ran out."
    :none_left => " No other tried setting was near enough."
  }

  "\nConfirmed {tally.confirmed.with_commas()} of {tally.checked.with_commas()} checked, "
    + "in {tally.games_played.with_commas()} games.{reason}\n"
}

fn luck_warning(tally: Tally) -> Str {
  claim result.is_empty() == not tally.may_be_luck()

  if not tally.may_be_luck() { return "" }
  "\nSo few checks passed that it may be luck. Try other ranges, or a larger --within.\n"
}

fn levels_table(levels: [Level]) -> Text {
  var rows: List<List<Text>> = [["level", "games each", "candidates", "promoted", "new games"]]
  for number, level in levels {
    rows.push([
      "{number + 1}",
      Int(level.goal.games).with_commas(),
      level.result_count.with_commas(),
      level.promoted.count.with_commas(),
      level.games_played().with_commas(),
    ])
  }

  aligned(rows)
}

fn aligned(rows: [List<Text>]) -> Text {
  unicode.format_table(rows, List.filled(rows[0].size, unicode.Align.right))
}
