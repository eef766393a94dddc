// Words the outcome of a finished search. Levels and candidates are numbered from 1 here.
import unicode
import ./checks { Checks }
import ./level { Level }
import ./scheduler { Scheduler }
import ./shortlist { Entry }
import ./space { Space }

pub fn summary(search: Scheduler, checks: read Checks?, space: Space) -> Text {
  played = search.levels.sum(level => level.games_played()) + (checks?.games_played() else 0)
  budget = checks?.terms.budget else search.budget
  "Tried {Int(search.started).with_commas()} of {Int(space.setting_count()).with_commas()} "
    + "settings, and played {played.with_commas()} of {budget.with_commas()} games.\n"
}

pub fn shortlist_table(entries: [Entry], space: Space) -> Text {
  var rows: List<List<Text>> = [
    ["candidate", "gold", "reinforcements", "timing", "level", "games", "wins", "win rate"],
  ]

  for entry in entries {
    setting = space.setting(entry.trial.candidate)
    rows.push([
      candidate_name(entry.trial.candidate),
      "{setting.gold}",
      "{setting.reinforcements}",
      "{setting.timing}",
      "{entry.level + 1}",
      Int(entry.goal.games).with_commas(),
      Int(entry.trial.wins).with_commas(),
      win_rate(entry),
    ])
  }

  aligned(rows)
}

// It has enough decimals that a long trial's margin doesn't round to zero.
fn win_rate(entry: Entry) -> Text {
  margin = entry.margin()
  decimals = if margin >= 0.1 { 1 } else if margin >= 0.01 { 2 } else { 3 }
  "{entry.percent_won().to_fixed(decimals)}% ± {margin.to_fixed(decimals)}"
}

// Says so if the shortlist isn't what the designer was hoping for, and what she can do about it.
pub fn advice(search: Scheduler, entries: [Entry]) -> Text {
  require entries.size > 0

  has_tried_all = search.started == search.candidate_count
  var text = ""
  if not entries.any(entry => entry.is_on_target()) {
    best = entries[0]
    verdict = if best.percent_won() > F64(best.goal.target) { "easy" } else { "hard" }
    text.add("\nNone of these is on target, and the first is too {verdict}. ")
    text.add(
      if has_tried_all {
        "Try other ranges.\n"
      } else {
        "Try other ranges, or a larger --budget.\n"
      }
    )
  }

  if has_tried_all and search.budget - search.spent > search.spent {
    text.add("\nThe settings ran out long before the budget. ")
    text.add("For narrower margins, raise --first-games.\n")
  }

  text
}

// This takes the place of the advice.
pub fn checks_line(checks: Checks) -> Text {
  reason = match checks.ending() {
    :shortlist_full => ""
    :out_of_budget => " The budget ran out."
    :none_left => " No other tried setting was near enough."
  }

  "\nConfirmed {checks.confirmed.size.with_commas()} of {checks.result_count.with_commas()} checked, "
    + "in {checks.games_played().with_commas()} games.{reason}\n"
}

pub fn luck_warning(checks: Checks) -> Str {
  claim result.is_empty() == not checks.may_be_luck()

  if not checks.may_be_luck() { return "" }
  "\nSo few checks passed that it may be luck. Try other ranges, or a larger --within.\n"
}

pub fn levels_table(levels: [Level]) -> Text {
  var rows: List<List<Text>> = [["level", "games each", "candidates", "promoted", "new games"]]
  for number, level in levels {
    rows.push([
      "{number + 1}",
      Int(level.goal.games).with_commas(),
      level.result_count.with_commas(),
      level.promoted.count.with_commas(),
      level.games_played().with_commas(),
    ])
  }

  aligned(rows)
}

pub fn candidate_name(candidate: u32) -> Text { "#{Int(candidate) + 1}" }

fn aligned(rows: [List<Text>]) -> Text {
  unicode.format_table(rows, List.filled(rows[0].size, unicode.Align.right))
}
