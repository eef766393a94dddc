// Prints the promotions of all levels in the order that they were made. There may be millions, so
// the columns' widths are worked out first, and each line is written as it's made.
import io
import ./level { Level }
import ./promoted { Promotion }
import ./report
import ./scheduler { Scheduler }
import ./space { Space }

data Event { level: Size, promotion: Promotion }

const headings: [Str] = [
  "games spent", "candidate", "gold", "reinforcements", "timing", "level", "games", "win rate",
  "in best", "out of",
]

// Writes a line for each promotion of a candidate that `is_wanted` accepts.
pub fn write(
  search: Scheduler,
  space: Space,
  is_wanted: fn(u32) -> Bool,
  add: fn([u8]) fails io.Error,
) {
  events = events_in_order(search.levels, is_wanted)
  if events.is_empty() {
    add("None.\n")
    return
  }

  var widths = headings.map(heading => heading.size)
  for event in events {
    for column, cell in cells(event, search, space) {
      widths[column] = max(widths[column], cell.size)
    }
  }

  add(line(headings.map(heading => "{heading}"), widths))
  for event in events { add(line(cells(event, search, space), widths)) }
}

// Every job spends at least one game, so the games spent before a promotion say when it was made.
fn events_in_order(levels: [Level], is_wanted: fn(u32) -> Bool) -> List<Event> {
  var events = List<Event>()
  for number, level in levels {
    for promotion in level.promoted.list() {
      if is_wanted(promotion.trial.candidate) { events.push(Event { level: number, promotion }) }
    }
  }

  events.sort_by_int(event => event.promotion.spent)
  events
}

fn cells(event: Event, search: Scheduler, space: Space) -> List<Text> {
  Promotion { trial, results, spent } = event.promotion
  level = search.levels[event.level]
  setting = space.setting(trial.candidate)
  [
    spent.with_commas(),
    report.candidate_name(trial.candidate),
    "{setting.gold}",
    "{setting.reinforcements}",
    "{setting.timing}",
    "{event.level + 1}->{event.level + 2}",
    Int(level.goal.games).with_commas(),
    "{level.goal.percent_won(trial).to_fixed(1)}%",
    (Int(results) / level.factor).with_commas(),
    Int(results).with_commas(),
  ]
}

fn line(row: [Text], widths: [Int]) -> Text {
  List.filled_by(row.size, column => row[column].pad_start(widths[column])).join("  ") + "\n"
}
