import random
import ./scheduler { Plan }
import ./space { Range }

// The plain version, which sorts the events, and makes a Text for every cell.
fn plain_table(search: Scheduler, space: Space, selection: Selection) -> Text {
  var events = List<Event>()
  for number, level in search.levels {
    for promotion in level.promoted.list() {
      if selection.has(promotion) { events.push(Event { level: number, promotion }) }
    }
  }

  events.sort_by_int(event => event.promotion.spent)
  var rows: List<List<Text>> = [Column.all.map(column => "{column.heading}")]
  for event in events { rows.push(plain_cells(event, search, space)) }
  widths = List.filled_by(rows[0].size, column => rows.map(row => row[column].size).max() else 0)
  rows.map(row => plain_line(row, widths)).join("")
}

fn plain_cells(event: Event, search: Scheduler, space: Space) -> List<Text> {
  Promotion { trial, results, spent } = event.promotion
  level = search.levels[event.level]
  setting = space.setting(trial.candidate)
  [
    spent.with_commas(),
    candidate_name(trial.candidate),
    "{setting.gold}",
    "{setting.reinforcements}",
    "{setting.timing}",
    "{event.level + 1}->{event.level + 2}",
    Int(level.goal.games).with_commas(),
    "{level.goal.percent_won(trial).to_fixed(1)}%",
    (Int(results) / level.factor).with_commas(),
    Int(results).with_commas(),
  ]
}

fn plain_line(row: [Text], widths: [Int]) -> Text {
  List.filled_by(row.size, column => row[column].pad_start(widths[column])).join("  ") + "\n"
}

// Wide ranges and long trials make columns wider than their headings.
test "it writes what the plain version does" (seed: u64, jobs: u8, is_all: Bool) {
  var rng = random.new(seed)
  space = Space.new(
    Range { low: [0, 9950][rng.below(2)], high: rng.between(9999, 10_000) },
    Range { low: 0, high: 500 },
    Range { low: 1, high: 60 },
    seed,
  )

  first_games = [1, 16, 100, 1_000_000][rng.below(4)]
  level_games = List.filled_by(12, level => u32(first_games << level))
  var search = Scheduler.new(Plan {
    target: 60,
    budget: 1 << 50,
    factor: 2,
    level_games,
    candidate_count: 999,
  })

  for _ in 0..jobs / 4 {
    job = search.next_job() else panic("there are plenty of candidates")
    search.record(job, u32(rng.between(0, job.to - job.from)))
  }

  selection: Selection = if is_all { :all } else { :only(Set.of([u32(1), 2, 3, 20])) }
  widths = column_widths(search, space, selection) else heading_widths()
  var written = heading_line(widths).into_bytes(), merge = Merge.new(search.levels, selection)
  while merge.next_events(search.levels, selection, 7) is some(events) {
    written.extend(lines(events, search, space, widths))
  }

  expect written.utf8_lossy() == plain_table(search, space, selection)
}

test "the widest values fill their columns" {
  level_games = List.filled_by(12, level => u32(1 << (20 + level)))
  search = Scheduler.new(Plan { target: 60, budget: 0, factor: 2, level_games, candidate_count: 0 })
  space = Space.new(
    Range { low: 0, high: 10_000 },
    Range { low: 0, high: 500 },
    Range { low: 1, high: 60 },
    1,
  )

  trial = Trial { candidate: u32(each(99_999_998, 99_999_999)), wins: 1 << 27 }
  promotion = Promotion { trial, results: 300_000_000, spent: Int.max_value() }
  event = Event { level: each(7, 8, 9), promotion }
  var widths = heading_widths()
  widen(edit widths, event, search, space)

  cells = plain_cells(event, search, space)
  for i, column in Column.all {
    expect widths.of(column) == max(cells[i].size, column.heading.size)
  }

  expect lines([event], search, space, widths).utf8_lossy() == plain_line(cells, widths.sizes)
}

test "win rates round as floats do, even on a tie" {
  goal = Goal { games: u32(each(7, 16, 400, 2000)), target: 60 }
  for wins in 0..=goal.games {
    trial = Trial { candidate: 0, wins }
    tenths = tenths_won(trial, goal)
    expect "{tenths / 10}.{tenths % 10}" == goal.percent_won(trial).to_fixed(1)
  }
}
