// Prints the promotions of all levels in the order that they were made. There may be millions, so
// the columns' widths are worked out first. Then the cores each lay out some lines, straight into
// bytes, while earlier ones are being written.
import cores
import io
import ./level { Level }
import ./promoted { Promotion, Replay }
import ./ranking { Goal, Trial }
import ./scheduler { Scheduler }
import ./space { Space, candidate_name }

// Whose promotions to print.
pub type Selection = all | only(Set<u32>)

data Event { level: Size, promotion: Promotion }

// The columns, from left to right.
table Column     | heading: Str {
  spent          | "games spent"
  candidate      | "candidate"
  gold           | "gold"
  reinforcements | "reinforcements"
  timing         | "timing"
  level          | "level"
  games          | "games"
  win_rate       | "win rate"
  in_best        | "in best"
  out_of         | "out of"
}

const gap = "  "

// About 12 KB. Larger pieces are hardly faster, and take 2 MB more.
const lines_per_piece = 128

// A number of bytes for each column.
data PerColumn { sizes: [Size; Column.all.size] }

inline fn PerColumn.of(self, column: Column) -> Size { @sizes[Int(column)] }

fn PerColumn.grow(edit self, column: Column, size: Size) {
  @sizes[Int(column)] = max(@of(column), size)
}

// Writes a line for each selected promotion. `add` has to write to standard output.
pub fn write(search: Scheduler, space: Space, selection: Selection, add: fn([u8]) fails io.Error) {
  widths = column_widths(search, space, selection) else {
    add("None.\n")
    return
  }

  add(heading_line(widths))
  _ = cores.fold_stream(
    Merge.new(search.levels, selection),
    (edit merge) => merge.next_events(search.levels, selection, lines_per_piece),
    :in_order,
    (),
    events => lines(events, search, space, widths),
    (edit _nothing, take piece) => Stdout.write(piece),
  )
}

fn Selection.has(self, promotion: Promotion) -> Bool {
  match self {
    :all => true
    :only(candidates) => candidates.has(promotion.trial.candidate)
  }
}

fn Selection.next(self, level: Level, edit replay: Replay) -> Promotion? {
  loop {
    promotion = try level.promoted.next(edit replay)
    if @has(promotion) { return promotion }
  }
}

// Each level's replay, and the promotion that it has come to.
type Merge { replays: List<Replay>, heads: List<Promotion?> }

fn Merge.new(levels: [Level], selection: Selection) -> Merge {
  var replays = levels.map(level => level.promoted.replay()), heads = List<Promotion?>()
  for number, level in levels { heads.push(selection.next(level, edit replays[number])) }
  Merge { replays, heads }
}

// Returns up to `most` events, or none at the end.
fn Merge.next_events(edit self, levels: [Level], selection: Selection, most: Size) -> List<Event>? {
  var events = List<Event>()
  events.reserve(most)
  while events.size < most {
    (level, until) = @next_run() else break
    while events.size < most and @heads[level] is some(promotion) and promotion.spent <= until {
      events.push(Event { level, promotion })
      @heads[level] = selection.next(levels[level], edit @replays[level])
    }
  }

  if events.is_empty() { none } else { events }
}

// Returns the level whose promotion comes next, and when another's does. Every job spends at least
// one game, so the games spent before a promotion say when it was made.
fn Merge.next_run(self) -> (Size, Int)? {
  var level: Size? = none, first = Int.max_value(), second = Int.max_value()
  for number, head in @heads {
    spent = head?.spent else continue
    if spent <= first { level = number }
    (first, second) = (min(first, spent), min(second, max(first, spent)))
  }

  (try level, second)
}

fn heading_widths() -> PerColumn {
  var widths = PerColumn { sizes: [0; Column.all.size] }
  for column in Column.all { widths.grow(column, column.heading.size) }
  widths
}

// Returns none if no promotion is selected. Within a level, a column's widest value is its last,
// apart from the candidate, and gold of five digits.
fn column_widths(search: Scheduler, space: Space, selection: Selection) -> PerColumn? {
  var widths = heading_widths(), highest: u32? = none
  widest_gold = digit_count(space.gold.high)
  for number, level in search.levels {
    var replay = level.promoted.replay(), last: Promotion? = none
    while selection.next(level, edit replay) is some(promotion) {
      candidate = promotion.trial.candidate
      last = promotion
      highest = max(highest else 0, candidate)
      if widths.of(:gold) < widest_gold {
        widths.grow(:gold, digit_count(space.setting(candidate).gold))
      }
    }

    if last is some(promotion) {
      widen(edit widths, Event { level: number, promotion }, search, space)
    }
  }

  widths.grow(:candidate, candidate_name(try highest).size)
  widths
}

fn widen(edit widths: PerColumn, event: Event, search: Scheduler, space: Space) {
  Promotion { trial, results, spent } = event.promotion
  level = search.levels[event.level]
  for column in Column.all {
    size = match column {
      :spent => spent.with_commas().size
      :candidate => candidate_name(trial.candidate).size
      :gold => digit_count(space.setting(trial.candidate).gold)
      :level => "{event.level + 1}->{event.level + 2}".size
      :games => Int(level.goal.games).with_commas().size
      :in_best => (Int(results) / level.factor).with_commas().size
      :out_of => Int(results).with_commas().size
      :reinforcements | :timing | :win_rate => continue  // No value is wider than these headings.
    }

    widths.grow(column, size)
  }
}

fn digit_count(number: Int) -> Size { "{number}".size }

fn heading_line(widths: PerColumn) -> Text {
  Column.all.map(column => column.heading.pad_start(widths.of(column))).join(gap) + "\n"
}

// Where each column ends in a line.
fn column_ends(widths: PerColumn) -> PerColumn {
  var sizes = widths.sizes
  for i in 1..sizes.size { sizes[i] += sizes[i - 1] + gap.size }
  PerColumn { sizes }
}

// Starts with blank lines, and writes each cell backward from the end of its column.
fn lines(events: [Event], search: Scheduler, space: Space, widths: PerColumn) -> List<u8> {
  ends = column_ends(widths)
  line_size = ends.sizes[ends.sizes.size - 1] + 1

  var bytes = List.filled(events.size * line_size, u8(' '))
  for i, event in events {
    Promotion { trial, results, spent } = event.promotion
    level = search.levels[event.level]
    setting = space.setting(trial.candidate)
    tenths = tenths_won(trial, level.goal)

    edit line = bytes[i * line_size..(i + 1) * line_size]
    put_with_commas(edit line, ends.of(:spent), u64(spent))
    name = put_digits(edit line, ends.of(:candidate), u64(trial.candidate) + 1)
    line[name - 1] = '#'
    put_digits(edit line, ends.of(:gold), u64(setting.gold))
    put_digits(edit line, ends.of(:reinforcements), u64(setting.reinforcements))
    put_digits(edit line, ends.of(:timing), u64(setting.timing))

    arrow = put_digits(edit line, ends.of(:level), u64(event.level + 2)) - 2
    line[arrow..arrow + 2].copy_from("->")
    put_digits(edit line, arrow, u64(event.level + 1))
    put_with_commas(edit line, ends.of(:games), level.goal.games)

    point = ends.of(:win_rate) - 3
    line[point..point + 3].copy_from([u8('.'), '0' + u8(tenths % 10), '%'])
    put_digits(edit line, point, tenths / 10)

    put_with_commas(edit line, ends.of(:in_best), u64(Int(results) / level.factor))
    put_with_commas(edit line, ends.of(:out_of), results)
    line[line_size - 1] = '\n'
  }

  bytes
}

// The win rate in tenths of a percent. An exact tie goes whichever way the shortlist's float does.
fn tenths_won(trial: Trial, goal: Goal) -> u64 {
  halves = 2000 * u64(trial.wins) + goal.games
  divisor = 2 * u64(goal.games)
  if halves % divisor != 0 { return halves / divisor }
  goal.percent_won(trial).to_fixed(1).replace(".", "").to_u64() else panic("those are digits")
}

// Writes the number just before `end`, and returns where it starts.
inline fn put_digits(edit line: [u8], end: Int, number: u64) -> ignorable Int {
  var at = end, rest = number
  loop {
    at -= 1
    line[at] = '0' + u8(rest % 10)
    rest /= 10
    if rest == 0 { return at }
  }
}

// The bytes of ",000" to ",999".
const groups: [u32; 1000] = all_groups()

fn all_groups() -> [u32; 1000] {
  var all = [u32(0); 1000]
  for n in 0..1000 { all[n] = ",{n.zero_pad(3)}".bytes.load_le32(0) }
  all
}

inline fn put_with_commas(edit line: [u8], end: Int, number: u64) {
  var at = end, rest = number
  while rest >= 1000 {
    at -= 4
    line.store_le32(at, groups[Int(rest % 1000)])
    rest /= 1000
  }

  put_digits(edit line, at, rest)
}
