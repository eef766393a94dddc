// How near the target is near enough, and whether a result shows that a setting is.
//
// The margin is a square root, so both sides of a comparison are squared to keep it exact.
import ./margin { one_game_margin, squared_margin }
import ./ranking { Goal, Trial }

pub type Tenths = Decimal(1)
pub type Points = Tenths where 0.1 <= it <= 50

// A distance from the target, in percentage points.
pub data Tolerance { points: Points }

pub Tolerance is Shown {
  fn text(self) -> Text { "{@points}" }
}

pub Tolerance is FromText {
  misfit = "has to be from 0.1 to 50, with one decimal at most"

  fn read(text: Str) -> Tolerance? {
    // A Decimal would also take 1.50 and 15e-1.
    (_, decimals) = text.cut('.')
    if (decimals else "").size > 1 or text.lower_ascii().has('e') { return none }
    Tolerance { points: try Points.of(try Tenths.read(text)) }
  }
}

// The fewest games whose margin is at most a quarter of the tolerance.
pub fn Tolerance.check_games(self) -> u32 {
  claim margin_is_at_most(@points.units, 40, result)
  claim not margin_is_at_most(@points.units, 40, result - 1)

  four_margins = 4 * 10 * one_game_margin  // In tenths of a point, as the tolerance is.
  u32((four_margins * four_margins).ceil_div(@points.units * @points.units))
}

// Whether the trial's distance from the target, plus its margin, is at most the tolerance.
pub fn Tolerance.confirms(self, trial: Trial, goal: Goal) -> Bool {
  claim result == @holds_whole_margin(trial, goal)

  room = @room(trial, goal)
  room >= 0 and room * room >= squared_margin_in_tenths(goal)
}

// Whether the trial's distance from the target, minus its margin, exceeds the tolerance.
pub fn Tolerance.rules_out(self, trial: Trial, goal: Goal) -> Bool {
  room = @room(trial, goal)
  room < 0 and room * room > squared_margin_in_tenths(goal)
}

// The tolerance minus the trial's distance. Like the margin below, it's in tenths of a point,
// multiplied by the number of games.
fn Tolerance.room(self, trial: Trial, goal: Goal) -> i128 {
  @points.units * Int(goal.games) - 10 * goal.miss(trial)
}

fn squared_margin_in_tenths(goal: Goal) -> Int { 10 * 10 * squared_margin(goal.games) }

// What "confirmed" means in every claim. It shares nothing with the code above: the win rate is a
// whole margin above the lowest rate that would do, and a whole margin below the highest.
pub spec fn Tolerance.holds_whole_margin(self, trial: Trial, goal: Goal) -> Bool {
  // These are tenths of a percent, multiplied by the number of games.
  rate = 1000 * trial.wins
  lowest = (10 * goal.target - @points.units) * goal.games
  highest = (10 * goal.target + @points.units) * goal.games
  margin_is_at_most(rate - lowest, 10 * goal.games, goal.games)
    and margin_is_at_most(highest - rate, 10 * goal.games, goal.games)
}

// Whether 98 / sqrt(games) <= numerator / denominator.
spec fn margin_is_at_most(numerator: Int, denominator: Int, games: Int) -> Bool {
  numerator >= 0 and 98 * 98 * denominator * denominator <= numerator * numerator * games
}
