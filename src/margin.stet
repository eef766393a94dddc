// The 95% margin of error of a win rate, in percentage points. It's that of a bot that wins half of
// its games, which is the widest, so a short run of all wins or all losses doesn't look certain.

// The margin of n games is this over the square root of n.
pub const one_game_margin = 98

// This is only for printing, since a float could round a tie either way.
pub fn margin_in_points(games: u32) -> F64 { one_game_margin / F64(games).sqrt() }

// The margin times the games, squared. That's a whole number, so comparisons with it are exact.
pub fn squared_margin(games: u32) -> Int { one_game_margin * one_game_margin * Int(games) }
