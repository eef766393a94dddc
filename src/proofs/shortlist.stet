// Why comparing two entries in whole numbers gives their exact order.
part of shortlist

// What comparing sqrt(wide) with sqrt(narrow) + lead comes to, once both sides are squared.
spec fn root_order(wide: Int, narrow: Int, lead: Int) -> Int {
  if lead <= 0 { return 1 }
  -compare_root(4 * lead * lead * narrow, wide - narrow - lead * lead)
}

// With the same games, two entries are in the order of their distances.
proof fn level_agrees(a: Entry, b: Entry, numerator: Int, denominator: Int) {
  require a.goal.games == b.goal.games and a.goal.games > 0 and denominator > 0

  spec sides = (a.side_of(numerator, denominator), b.side_of(numerator, denominator))

  require sides.0 <= 0 <= sides.1

  claim compare(a.distance(), b.distance()) == compare(sides.0, sides.1)

  square = 98 * 98 * a.goal.games * denominator * denominator
  root_falls(square, a.room(numerator, denominator), b.room(numerator, denominator))
}

// With different games, `compare_levels` agrees with any fraction that lies between two entries.
proof fn levels_agree(short: Entry, long: Entry, numerator: Int, denominator: Int) {
  require 0 < short.goal.games < long.goal.games and denominator > 0

  spec sides = (short.side_of(numerator, denominator), long.side_of(numerator, denominator))

  require sides.0 <= 0 <= sides.1 or sides.1 <= 0 <= sides.0

  claim compare_levels(short, long) == compare(sides.0, sides.1)

  few: Int = short.goal.games
  many: Int = long.goal.games
  (wide, narrow) = (98 * 98 * few * many * many, 98 * 98 * few * few * many)
  lead = long.distance() * few - short.distance() * many
  (short_room, long_room) = (short.room(numerator, denominator), long.room(numerator, denominator))
  root_scales(98 * 98 * few * denominator * denominator, short_room, many)
  root_scales(98 * 98 * many * denominator * denominator, long_room, few)
  order_scales(wide, narrow, lead, denominator)
  prove short_room * many - long_room * few == lead * denominator
  roots_agree(
    wide * denominator * denominator,
    narrow * denominator * denominator,
    short_room * many,
    long_room * few,
  )
}

proof fn root_scales(square: Int, n: Int, scale: Int) {
  require scale > 0
  claim compare_root(square * scale * scale, n * scale) == compare_root(square, n)
}

proof fn order_scales(wide: Int, narrow: Int, lead: Int, scale: Int) {
  require scale > 0
  claim root_order(wide * scale * scale, narrow * scale * scale, lead * scale)
    == root_order(wide, narrow, lead)

  root_scales(4 * lead * lead * narrow, wide - narrow - lead * lead, scale * scale)
}

// If one root is at most its number, u or v, and the other is at least its own, that settles how
// the roots' difference compares with the numbers'.
proof fn roots_agree(wide: Int, narrow: Int, u: Int, v: Int) {
  require 0 < narrow < wide

  spec sides = (compare_root(wide, u), compare_root(narrow, v))

  require sides.0 <= 0 <= sides.1 or sides.1 <= 0 <= sides.0

  claim root_order(wide, narrow, u - v) == compare(sides.0, sides.1)

  lead = u - v
  rest = wide - narrow - lead * lead
  if lead > 0 and v >= 0 {
    // This is why the two sides decide how `rest` compares with 2 * lead * sqrt(narrow).
    prove rest - v * (2 * lead) == (wide - u * u) - (narrow - v * v)
    root_scales(narrow, v, 2 * lead)
    root_falls(4 * lead * lead * narrow, rest, v * (2 * lead))
  }
}

proof fn root_falls(square: Int, less: Int, more: Int) {
  claim if less < more {
    compare_root(square, less) == 1 or compare_root(square, more) == -1
  }
}
