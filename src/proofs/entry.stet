// Why comparing two entries in whole numbers gives their exact order.
part of entry

// With the same games, two entries are in the order of their distances.
proof fn exact_within_a_level(a: Entry, b: Entry, numerator: Int, denominator: Int) {
  require a.goal.games == b.goal.games and a.goal.games > 0 and denominator > 0

  spec sides = (a.side_of(numerator, denominator), b.side_of(numerator, denominator))

  require sides.0 <= 0 <= sides.1

  claim order_of(a.distance(), b.distance()) == order_of(sides.0, sides.1)

  square = 98 * 98 * a.goal.games * denominator * denominator
  roots.root_falls(square, a.room(numerator, denominator), b.room(numerator, denominator))
}

// With different games, `compare_short_with_long` agrees with any fraction that lies between two
// entries.
proof fn exact_across_levels(short: Entry, long: Entry, numerator: Int, denominator: Int) {
  require 0 < short.goal.games < long.goal.games and denominator > 0

  spec sides = (short.side_of(numerator, denominator), long.side_of(numerator, denominator))

  require sides.0 <= 0 <= sides.1 or sides.1 <= 0 <= sides.0

  claim compare_short_with_long(short, long) == order_of(sides.0, sides.1)

  few: Int = short.goal.games
  many: Int = long.goal.games
  (wide, narrow) = (98 * 98 * few * many * many, 98 * 98 * few * few * many)
  lead = long.distance() * few - short.distance() * many
  (short_room, long_room) = (short.room(numerator, denominator), long.room(numerator, denominator))
  roots.root_scales(98 * 98 * few * denominator * denominator, short_room, many)
  roots.root_scales(98 * 98 * many * denominator * denominator, long_room, few)
  roots.root_gap_scales(wide, narrow, lead, denominator)
  prove short_room * many - long_room * few == lead * denominator
  roots.sides_settle_root_gap(
    wide * denominator * denominator,
    narrow * denominator * denominator,
    short_room * many,
    long_room * few,
  )
}
