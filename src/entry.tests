import ./ranking { Percent }

// Only a square number of games can have a result right on the edge of its margin.
test "being on target agrees with the margin that's printed, at both of its edges" (
  root: u16,
  drawn: u32,
  target: Percent,
) {
  for games in [max(u32(root) * root, 1), max(drawn, 1)] {
    goal = Goal { games, target }
    reach = (98 * 98 * Int(games)).isqrt()
    for edge in [goal.hundredths() - reach, goal.hundredths() + reach] {
      for wins in max(edge / 100 - 1, 0)..=min(edge / 100 + 1, Int(games)) {
        entry = Entry { trial: Trial { candidate: 0, wins: u32(wins) }, level: 0, goal }
        points_off = F64(goal.miss(entry.trial)) / F64(games)
        expect entry.is_on_target() == (points_off <= entry.margin())
      }
    }
  }
}
