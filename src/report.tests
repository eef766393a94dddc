import ./ranking { Goal, Trial }

fn shown(wins: u32, games: u32) -> Text {
  win_rate(Entry {
    trial: Trial { candidate: 0, wins },
    level: 0,
    goal: Goal { games, target: 60 },
  })
}

test "even the longest trial shows a margin" {
  expect shown(600, 1000) == "60.0% ± 3.1"
  expect shown(40_258_189, 67_108_864) == "59.99% ± 0.01"
  expect shown(2_576_980_377, 4_294_967_295) == "60.000% ± 0.001"
}
