import ./ranking { Goal, Trial }
import ./scheduler { Plan }
import ./searches { finished_search }
import ./shortlist

fn shown(wins: u32, games: u32) -> Text {
  win_rate(Entry {
    trial: Trial { candidate: 0, wins },
    level: 0,
    goal: Goal { games, target: 60 },
  })
}

test "even the longest trial shows a margin" {
  expect shown(600, 1000) == "60.0% ± 3.1"
  expect shown(40_258_189, 67_108_864) == "59.99% ± 0.01"
  expect shown(2_576_980_377, 4_294_967_295) == "60.000% ± 0.001"
}

// A finished search of three levels, in which the bot loses every game.
fn hopeless_search(settings: u32, first_games: u32, budget: Int) -> Scheduler {
  plan = Plan {
    target: 60,
    budget,
    factor: 2,
    level_games: [first_games, 2 * first_games, 4 * first_games],
    candidate_count: settings,
  }

  finished_search(plan, _ => 0)
}

type Settings = u32 where 1 <= it <= 12
type Budget = Int where 10 <= it <= 600
type Games = u32 where 1 <= it <= 5

test "following the advice changes the search as it promises" (settings: Settings, budget: Budget) {
  search = hopeless_search(settings, 10, budget)
  entries = shortlist.pick(search.levels, 1)
  text = advice(search, entries)
  expect text.contains("other ranges")

  with_more_budget = hopeless_search(settings, 10, 100 * budget)
  expect text.contains("larger --budget") == (with_more_budget.started > search.started)

  if text.contains("raise --first-games") {
    with_longer_trials = hopeless_search(settings, 20, budget)
    expect with_longer_trials.started == settings
    expect shortlist.pick(with_longer_trials.levels, 1)[0].margin() < entries[0].margin()
  }
}

test "the settings ran out if all were tried, and more games are left than were played" (
  settings: Settings,
  first_games: Games,
) {
  // Every budget is tried, from one trial to well over twice what the whole search needs.
  needed = hopeless_search(settings, first_games, Int.max_value()).spent
  for budget in Int(first_games)..2 * needed + 10 {
    search = hopeless_search(settings, first_games, budget)
    played = search.levels.sum(level => level.games_played())
    expect advice(search, shortlist.pick(search.levels, 1)).contains("The settings ran out")
      == (search.levels[0].result_count == settings and budget - played > played)
  }
}
