// Few enough values that bands have several trials, and some bands have several distances.
type Wins = u32 where 35 <= it <= 46
type Step = push(Wins) | ask(Wins, u8)

const six_in_ten = Goal { games: 100, target: 60 }

test "it counts the better trials as a plain list would" (steps: List<Step>) {
  var promoted = Promoted.new(six_in_ten), trials = List<Trial>()
  for i, step in steps {
    candidate = u32(i) ^ 21
    match step {
      :push(wins) => {
        trials.push(Trial { candidate, wins })
        promoted.push(Promotion { trial: Trial { candidate, wins }, results: 0, spent: 0 })
      }
      :ask(wins, choice) => {
        trial = Trial { candidate, wins }
        better = trials.count(other => six_in_ten.prefers(other, trial))
        places = better + Int(choice % 6) - 2
        expect promoted.has_place_for(trial, places) == (better < places)
      }
    }
  }
}

test "it replays the promotions as they were made" (steps: List<(u32, Wins, u8, u32, Bool)>) {
  var promoted = Promoted.new(six_in_ten), made = List<Promotion>()
  var results: u32 = 0, spent = Int.max_value() / 2
  for (candidate, wins, new_results, games, repeats) in steps {
    for _ in 0..=Int(repeats) {
      results += new_results
      spent += games
      made.push(Promotion { trial: Trial { candidate, wins }, results, spent })
      promoted.push(made[made.size - 1])
    }
  }

  expect promoted.list() == made and promoted.count == made.size
}
