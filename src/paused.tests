type Wins = u32 where it <= 100
type Step = push(Wins) | pop | peek

test "it agrees with a sorted list" (steps: List<Step>) {
  var paused = Paused.new(Goal { games: 100, target: 60 }), sorted = List<Trial>()
  for i, step in steps {
    match step {
      :push(wins) => {
        // Results don't arrive in the order that their candidates were drawn.
        trial = Trial { candidate: u32(i) ^ 5, wins }
        paused.push(trial)
        sorted.push(trial)
        sorted.sort_by(each => ((Int(each.wins) - 60).abs(), each.candidate))
      }
      :pop => {
        expect paused.peek() == sorted.first()
        if not sorted.is_empty() { paused.remove(sorted.remove(0)) }
      }
      :peek => { expect paused.peek() == sorted.first() }
    }

    for candidate in [u32(0), u32(i) ^ 5] {
      expect paused.find(candidate) == sorted.first_where(each => each.candidate == candidate)
    }

    for count in [2, steps.size] {
      expect paused.best(count).sorted_by(each => each.candidate)
        == sorted.first_items(count).sorted_by(each => each.candidate)
    }
  }
}
