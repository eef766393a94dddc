// What a run found, whether or not checks followed its search. It's all that the report shows.
import ./checks { Checks, Tally }
import ./entry { Entry }
import ./options { Options }
import ./scheduler { Scheduler }
import ./shortlist
import ./space { first_candidate }

pub data Outcome {
  search: Scheduler,
  games_played: Int,  // By the search and any checks.
  shortlist: List<Entry>,
  verdict: Verdict,
  current: Entry?,  // The search's result for the setting that --current gave.
}

// Unless it's confirmed, the shortlist is the search's own.
pub type Verdict = unchecked | confirmed(Tally) | none_confirmed(Tally)

pub fn Outcome.of_search(take search: Scheduler, options: Options) -> Outcome {
  Outcome {
    games_played: search.games_played(),
    shortlist: shortlist.pick(search.levels, options.shortlist),
    verdict: :unchecked,
    current: current_entry(search, options),
    search,
  }
}

pub fn Outcome.of_checks(take checks: Checks, options: Options) -> Outcome {
  tally = checks.tally()
  confirmed = checks.shortlist()
  search = checks.into_search()
  (entries, verdict) = if confirmed.is_empty() {
    (shortlist.pick(search.levels, options.shortlist), Verdict.none_confirmed(tally))
  } else {
    (confirmed, Verdict.confirmed(tally))
  }

  Outcome {
    games_played: search.games_played() + tally.games_played,
    shortlist: entries,
    verdict,
    current: current_entry(search, options),
    search,
  }
}

fn current_entry(search: Scheduler, options: Options) -> Entry? {
  if options.current is none { return none }
  shortlist.entry_of(search, first_candidate) else panic("every search tries candidate #1")
}
