import ./samples {
  bristol, leeds, on_day, sample_scenario, sample_sites, sample_terms, truro, york,
}

test "the promise decides how far from the customers a slow seller can be held" {
  requests = [on_day(1, york), on_day(30, truro), on_day(60, leeds)]
  for (promised, policy) in [
    (199, Policy.local),
    (200, :regional),
    (599, :regional),
    (600, :central),
  ] {
    comparison = compare(sample_scenario(requests, sample_terms(promised)))
    expect comparison.recommended == policy
    expect comparison.trials.map(trial => "{trial.stock_value}") == ["480.00", "240.00", "120.00"]
  }
}

test "a target is met exactly at its share, and not just under it" {
  requests = [on_day(1, leeds), on_day(20, leeds), on_day(40, leeds), on_day(60, truro)]
  expect compare(sample_scenario(requests, sample_terms(target_percent: 75))).recommended
    == :central
  expect compare(sample_scenario(requests, sample_terms(target_percent: 75.01))).recommended
    == :regional
}

test "when the stock would be the same, the shortest wait wins" {
  requests = [leeds, york, bristol, truro].map(branch => on_day(1, branch, 5))
  comparison = compare(sample_scenario(requests, sample_terms(600, target_percent: 100)))
  expect comparison.trials.all(trial => trial.met_target and trial.stock_units == 20)
  expect comparison.recommended == :local
}

test "nothing is recommended for an item that nobody asked for" {
  expect compare(sample_scenario([])).recommended is none
  expect compare(sample_scenario([on_day(1, york, 0)])).recommended is none
}

fn trial_of(policy: Policy, stock_units: Size, service: Tally, met_target: Bool = true) -> Trial {
  Trial {
    policy,
    met_target,
    stock_units,
    stock_value: sample_terms().unit_cost * stock_units,
    mean_wait_minutes: service.mean_wait_minutes(),
    service,
    sites: [],
  }
}

// Each winner is worse than its rival in all that ranks lower, and is tried in each position.
test "stock value decides, and then more filled, fewer missed and less waiting" {
  (winner, loser) = (each(Policy.all), each(Policy.all))
  if winner == loser { return }
  rival = trial_of(loser, 5, Tally { filled: 6, delayed: 2, missed: 2, total_wait_minutes: 50 })
  for (stock_units, service) in [
    (4, Tally { filled: 5, delayed: 2, missed: 3, total_wait_minutes: 51 }),
    (5, Tally { filled: 7, delayed: 0, missed: 3, total_wait_minutes: 51 }),
    (5, Tally { filled: 6, delayed: 3, missed: 1, total_wait_minutes: 51 }),
    (5, Tally { filled: 6, delayed: 2, missed: 2, total_wait_minutes: 49 }),
  ] {
    trials = [trial_of(winner, stock_units, service), copy rival]
    expect recommend(trials.sorted_by(trial => Int(trial.policy))) == winner
    expect recommend([trial_of(winner, stock_units, service, met_target: false), copy rival])
      == loser
  }
}

test "when all else is equal, the policy nearer the customer wins" {
  // Leeds is the only branch, and is its own hub, so local and regional stock are the same thing.
  sites = sample_sites().first_items(2)
  comparison = compare(sample_scenario([on_day(1, leeds)], sample_terms(0), sites))
  expect comparison.trials[0].service == comparison.trials[1].service
  expect comparison.recommended == :local
}
