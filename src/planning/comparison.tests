import ./samples { bristol, leeds, on_day, sample_scenario, sample_terms, truro, york }

test "the promise decides how far from the customers a slow seller can be held" {
  requests = [on_day(1, york), on_day(30, truro), on_day(60, leeds)]
  for (promised, policy) in [
    (199, Policy.local),
    (200, :regional),
    (599, :regional),
    (600, :central),
  ] {
    comparison = compare(sample_scenario(requests, sample_terms(promised)))
    expect comparison.recommended == policy
    expect comparison.trials.map(trial => "{trial.stock_value}") == ["480.00", "240.00", "120.00"]
  }
}

test "a target is met exactly at its share, and not just under it" {
  requests = [on_day(1, leeds), on_day(20, leeds), on_day(40, leeds), on_day(60, truro)]
  expect compare(sample_scenario(requests, sample_terms(target_percent: 75))).recommended
    == :central
  expect compare(sample_scenario(requests, sample_terms(target_percent: 75.01))).recommended
    == :regional
}

test "when the stock would be the same, the shortest wait wins" {
  requests = [leeds, york, bristol, truro].map(branch => on_day(1, branch, 5))
  comparison = compare(sample_scenario(requests, sample_terms(600, target_percent: 100)))
  expect comparison.trials.all(trial => trial.met_target and trial.stock_units == 20)
  expect comparison.recommended == :local
}

test "nothing is recommended for an item that nobody asked for" {
  expect compare(sample_scenario([])).recommended is none
  expect compare(sample_scenario([on_day(1, york, 0)])).recommended is none
}
