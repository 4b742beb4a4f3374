import ./samples { leeds, on_day, sample_scenario, truro, york }

test "a customer waits for the journey from the site that holds the stock" {
  scenario = sample_scenario([on_day(1, truro)])
  expect run(scenario, :local, [0, 1, 1, 1, 1]).total == Tally { filled: 1 }
  expect run(scenario, :regional, [0, 1, 0, 1, 0]).total
    == Tally { filled: 1, total_wait_minutes: 200, longest_wait_minutes: 200 }
  expect run(scenario, :central, [1, 0, 0, 0, 0]).total
    == Tally { delayed: 1, total_wait_minutes: 600, longest_wait_minutes: 600 }
}

test "a region's branches share their hub's stock, and no other region's" {
  scenario = sample_scenario([on_day(1, leeds), on_day(2, york), on_day(2, truro)])
  service = run(scenario, :regional, [0, 1, 0, 9, 0])
  expect service.by_site.map(tally => tally.filled) == [0, 1, 0, 0, 1]
  expect service.by_site[york].missed == 1
}

test "restocking takes the supplier's days and the journey from the warehouse" {
  scenario = sample_scenario([on_day(1, truro), on_day(6, truro)])
  expect run(scenario, :local, [0, 1, 1, 1, 1]).total
    == Tally { filled: 1, delayed: 1, total_wait_minutes: 600, longest_wait_minutes: 600 }
}
