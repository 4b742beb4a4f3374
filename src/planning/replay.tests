import ./samples { Story, leeds, on_day, sample_scenario, truro, york }

test "a customer waits for the journey from the site that holds the stock" {
  scenario = sample_scenario([on_day(1, truro)])
  expect run(scenario, :local, [0, 1, 1, 1, 1]).total == Tally { filled: 1 }
  expect run(scenario, :regional, [0, 1, 0, 1, 0]).total
    == Tally { filled: 1, total_wait_minutes: 200, longest_wait_minutes: 200 }
  expect run(scenario, :central, [1, 0, 0, 0, 0]).total
    == Tally { delayed: 1, total_wait_minutes: 600, longest_wait_minutes: 600 }
}

test "a region's branches share their hub's stock, and no other region's" {
  scenario = sample_scenario([on_day(1, leeds), on_day(2, york), on_day(2, truro)])
  service = run(scenario, :regional, [0, 1, 0, 9, 0])
  expect service.by_site.map(tally => tally.filled) == [0, 1, 0, 0, 1]
  expect service.by_site[york].missed == 1
}

test "restocking takes the supplier's days and the journey from the warehouse" {
  scenario = sample_scenario([on_day(1, truro), on_day(6, truro)])
  expect run(scenario, :local, [0, 1, 1, 1, 1]).total
    == Tally { filled: 1, delayed: 1, total_wait_minutes: 600, longest_wait_minutes: 600 }
}

// Follows each unit through the whole network, with none of the code's routes or shelves.
fn model_service(scenario: Scenario, policy: Policy, levels: [Size]) -> List<Tally> {
  (terms, sites) = (scenario.terms, scenario.sites)
  var ready_at = levels.map(level => List.filled(level, 0))
  var by_site = List.filled(sites.size, Tally {})
  for request in scenario.requests {
    branch = sites[request.branch]
    (source, travel) = match policy {
      :local => (request.branch, 0)
      :regional => (branch.hub, branch.minutes_from_hub)
      :central => (0, branch.minutes_from_warehouse)
    }

    edit tally = by_site[request.branch]
    for _ in 0..request.units {
      ready_at[source].sort()
      wait = max(ready_at[source][0] - request.minute, 0) + travel
      if wait > terms.patience_minutes {
        tally.missed += 1
        continue
      }

      if wait > terms.promised_minutes { tally.delayed += 1 } else { tally.filled += 1 }
      tally.total_wait_minutes += wait
      tally.longest_wait_minutes = max(tally.longest_wait_minutes, wait)
      ready_at[source][0] =
        request.minute + terms.supplier_days * 1440 + sites[source].minutes_from_warehouse
    }
  }

  by_site
}

type Level = Int where 1 <= it <= 4

test "a replay agrees with a model that follows each unit" (
  story: Story,
  policy: Policy,
  held: [Level; 5],
) {
  (scenario, levels) = (story.scenario(), held.map(level => Size(level)))
  service = run(scenario, policy, levels)
  expect service.by_site == model_service(scenario, policy, levels)
  expect service.by_site.map(tally => tally.longest_wait_minutes).max()
    == service.total.longest_wait_minutes
}
