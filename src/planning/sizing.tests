import ./replay
import ./samples { Story, bristol, leeds, on_day, sample_scenario, sample_terms, truro, york }

test "a slow seller needs one unit wherever it's held" {
  scenario = sample_scenario([on_day(1, york), on_day(30, bristol)])
  expect levels(scenario, :local) == [0, 1, 1, 1, 1]
  expect levels(scenario, :regional) == [0, 1, 0, 1, 0]
  expect levels(scenario, :central) == [1, 0, 0, 0, 0]
}

test "stock covers the demand that comes before a reorder arrives, as far as the target asks" {
  requests = [on_day(1, york, 4), on_day(2, leeds, 6), on_day(30, york, 10)]
  expect levels(sample_scenario(requests, sample_terms(target_percent: 100)), :central)[0] == 10
  expect levels(sample_scenario(requests, sample_terms(target_percent: 50)), :central)[0] == 5
}

test "a policy that's too far away is still stocked for its demand" {
  scenario = sample_scenario([on_day(1, truro, 3)])
  expect levels(scenario, :central) == [3, 0, 0, 0, 0]
}

test "a policy meets the target whenever unlimited stock would" (story: Story, policy: Policy) {
  scenario = story.scenario()
  best = replay.run(scenario, policy, List.filled(5, 1 << 40)).total
  sized = replay.run(scenario, policy, levels(scenario, policy)).total
  expect scenario.terms.is_target_met(sized.filled, sized.units())
    == scenario.terms.is_target_met(best.filled, best.units())
}

test "the warehouse couldn't meet the target with one unit less" (story: Story) {
  scenario = story.scenario()
  level = levels(scenario, :central)[0]
  if level == 1 { return }
  leaner = replay.run(scenario, :central, [level - 1, 0, 0, 0, 0]).total
  expect not scenario.terms.is_target_met(leaner.filled, leaner.units())
}
