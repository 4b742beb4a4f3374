// Replays one scenario under every policy, and recommends one.
import json { Json }
import ./network { Policy }
import ./replay { Scenario }
import ./shelf { Tally }
import ./sizing
import ./terms { Minutes, Money }

// How a policy did.
pub data Trial is Json {
  policy: Policy,
  met_target: Bool,
  stock_units: Size,
  stock_value: Money,
  mean_wait_minutes: Int?,
  service: Tally,
  sites: List<SiteTrial>,
}

// `service` is what the site's own customers got, from the stock at `supplied_from`.
pub data SiteTrial is Json {
  site: Text,
  level: Size,
  supplied_from: Text,
  travel_minutes: Minutes,
  service: Tally,
}

pub data Comparison { trials: List<Trial>, recommended: Policy? }

spec fn requested(scenario: Scenario) -> Int { scenario.requests.sum(request => request.units) }

// Whether `units` are at least the target's share of all that were asked for.
spec fn is_enough(units: Int, scenario: Scenario) -> Bool {
  requested(scenario) > 0
    and units * 10_000 >= requested(scenario) * scenario.terms.target_percent.units
}

// The figures that sum a trial up follow from its levels and its service.
spec fn is_summed_up(trial: Trial, scenario: Scenario) -> Bool {
  served = trial.service.filled + trial.service.delayed
  trial.met_target == is_enough(trial.service.filled, scenario)
    and trial.stock_units == trial.sites.sum(site => site.level)
    and trial.stock_value.units == scenario.terms.unit_cost.units * trial.stock_units
    and match trial.mean_wait_minutes {
      some(mean) => (mean - 1) * served < trial.service.total_wait_minutes <= mean * served
      none => served == 0
    }
}

// Each site shows the policy's journey to it, and a service that's no quicker than that allows.
spec fn allows_for_travel(trial: Trial, scenario: Scenario) -> Bool {
  trial.sites.size == scenario.sites.size and every i, site in trial.sites {
    site.travel_minutes == replay.journey_to(scenario.sites[i], trial.policy)
      and replay.allows_for(site.travel_minutes, site.service, scenario.terms)
  }
}

// Less stock comes first, then more filled, fewer missed, less waiting and nearer the customer.
spec fn ranks_above(one: Trial, other: Trial) -> Bool {
  (ours, theirs) = (one.service, other.service)
  if one.stock_value != other.stock_value { return one.stock_value < other.stock_value }
  if ours.filled != theirs.filled { return ours.filled > theirs.filled }
  if ours.missed != theirs.missed { return ours.missed < theirs.missed }
  if ours.total_wait_minutes != theirs.total_wait_minutes {
    return ours.total_wait_minutes < theirs.total_wait_minutes
  }

  one.policy == :local or other.policy == :central
}

pub fn compare(scenario: Scenario) -> Comparison {
  // Each policy's figures are those of this one scenario, at the levels that it shows.
  claim result.trials.map(trial => trial.policy) == [:local, :regional, :central]
  claim every trial in result.trials { trial.service.units() == requested(scenario) }
  claim every trial in result.trials {
    trial.service == replay.run(scenario, trial.policy, trial.sites.map(site => site.level)).total
  }

  claim every trial in result.trials { is_summed_up(trial, scenario) }
  claim every trial in result.trials {
    trial.sites.map(site => site.site) == scenario.sites.map(site => site.code)
      and trial.sites.map(site => site.service)
        == replay.run(scenario, trial.policy, trial.sites.map(site => site.level)).by_site
  }

  claim every trial in result.trials { allows_for_travel(trial, scenario) }

  // The recommended policy filled the target's share, and none that also did needs less stock.
  claim if result.recommended is some(policy) {
    any chosen in result.trials {
      chosen.policy == policy
        and is_enough(chosen.service.filled, scenario)
        and every other in result.trials {
          if is_enough(other.service.filled, scenario) { chosen.stock_value <= other.stock_value }
        }
    }
  }

  claim every chosen in result.trials {
    every other in result.trials {
      if result.recommended == chosen.policy
          and other.policy != chosen.policy
          and other.met_target {
        ranks_above(chosen, other)
      }
    }
  }

  claim (result.recommended is none)
    == result.trials.all(trial => not is_enough(trial.service.filled, scenario))

  // Stock is never recommended to be too far from the customers for the promise to be kept.
  claim if result.recommended is some(policy) {
    is_enough(replay.units_in_reach(scenario, policy), scenario)
  }

  trials: List<Trial> = [
    try_policy(scenario, :local),
    try_policy(scenario, :regional),
    try_policy(scenario, :central),
  ]
  recommended = recommend(trials)
  Comparison { trials, recommended }
}

fn try_policy(scenario: Scenario, policy: Policy) -> Trial {
  claim result.policy == policy
  claim result.service == replay.run(scenario, policy, result.sites.map(site => site.level)).total
  claim result.service.units() == requested(scenario)
  claim result.service.filled <= replay.units_in_reach(scenario, policy)
  claim is_summed_up(result, scenario)
  claim allows_for_travel(result, scenario)
  claim result.sites.map(site => site.site) == scenario.sites.map(site => site.code)
  claim result.sites.map(site => site.service)
    == replay.run(scenario, policy, result.sites.map(site => site.level)).by_site

  levels = sizing.levels(scenario, policy)
  service = replay.run(scenario, policy, levels)
  sites = List.filled_by(scenario.sites.size, site => {
    route = network.route(scenario.sites, policy, site)
    SiteTrial {
      site: scenario.sites[site].code,
      level: levels[site],
      supplied_from: scenario.sites[route.source].code,
      travel_minutes: route.travel,
      service: service.by_site[site],
    }
  })

  stock_units = sites.sum(site => site.level)
  Trial {
    policy,
    met_target: scenario.terms.is_target_met(service.total.filled, service.total.units()),
    stock_units,
    stock_value: scenario.terms.unit_cost * stock_units,
    mean_wait_minutes: service.total.mean_wait_minutes(),
    service: service.total,
    sites,
  }
}

// Between equal values, the better service wins, and then the policy that's nearer the customer.
fn recommend(trials: [Trial]) -> Policy? {
  candidates = trials.filter(trial => trial.met_target)
  best = try candidates.min_by(
    trial => (
      trial.stock_value.units,
      -trial.service.filled,
      trial.service.missed,
      trial.service.total_wait_minutes,
    )
  )
  best.policy
}
