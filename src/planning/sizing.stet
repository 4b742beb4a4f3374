// Proposes the stock levels that a policy needs. Whether they meet the target is for the replay to
// say, so nothing relies on this being right.
import ./network { Policy }
import ./replay { Scenario }
import ./shelf { Shelf }
import ./terms { Minutes, Terms, hundred_percent }

// A request, as the site that serves it sees it.
data Ask { minute: Size, units: Size, travel: Minutes }

spec fn is_in_order(asks: [Ask]) -> Bool {
  every later in 0..asks.size {
    every earlier in 0..later { asks[earlier].minute <= asks[later].minute }
  }
}

// Returns a level for each site. One that holds stock under the policy gets at least one unit,
// since its next customer may be its first.
pub fn levels(scenario: Scenario, policy: Policy) -> List<Size> {
  sites = scenario.sites
  var asks_at = List.filled(sites.size, List<Ask>())
  for at, request in scenario.requests {
    invariant every asks in asks_at { is_in_order(asks) }
    invariant every asks in asks_at {
      every ask in asks {
        every later in scenario.requests[at..] { ask.minute <= later.minute }
      }
    }

    route = network.route(sites, policy, request.branch)
    asks_at[route.source].push(Ask {
      minute: request.minute,
      units: request.units,
      travel: route.travel,
    })
  }

  all_asks = asks_at.flat_map(asks => asks)
  terms = terms_to_aim_for(all_asks, scenario.terms)
  requested = all_asks.sum(ask => ask.units)
  in_reach = units_in_reach(all_asks, terms)
  List.filled_by(sites.size, site => {
    if not network.holds_stock(sites, policy, site) { return 0 }
    goal = share_of_target(units_in_reach(asks_at[site], terms), in_reach, requested, terms)
    level_to_fill(goal, asks_at[site], sites[site].restock_minutes(terms), terms)
  })
}

fn units_in_reach(asks: [Ask], terms: Terms) -> Size {
  asks.sum(ask => if ask.travel <= terms.promised_minutes { ask.units } else { 0 })
}

// If the journeys alone rule out the target, aim for a promise that they allow. The planner then
// sees what the policy would really cost, and how long its customers would wait.
fn terms_to_aim_for(asks: [Ask], terms: Terms) -> Terms {
  if terms.is_target_met(units_in_reach(asks, terms), asks.sum(ask => ask.units)) { return terms }
  longest = asks.map(ask => ask.travel).max() else return terms
  Terms { ..terms, promised_minutes: min(longest, terms.patience_minutes) }
}

// Each site fills the same share of the units that it can reach in time, and together they make up
// for those that none can.
fn share_of_target(in_reach_here: Size, in_reach: Size, requested: Size, terms: Terms) -> Size {
  if not terms.is_target_met(in_reach, requested) { return in_reach_here }
  numerator = i128(in_reach_here) * requested * terms.target_percent.units
  denominator = i128(in_reach) * hundred_percent.units
  Int((numerator + denominator - 1) / denominator)
}

// Returns a level that fills `goal` units, where one unit less wouldn't, or 1.
fn level_to_fill(goal: Size, asks: [Ask], restock_minutes: Size, terms: Terms) -> Size {
  proved require is_in_order(asks)

  var too_few: Size = 0, enough: Size = 1
  while filled_with(enough, asks, restock_minutes, terms) < goal {
    too_few = enough
    enough *= 2
  }

  while enough - too_few > 1 {
    middle = (too_few + enough) / 2
    if filled_with(middle, asks, restock_minutes, terms) < goal {
      too_few = middle
    } else {
      enough = middle
    }
  }

  enough
}

fn filled_with(level: Size, asks: [Ask], restock_minutes: Size, terms: Terms) -> Size {
  proved require is_in_order(asks)

  var shelf = Shelf.new(level, restock_minutes), filled: Size = 0
  for ask in asks {
    filled += shelf.serve(ask.minute, ask.units, ask.travel, terms).filled
  }

  filled
}
