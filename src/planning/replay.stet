// Replays an item's requests under one policy, with given stock levels.
import json { Json }
import ./demand { CustomerRequest }
import ./network { Policy, Site, SiteIndex }
import ./shelf { Shelf, Tally }
import ./terms { Terms }

// A customer asked for `units` at `branch`. Minutes count from 1970.
pub data Request { branch: SiteIndex, minute: Size, units: Size }

// All that a replay depends on.
pub type Scenario {
  pub readonly terms: Terms,
  pub readonly sites: List<Site>,
  pub readonly requests: List<Request>,
}
  // The requests are in order of time.
  // allow(slow-guard): a scenario is written as JSON for its fingerprint, and is never read.
  claim every later in 0..@requests.size {
    every earlier in 0..later { @requests[earlier].minute <= @requests[later].minute }
  }

pub Scenario is Json

pub fn Scenario.of(terms: Terms, sites: [Site], asked: [CustomerRequest]) -> Scenario {
  proved require demand.is_in_order(asked)

  claim result.terms == terms and result.sites == sites and result.requests.size == asked.size
  claim every i, request in result.requests {
    request.units == asked[i].units and sites.get(request.branch)?.code == asked[i].branch
  }

  // Each request is in the minute in which the customer asked.
  claim every i, request in result.requests {
    request.minute * 60 <= asked[i].asked_at.seconds() < (request.minute + 1) * 60
  }

  var positions = Map<Text, SiteIndex>()
  for position, site in sites { positions[site.code] = position }

  requests = asked.map(request => Request {
    branch: positions.get(request.branch) else panic("a sale's branch is a site"),
    minute: request.asked_at.seconds().floor_div(60),
    units: request.units,
  })

  Scenario { terms, sites, requests }
}

pub data Service { total: Tally, by_site: List<Tally> }

// How far the policy's stock is from the site's customers.
pub spec fn journey_to(site: Site, policy: Policy) -> Int {
  match policy {
    :local => 0
    :regional => site.minutes_from_hub
    :central => site.minutes_from_warehouse
  }
}

// Whether the policy's stock can get to the branch in the promised time.
spec fn is_in_reach(scenario: Scenario, policy: Policy, branch: SiteIndex) -> Bool {
  site = scenario.sites.get(branch) else return false
  journey_to(site, policy) <= scenario.terms.promised_minutes
}

// Whether customers who are `travel` from their stock could have had this service.
pub spec fn allows_for(travel: Int, tally: Tally, terms: Terms) -> Bool {
  tally.total_wait_minutes >= (tally.filled + tally.delayed) * travel
    and (travel <= terms.promised_minutes or tally.filled == 0)
    and (travel <= terms.patience_minutes or tally.filled + tally.delayed == 0)
}

pub spec fn units_in_reach(scenario: Scenario, policy: Policy) -> Int {
  scenario.requests.sum(request => if is_in_reach(scenario, policy, request.branch) {
    request.units
  } else {
    0
  })
}

// `levels` has the units that each site starts with.
pub fn run(scenario: Scenario, policy: Policy, levels: [Size]) -> Service {
  // Each unit is filled, delayed or missed exactly once, at the branch where it was asked for.
  claim result.total.units() == scenario.requests.sum(request => request.units)
  claim result.by_site.size == scenario.sites.size
  claim every site, tally in result.by_site {
    tally.units()
      == scenario.requests.sum(request => if request.branch == site { request.units } else { 0 })
  }

  // The total is the branches' figures, added up.
  claim result.total.filled == result.by_site.sum(tally => tally.filled)
  claim result.total.missed == result.by_site.sum(tally => tally.missed)
  claim result.total.total_wait_minutes == result.by_site.sum(tally => tally.total_wait_minutes)

  // No amount of stock makes up for a journey that's too long.
  claim result.total.filled <= units_in_reach(scenario, policy)
  claim every site, tally in result.by_site {
    allows_for(journey_to(scenario.sites[site], policy), tally, scenario.terms)
  }

  // Each request goes to a shelf once and in turn, as it was made.
  claim Shelf.serve.calls.size == scenario.requests.size
  claim before Shelf.serve(_, now, units, travel, given) {
    scenario.requests.get(Shelf.serve.calls.size) is some(request)
      and (now, units, given) == (request.minute, request.units, scenario.terms)
      and scenario.sites.get(request.branch) is some(branch)
      and travel == journey_to(branch, policy)
  }

  // What it reports is what the shelves did.
  claim result.total.filled == Shelf.serve.calls.sum(call => call.result?.filled else 0)
  claim result.total.missed == Shelf.serve.calls.sum(call => call.result?.missed else 0)
  claim result.total.total_wait_minutes
    == Shelf.serve.calls.sum(call => call.result?.total_wait_minutes else 0)

  Scenario { terms, sites, requests } = scenario
  var shelves =
    List.filled_by(sites.size, site => Shelf.new(levels[site], sites[site].restock_minutes(terms)))
  var total = Tally {}, by_site = List.filled(sites.size, Tally {})
  for at, request in requests {
    invariant every shelf in shelves {
      every later in requests[at..] { shelf.minute <= later.minute }
    }

    invariant by_site.size == sites.size
      and every site, tally in by_site { allows_for(journey_to(sites[site], policy), tally, terms) }

    route = network.route(sites, policy, request.branch)
    tally = shelves[route.source].serve(request.minute, request.units, route.travel, terms)

    // The branch's figures still allow for its journey once this request's are added.
    prove route.travel == journey_to(sites[request.branch], policy)
    prove allows_for(route.travel, by_site[request.branch].plus(tally), terms)
    total = total.plus(tally)
    by_site[request.branch] = by_site[request.branch].plus(tally)
  }

  Service { total, by_site }
}
