// What an approval tells a planner to do: the moves that adopt a policy, by the sites' codes.
import json { Json }
import ./comparison { Trial }
import ./moves { Shipment }
import ./network { Site, warehouse }
import ./replay { Scenario }
import ./terms { Money }

pub data Transfer { from_site: Text, to_site: Text, quantity: Size }
pub data Purchase { to_site: Text, quantity: Size }

// The moves, as they were when the policy was approved. The surplus is what's then at the warehouse
// beyond the policy's needs.
pub data Adoption {
  transfers: List<Transfer>,
  purchases: List<Purchase>,
  surplus_units: Size,
  surplus_value: Money,
}

pub Adoption is Json { is_saved = true }

// The site's stock is below zero, so nobody knows what it really has.
pub data CountNeeded { site: Text }

// What a site holds now, and what a supplier has yet to deliver to it.
pub data Supply { held: Int, on_order: Size }

spec fn held_at(stock: Map<Text, Supply>, code: Str) -> Int { stock.get(code)?.held else 0 }

spec fn expected_at(stock: Map<Text, Supply>, code: Str) -> Int {
  held_at(stock, code) + (stock.get(code)?.on_order else 0)
}

spec fn sent_by(transfers: [Transfer], code: Str) -> Int {
  transfers.sum(transfer => if transfer.from_site == code { transfer.quantity } else { 0 })
}

spec fn sent_to(transfers: [Transfer], code: Str) -> Int {
  transfers.sum(transfer => if transfer.to_site == code { transfer.quantity } else { 0 })
}

spec fn bought_for(purchases: [Purchase], code: Str) -> Int {
  purchases.sum(purchase => if purchase.to_site == code { purchase.quantity } else { 0 })
}

// What the whole network holds or has on order beyond the trial's levels. Below zero, it's short.
spec fn excess(trial: Trial, stock: Map<Text, Supply>) -> Int {
  trial.sites.sum(site => expected_at(stock, site.site)) - trial.sites.sum(site => site.level)
}

// `stock` has each site's supply, by its code. The moves are planned as if what's on order had
// arrived.
pub fn adopt(scenario: Scenario, trial: Trial, stock: Map<Text, Supply>) -> Adoption {
  // The trial was read back from the database, so these are checked on each call.
  require trial.sites.map(site => copy site.site) == scenario.sites.map(site => copy site.code)
  require every i, site in scenario.sites {
    every earlier in 0..i { scenario.sites[earlier].code != site.code }
  }

  claim fails == trial.sites.any(site => held_at(stock, site.site) < 0)

  // Each site ends at the level that the planner was shown, and the surplus is at the warehouse.
  claim if succeeds {
    every i, site in trial.sites {
      expected_at(stock, site.site)
          - sent_by(result.transfers, site.site)
          + sent_to(result.transfers, site.site)
          + bought_for(result.purchases, site.site)
        == site.level + if i == warehouse { result.surplus_units } else { 0 }
    }
  }

  // A site only sends what it has to spare once its orders have arrived.
  claim if succeeds {
    every site in trial.sites {
      sent_by(result.transfers, site.site) <= max(expected_at(stock, site.site) - site.level, 0)
    }
  }

  // Just what the network lacks is bought, and just what it doesn't need is surplus.
  claim if succeeds {
    result.purchases.sum(purchase => purchase.quantity) == max(-excess(trial, stock), 0)
      and result.surplus_units == max(excess(trial, stock), 0)
      and result.surplus_value.units == scenario.terms.unit_cost.units * result.surplus_units
  }

  // Each move is of some units, between sites that exist.
  claim if succeeds {
    every transfer in result.transfers {
      transfer.quantity > 0
        and transfer.from_site != transfer.to_site
        and is_site(scenario.sites, transfer.from_site)
        and is_site(scenario.sites, transfer.to_site)
    }
  }

  claim if succeeds {
    every purchase in result.purchases {
      purchase.quantity > 0 and is_site(scenario.sites, purchase.to_site)
    }
  }

  sites = scenario.sites
  (expected, levels) = (units_expected(sites, stock), trial.sites.map(site => site.level))
  prove expected == trial.sites.map(site => expected_at(stock, site.site))
  planned = moves.plan(sites, expected, levels)
  surplus_units = expected.sum() + planned.purchases.sum() - levels.sum()
  Adoption {
    transfers: name_transfers(sites, planned.shipments),
    purchases: name_purchases(sites, planned.purchases),
    surplus_units,
    surplus_value: scenario.terms.unit_cost * surplus_units,
  }
}

spec fn is_site(sites: [Site], code: Str) -> Bool {
  any site in sites { site.code == code }
}

spec fn has_distinct_codes(sites: [Site]) -> Bool {
  every i, site in sites {
    every earlier in 0..i { sites[earlier].code != site.code }
  }
}

// Returns each site's stock with its orders, in the order of `sites`.
fn units_expected(sites: [Site], stock: Map<Text, Supply>) -> List<Size> {
  claim fails == sites.any(site => held_at(stock, site.code) < 0)
  claim if succeeds { result == sites.map(site => expected_at(stock, site.code)) }

  sites.map(site => {
    supply = stock.get(site.code) else panic("every site has a holding")
    if supply.held < 0 { fail CountNeeded { site: site.code } }
    Size(supply.held + supply.on_order)
  })
}

fn name_transfers(sites: [Site], shipments: [Shipment]) -> List<Transfer> {
  proved require has_distinct_codes(sites)

  claim every i, site in sites {
    sent_by(result, site.code) == moves.sent(shipments, i)
      and sent_to(result, site.code) == moves.received(shipments, i)
  }

  shipments.map(shipment => Transfer {
    from_site: sites[shipment.from].code,
    to_site: sites[shipment.to].code,
    quantity: shipment.units,
  })
}

fn name_purchases(sites: [Site], units: [Size]) -> List<Purchase> {
  proved require has_distinct_codes(sites) and units.size == sites.size

  claim every i, site in sites { bought_for(result, site.code) == units[i] }
  claim result.sum(purchase => purchase.quantity) == units.sum()
  claim every purchase in result { purchase.quantity > 0 and is_site(sites, purchase.to_site) }

  var purchases = List<Purchase>()
  for at, quantity in units {
    invariant every i, site in sites {
      bought_for(purchases, site.code) == if i < at { units[i] } else { 0 }
    }

    if quantity > 0 {
      purchases.push(Purchase { to_site: sites[at].code, quantity })
    }
  }

  purchases
}
